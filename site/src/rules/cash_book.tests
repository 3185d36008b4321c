import ./annual
import ./helpers/players { Player }

test "each year's accounts close on the cash that the house then had" {
  player = each(Player.credulous, Player.wary)
  var house = House(3)
  while not house.is_over() {
    _ = player.take_turn(edit house)
    if house.month % 12 == 0 or house.is_over() {
      expect accounts(house, annual.years_reported(house)).last()?.amount == house.cash
    }
  }
}
