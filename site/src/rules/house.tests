test "the game opens on an empty warehouse and a flood of orders, hit or not" {
  house = House(each(0..12))
  book = house.books[0]
  expect house.month == 4 and house.offers.size == 3
  expect book.stock.printed == 1400 and book.stock.in_warehouse == 0
  expect book.last_month().ordered > 2000
  expect house.refusal(:print(0, :large)) is none
}

test "each choice costs what its price list says" {
  (move, cost) = each(
    (Move.print(0, :medium), 587_500),
    (Move.promote(0, :tour), 150_000),
    (Move.reprice(0, :premium), 0),
    (Move.visit(:nook), 0),
  )
  var house = House(1)
  house.play(move)
  expect House(1).cash - house.cash == cost
}

test "a thing done twice is refused the second time" {
  (move, refusal) = each(
    (Move.print(0, :tiny), Refusal.press_booked),
    (Move.promote(0, :reviews), Refusal.already_promoted),
    (Move.sign(:unknown), Refusal.not_on_offer),
    (Move.visit(:nook), Refusal.already_visited),
  )
  var house = House(1)
  house.play(move)
  expect house.refusal(move) == refusal
}

test "the printer and the visit are free again next month" {
  move = each(Move.print(0, :tiny), Move.visit(:nook))
  var house = House(1)
  house.play(move)
  house.play(:end_month)
  expect house.refusal(move) is none
}

expect House(1).refusal(:print(0, :huge)) == :too_dear
expect House(1).refusal(:sign(:famous)) == :too_dear
expect House(1).refusal(:print(each(-1, 1), :tiny)) == :no_such_book
expect House(1).refusal(:pulp(0, 1)) == :not_in_warehouse

test "a month's bills are the office, carriage both ways, storage and interest" {
  var house = House(1)
  house.play(:print(0, :large))
  for _ in 0..10 {
    before = house.cash
    house.play(:end_month)
    month = house.books[0].last_month()
    bills = 80_000 + 30 * (month.sent + month.returned) + 5 * house.books[0].stock.in_warehouse
    interest = if before < 0 { -before / 100 } else { 0 }
    expect house.cash == before + month.takings - month.refunds - bills - interest
  }
}

test "a house that does nothing is warned, and closed a month later" {
  var house = House(1)
  while house.cash >= -500_000 {
    expect house.standing == :trading
    house.play(:end_month)
  }

  expect house.standing == :warned
  house.play(:end_month)
  expect house.standing == :bankrupt
  expect house.play(:end_month) fails Refusal.game_over
}

expect next_standing(:warned, true, false) == :trading

test "no run of moves panics, or spends beyond the overdraft" (
  seed: Int,
  turns: List<(Move, PrintRun?)>,
) {
  var house = House(seed)
  for (move, printing) in turns {
    before = house.cash
    house.play(move) catch _ {}
    if move is not :end_month and house.cash < before { expect house.spendable() >= 0 }
    if printing is some(run) {
      house.play(:print(house.books.size - 1, run)) catch _ {}
    }

    house.play(:end_month) catch _ {}
  }
}

test "the warehouse is measured against the last three months' orders" {
  var house = House(1)
  house.play(:print(0, :large))
  for _ in 0..8 { house.play(:end_month) }

  // There are 3,382 copies, and the shops ordered six from October to December.
  expect house.books[0].months_of_stock() == 1691
}
