import ./helpers/players { Player }

test "the most read book comes first" {
  readers = ranking(Player.wary.play_game(2), each(1..6)).map(entry => entry.figures.readers)
  expect readers == readers.sorted().reversed()
}

test "a year has no ranking until it has ended, whoever asks" {
  var house = House(1)
  while house.month < 24 {
    expect ranking(house, house.month / 12 + 1).is_empty()
    expect ranking(house, 1).is_empty() == (house.month < 12)
    _ = Player.wary.take_turn(edit house)
  }
}
