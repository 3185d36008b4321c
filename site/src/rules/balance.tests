// Whole games, to check that the game rewards what it says it does.
import ./costs
import ./helpers/players { Player }
import ./house { House }

fn play_games(player: Player) -> List<House> { List.filled_by(8, seed => player.play_game(seed)) }

test "believing the orders is ruinous, wariness survives, and knowing the readers is best" {
  set_time_limit(120s)
  wary = play_games(:wary)
  expect play_games(:credulous).count(house => house.standing == :bankrupt) >= 6
  expect wary.all(house => house.standing == :retired and house.month == 60)
  expect play_games(:clairvoyant).sum(house => house.cash) > wary.sum(house => house.cash)
}

test "a backlist grows until the bank will lend several times what it did at first" {
  house = Player.wary.play_game(each(0..4), shuffle: :original)
  expect House(house.seed).overdraft_limit() == 500_000
  expect house.overdraft_limit() > 1_500_000
}

// A few games in a hundred deal so poorly that the backlist stays small.
test "a typical backlist does that with the fair shuffle too" {
  expect play_games(:wary).sum(house => house.overdraft_limit()) / 8 > 2_500_000
}

test "the bank lends half of a book's takings from its thirteenth month on sale, for a year" {
  book = Player.wary.play_game(2).books[0]

  // The history starts in month 1, when the book was sent out, and it went on sale in month 2.
  net = book.history.map(record => record.figures.takings - record.figures.refunds)
  expect costs.overdraft_limit([book], 13) == 500_000
  expect costs.backlist_takings([book], 20) == net[13..19].sum()
  expect costs.overdraft_limit([book], 40) == 500_000 + net[27..39].sum() / 2
}
