// Whole games in which a book is remaindered.
import ./annual
import ./cash_book
import ./diary { Diary }
import ./helpers/games { echo_seed, months, overdrawn, overprinted, play }
import ./helpers/players { established }
import ./house { House, Move }
import ./knowledge { KnownCopies }
import ./valuation { Valuation }

fn half_in_january() -> List<Move> { overprinted(8) + [Move.remainder(0, 1691)] }

fn readers_of_year_2(house: House) -> List<Int> {
  known = knowledge.known_months(house, house.books[0]).filter(it => it.month >= 12)
  known.filter_map(it => it.readers.map(count => Int(count)))
}

fn remainders_line(house: House, year: Int) -> Int? {
  cash_book.accounts(house, year).first_where(line => line.label == "Remainders")?.amount
}

test "the dealer pays at once, and his copies are shown at once" {
  house = play(echo_seed, half_in_january())
  expect play(echo_seed, overprinted(8)).cash == 295_583 and house.cash == 464_683
  expect knowledge.known_copies(house, house.books[0]) == KnownCopies {
    in_warehouse: 1691,
    in_transit: 7,
    in_shops_or_sold: 642,
    sold: 2369,
    remaindered: 1691,
    pulped: 0,
  }
}

test "his copies take readers for six months, and aren't counted as bought by readers" {
  house = play(echo_seed, half_in_january() + months(12))
  expect readers_of_year_2(house)[..7] == [99, 103, 89, 86, 76, 76, 92]
  expect readers_of_year_2(play(echo_seed, overprinted(20)))[..7]
    == [123, 127, 110, 102, 91, 90, 92]
  expect annual.ranking(house, 2).map(entry => (entry.readers, entry.sold)) == [(1082, 1082)]
  expect knowledge.known_totals(house).sold == 2369 + 1082
  expect remainders_line(house, 1) == 0 and remainders_line(house, 2) == 169_100
  expect house.cash == -158_869 and cash_book.accounts(house, 2).last()?.amount == house.cash
}

test "a second remainder restarts the six months and takes no more readers, unless it's undone" {
  until_april = half_in_january() + months(3)
  expect play(echo_seed, until_april).books[0].stock.in_warehouse == 1718
  var diary = Diary(echo_seed, moves: until_april + [Move.remainder(0, 1718)])
  expect readers_of_year_2(play(echo_seed, diary.moves + months(9)))[3..10]
    == [86, 76, 76, 77, 65, 68, 86]

  diary.undo()
  expect play(echo_seed, diary.moves + months(9)) == play(echo_seed, half_in_january() + months(12))
}

test "a remainder can save a house that's beyond its overdraft" {
  warned = play(echo_seed, overdrawn())
  expect warned.standing == :warned and warned.books[0].stock.in_warehouse / 2 == 2930
  expect play(echo_seed, overdrawn() + months(1)).standing == :bankrupt

  house = play(echo_seed, overdrawn() + [Move.remainder(0, 2930), Move.end_month])
  expect house.cash == -335_742 and house.overdraft_limit() == 500_000
  expect house.standing == :trading
}

test "a backlist book's remainder isn't lent against, and leaves its steady readers and reprints" {
  var house = copy established, pulped = copy established
  stored = house.books[0].stock.in_warehouse
  house.play(:remainder(0, stored))
  pulped.play(:pulp(0, stored))
  expect house.refusal(:print(0, :small)) is none
  house.play(:end_month)
  pulped.play(:end_month)
  expect house.overdraft_limit() == pulped.overdraft_limit() > 500_000
  expect Valuation.of(house).steady_readers == Valuation.of(pulped).steady_readers
}

expect play(echo_seed, overprinted(8)).refusal(:remainder(0, 0)) == :none_to_sell
expect play(echo_seed, overprinted(8)).refusal(:remainder(0, 3383)) == :not_in_warehouse
expect House(1).refusal(:remainder(each(-1, 1), 1)) == :no_such_book
