// Whole games in which a book is sold firm.
import ./book { surplus_at }
import ./helpers/games {
  echo_seed, hit_seed, late_firm_sale, months, old_save, play, play_save, printed_twice,
}
import ./house { House, Move, Refusal }
import ./knowledge
import ./shops { Shop }

fn firm_months(book: Book) -> List<Int> {
  book.history.filter(record => record.terms is :firm).map(record => Int(record.month))
}

fn orders_from_may_to_july(house: House) -> List<Int> {
  house.books[0].history[3..6].map(record => Int(record.figures.ordered))
}

test "for six months, shops order what they need at five more points off, and keep it all" {
  moves = [Move.sell_firm(0), Move.print(0, :medium)] + months(8)
  house = if each(false, true) {
    play_save(old_save(echo_seed, moves, shuffle: none))
  } else {
    play(echo_seed, moves)
  }

  expect orders_from_may_to_july(house) == [1731, 1560, 1404]
  expect orders_from_may_to_july(play(echo_seed, moves[1..])) == [3879, 4845, 4445]

  book = house.books[0]
  july = book.stock.accounts[Shop.stacks.id()].parcels.first_where(it => it.sent_in == 6)
    else panic("no invoice")
  expect july.copies == 174 and july.trade_price == 540 and july.terms == :firm
  expect firm_months(book) == [4, 5, 6, 7, 8, 9]
  expect book.history.all(record => record.figures.sent_back == 0) and house.cash == 877_352
}

test "a shop with a mixed shelf sends back only the sale-or-return copies that are old enough" {
  opening = [Move.sell_firm(0), Move.print(0, :large)] + months(5)
  var house = play(echo_seed, opening + [Move.promote(0, :posters)] + months(5))
  stacks = Shop.stacks.id()
  unsold =
    house.books[0].stock.accounts[stacks].parcels.filter(it => it.on_shelf + it.returning > 0)
  expect unsold.map(it => (it.sent_in, it.terms, it.on_shelf, it.returning))
    == [(7, :firm, 13, 0), (10, :sale_or_return, 0, 9), (11, :sale_or_return, 42, 0)]
  expect surplus_at(house.books[0], stacks) == 15

  house.play(:end_month)
  expect house.books[0].latest[stacks].refunds == 9 * 600
  expect house.books[0].last_month().refunds == 44_460
}

test "a firm sale waits for a book's first orders, and can't be chosen again until it's over" {
  var house = play(echo_seed, [:sign(:unknown), :sell_firm(1), :print(1, :medium)])
  expect house.books[1].title() == "After Dark"
  while house.month < 12 {
    expect house.refusal(:sell_firm(1)) == :already_firm
    house.play(:end_month)
  }

  expect house.refusal(:sell_firm(1)) is none
  for move in months(2) { house.play(move) }
  sales = house.books[1].history.map(it => (it.month, it.figures.sent, it.figures.takings))
  expect sales[0] == (6, 510, 313_104) and sales[7] == (13, 2, 1380)
  expect firm_months(house.books[1]) == [6, 7, 8, 9, 10, 11] and firm_months(house.books[0]) == []
}

test "shortages in a firm sale alarm the shops, which shows when it's over" {
  var house =
    play(echo_seed, [Move.sign(:unknown), Move.sell_firm(1), Move.print(1, :tiny)] + months(6))
  var renewed = copy house
  renewed.play(:sell_firm(1))
  renewed.play(:end_month)
  house.play(:end_month)
  expect house.books[1].last_month().ordered >= 2 * renewed.books[1].last_month().ordered > 0
}

expect House(1).refusal(:sell_firm(each(-1, 1))) == :no_such_book

test "a firm sale ends with the last June, and its copies aren't taken off the valuation" {
  house = play(hit_seed, late_firm_sale(60))
  book = house.books[1]
  expect book.title() == "Lemon Summer" and firm_months(book) == [50, 51, 52, 53]
  july = book.history[4]
  expect (july.month, july.figures.sent, july.figures.takings) == (54, 21, 15_072)

  parcels = house.books.flat_map(it => it.stock.accounts.flat_map(account => account.parcels))
  unsold = parcels.map(it => (it.terms, it.arriving + it.on_shelf + it.returning))
  expect unsold.sum(it => it.1) == 146 and unsold.filter(it => it.0 is :firm).sum(it => it.1) == 95
  valuation = knowledge.final_valuation(house) else panic("the game isn't over")
  expect valuation.owed_to_shops == 35_628 and valuation.worth() == 807_265
}

test "both kinds of sale are allowed in the last June, and refused from July" {
  month = each(53, 54, 59)
  house = play(hit_seed, late_firm_sale(month))
  for move in [Move.sell_firm(0), Move.remainder(1, 1)] {
    expect house.refusal(move) == if month == 53 { none } else { some(Refusal.selling_up) }
  }

  if month > 53 { expect house.refusal(:remainder(1, 0)) == :selling_up }
}

test "a firm sale that's still waiting when the last June ends covers no orders" {
  until_may = printed_twice(52)
  moves = until_may + [Move.sign(:unknown), Move.sell_firm(1), Move.print(1, :medium)] + months(8)
  book = play(hit_seed, moves).books[1]
  expect book.chose_firm_in == 52 and book.published_in == 54 and firm_months(book) == []
}

test "a new book's state follows its signing, its sale and its printing" {
  (sign, sell, print) = (Move.sign(:unknown), Move.sell_firm(1), Move.print(1, :medium))

  // The printing takes three months. June of year 5 is month 53.
  (moves, expected) = each<(List<Move>, State)>(
    ([sign], :on_offer(none)),
    ([sign, print], :on_offer(11)),
    ([sign, sell], :waiting(none)),
    ([sign, sell, print], :waiting(11)),
    ([sign, sell, print] + months(3), :running(11)),
    ([sign, sell, print] + months(8), :on_offer(17)),
    (printed_twice(47) + [sign, sell], :waiting(none)),
    (printed_twice(48) + [sign, sell], :waiting(53)),
    (printed_twice(51) + [sign, sell, print], :waiting(53)),
    (printed_twice(52) + [sign, print], :too_late),
    (printed_twice(52) + [sign, sell, print], :too_late),
    (late_firm_sale(53), :running(53)),
    (late_firm_sale(54), :selling_up),
  )

  house = play(hit_seed, moves)
  expect state(house.books[1], house.month) == expected
}
