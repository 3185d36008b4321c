// What the shops could still ask back, in whole games.
import ./book { Book }
import ./choices { Terms }
import ./helpers/games {
  echo_seed, hit_seed, late_firm_sale, months, old_save, overdrawn, overprinted, play, play_save,
}
import ./helpers/players { Player }
import ./house { House, Move }
import ./knowledge { final_valuation, most_to_refund, most_to_refund_in_all }

fn by_book(house: House) -> List<Int> { house.books.map(book => Int(most_to_refund(house, book))) }

// The copies that are in shops or in transit on these terms.
fn unsold(book: Book, terms: Terms) -> Int {
  parcels = book.stock.accounts.flat_map(account => account.parcels)
  parcels.filter(it => it.terms == terms).sum(it => it.arriving + it.on_shelf + it.returning)
}

test "in January it's for the copies in shops and in transit, and no move changes it that month" {
  moves = overprinted(8)
  var house = if each(false, true) {
    play_save(old_save(echo_seed, moves, shuffle: none))
  } else {
    play(echo_seed, moves)
  }

  copies = house.books[0].stock.whereabouts()
  expect (copies.in_shops, copies.in_transit) == (642, 7) and by_book(house) == [439_764]
  for move in [Move.remainder(0, 1691), :pulp(0, 1691), :reprice(0, :premium), :sell_firm(0)] {
    house.play(move)
    expect by_book(house) == [439_764]
  }
}

test "each copy counts at what its shop paid" {
  until_november = [Move.print(0, :medium)] + months(6)
  dear = play(echo_seed, until_november + [Move.reprice(0, :premium)] + months(2))
  usual = play(echo_seed, until_november + months(2))
  expect by_book(dear) == [419_295] and by_book(usual) == [392_124]
  expect unsold(dear.books[0], :sale_or_return) == unsold(usual.books[0], :sale_or_return)
}

test "firm copies add nothing" {
  mixed = play(echo_seed, [Move.sell_firm(0), Move.print(0, :medium)] + months(8))
  expect (unsold(mixed.books[0], :firm), unsold(mixed.books[0], :sale_or_return)) == (265, 330)
  expect by_book(mixed) == [222_792]

  firm = play(echo_seed, overprinted(3) + [Move.sell_firm(0)] + months(5))
  expect unsold(firm.books[0], :firm) == 597 and by_book(firm) == [0]
}

test "the total is over every book" {
  house = play(
    echo_seed,
    [Move.sign(:unknown), Move.print(1, :small), Move.print(0, :medium)] + months(8),
  )
  expect house.books[1].title() == "After Dark"
  expect by_book(house) == [392_124, 52_272] and most_to_refund_in_all(house) == 444_396
}

test "copies count as soon as they're on their way, unless they're firm" {
  signed = months(8) + [Move.sign(:unknown), Move.print(1, :small)]
  expect by_book(play(echo_seed, signed + months(1))) == [0, 0]
  march = play(echo_seed, signed + months(2))
  expect march.books[1].title() == "The Lodger's Piano"
  expect march.books[1].stock.whereabouts().in_transit == 510
  expect by_book(march) == [0, 343_704] and most_to_refund_in_all(march) == 343_704

  var firm = play(echo_seed, signed + [Move.sell_firm(1)])
  for _ in 0..7 {
    firm.play(:end_month)
    expect by_book(firm) == [0, 0] and most_to_refund_in_all(firm) == 0
  }
}

test "when the bank closes you in mid-year, it's what the valuation takes off" {
  house = play(echo_seed, overdrawn() + months(1))
  expect house.standing == :bankrupt and house.month == 15
  expect by_book(house) == [218_604] and final_valuation(house)?.owed_to_shops == 218_604
}

test "after five years, it's what the valuation takes off" {
  house = play(hit_seed, late_firm_sale(60))
  expect by_book(house) == [0, 35_628] and most_to_refund_in_all(house) == 35_628
}

test "between Januaries it follows the invoices and the refunds, which tell nothing of sales" {
  var house = House(each(1, 2, 17))
  while not house.is_over() {
    before = most_to_refund_in_all(house)
    _ = Player.wary.take_turn(edit house)
    if house.month % 12 == 0 or house.is_over() { continue }
    net = house.books.sum(book => book.last_month().takings - book.last_month().refunds)
    expect most_to_refund_in_all(house) == before + net
  }
}
