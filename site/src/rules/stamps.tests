import ./annual { ranking }
import ./diary { Seed }
import ./helpers/games { play }
import ./helpers/players { Player }
import ./house { House, Move }

// Makes each move at the start of its month, and plays to the end of year 2.
fn two_years(seed: Seed, plan: [(Int, Move)]) -> House {
  var moves = List<Move>()
  for month in 4..24 {
    moves.extend(plan.filter(step => step.0 == month).map(step => step.1) + [Move.end_month])
  }

  play(seed, moves)
}

fn stamps_of_first_novel(house: House) -> List<Stamp> {
  [1, 2, 3, 4].filter_map(year => ranking(house, year).first_where(it => it.id == 0)?.stamp)
}

test "an echo and a hit both settle into steady sellers if they're kept in print" {
  expect stamps_of_first_novel(Player.wary.play_game(1)) == [:echo, :steady, :steady, :steady]
  expect stamps_of_first_novel(Player.wary.play_game(2)) == [:hit, :hit, :steady, :steady]
}

test "a book that's never reprinted goes out of print" {
  var house = House(1)
  while not house.is_over() { house.play(:end_month) }
  expect stamps_of_first_novel(house) == [:echo, :out_of_print]
}

test "a book is out of print if most readers found none, even if a printing arrived" {
  (reprint, turned_away, stamp) = each<(Int?, Int, Stamp)>(
    (none, 2677, Stamp.out_of_print),
    (some(18), 2055, Stamp.out_of_print),
    (some(17), 1887, Stamp.steady),
  )

  var plan: List<(Int, Move)> = [(4, :print(0, :small)), (8, :print(0, :medium))]
  if reprint is some(month) { plan.push((month, :print(0, :small))) }
  house = two_years(4, plan)
  expect ranking(house, 2).map(it => (it.readers, it.readers - it.sold)) == [(3806, turned_away)]
  expect stamps_of_first_novel(house) == [:hit, stamp]
}

test "a book is still a steady seller if exactly half of its readers found none" {
  book = Player.wary.play_game(1).books[0]
  (readers, stamp) = each((1000, Stamp.steady), (1001, Stamp.out_of_print))
  expect judge(book, book.history[24..36], Figures { readers, sold: 500, sent: 500 }) == stamp
}

test "even an old book is an echo if its returns come to more than half its readers" {
  book = Player.wary.play_game(1).books[0]
  (returned, stamp) = each((500, Stamp.steady), (501, Stamp.echo))
  total = Figures { readers: 1000, sold: 1000, sent: 1000, returned }
  expect judge(book, book.history[24..36], total) == stamp
}

test "a hit that comes out late in the year isn't called an echo" {
  house = Player.wary.play_game(9)
  stamps = [4, 5].filter_map(year => ranking(house, year).first_where(it => it.id == 9)?.stamp)
  expect stamps == [:early_days, :hit]
}

fn label_on(house: House, year: Int, title: Str) -> Text {
  ranking(house, year).first_where(it => it.title == title)?.stamp.label else panic("not ranked")
}

test "a novel that has faded is settling down if it was sold firm, and an echo if it wasn't" {
  firm = two_years(1, [(4, :sell_firm(0)), (4, :print(0, :medium))])
  expect label_on(firm, 1, "The Salt Orchard") == "Settling down"
  expect label_on(firm, 2, "The Salt Orchard") == "A steady seller"
  expect label_on(two_years(1, [(4, :print(0, :medium))]), 1, "The Salt Orchard") == "An echo"
}

test "the early days end with a third month in the shops, unless it's a hit that's catching on" {
  (seed, title, printed_in, label) = each(
    (6, "Toast", 7, "Settling down"),
    (6, "Toast", 8, "Early days"),
    (2, "Dragon on Loan", 7, "Early days"),
  )

  plan: List<(Int, Move)> = [
    (4, :print(0, :medium)),
    (4, :sign(:unknown)),
    (printed_in, :print(1, :small)),
  ]
  expect label_on(two_years(seed, plan), 1, title) == label
}

// The bank can close a house in any month, so this is the book's stamp if each were the last.
fn stamps_by_month(book: Book) -> List<Stamp> {
  book.history.map(last => {
    records = book.history.filter(it => last.month / 12 * 12 <= it.month <= last.month)
    judge(book, records, figures.total(records.map(record => record.figures)))
  })
}

test "no book is called an echo and then turns out to be a hit" {
  for book in Player.all[each(0..3)].play_game(each(0..8)).books {
    stamps = stamps_by_month(book)
    first_hit = stamps.find(:hit) else continue
    expect not stamps[..first_hit].has(:echo)
  }
}

test "a two-year-old book isn't in its early days because the bank closed you in February" {
  var house = House(1)
  house.play(:print(0, :medium))
  while not house.is_over() {
    if house.month == 11 { house.play(:print(0, :large)) }
    house.play(:end_month)
  }

  expect house.month == 26 and ranking(house, 3).map(entry => entry.stamp) == [:steady]
}

test "a book on the backlist is never early or settling, and only such a book is a steady seller" {
  for book in Player.all[each(0..3)].play_game(each(0..8)).books {
    for at, stamp in stamps_by_month(book) {
      is_old = costs.is_backlist(book, book.history[at].month)
      expect if is_old { stamp is not :early_days | :settling_down } else { stamp is not :steady }
    }
  }
}
