import ./diary { Seed }
import ./helpers/games { play }
import ./helpers/players { Player }
import ./house { Move }

// Makes each move at the start of its month, and plays to the end of year 2.
fn two_years(seed: Seed, plan: [(Int, Move)]) -> House {
  var moves = List<Move>()
  for month in 4..24 {
    moves.extend(plan.filter(step => step.0 == month).map(step => step.1) + [Move.end_month])
  }

  play(seed, moves)
}

fn outcomes_of_first_novel(house: House) -> List<Outcome> {
  [1, 2, 3, 4].filter_map(year => ranking(house, year).first_where(it => it.id == 0)?.outcome)
}

test "an echo and a hit both settle into steady sellers if they're kept in print" {
  expect outcomes_of_first_novel(Player.wary.play_game(1)) == [:echo, :steady, :steady, :steady]
  expect outcomes_of_first_novel(Player.wary.play_game(2)) == [:hit, :hit, :steady, :steady]
}

test "a book that's never reprinted goes out of print" {
  var house = House(1)
  while not house.is_over() { house.play(:end_month) }
  expect outcomes_of_first_novel(house) == [:echo, :out_of_print]
}

test "a book is out of print if most readers found none, even if a printing arrived" {
  (reprint, turned_away, outcome) = each<(Int?, Int, Outcome)>(
    (none, 2677, Outcome.out_of_print),
    (some(18), 2055, Outcome.out_of_print),
    (some(17), 1887, Outcome.steady),
  )

  var plan: List<(Int, Move)> = [(4, :print(0, :small)), (8, :print(0, :medium))]
  if reprint is some(month) { plan.push((month, :print(0, :small))) }
  house = two_years(4, plan)
  expect ranking(house, 2).map(it => (it.readers, it.readers - it.sold)) == [(3806, turned_away)]
  expect outcomes_of_first_novel(house) == [:hit, outcome]
}

test "a book is still a steady seller if exactly half of its readers found none" {
  book = Player.wary.play_game(1).books[0]
  (readers, outcome) = each((1000, Outcome.steady), (1001, Outcome.out_of_print))
  expect judge(book, book.history[24..36], Figures { readers, sold: 500, sent: 500 }) == outcome
}

test "the most read book comes first" {
  readers = ranking(Player.wary.play_game(2), each(1..6)).map(entry => entry.figures.readers)
  expect readers == readers.sorted().reversed()
}

test "a year has no ranking until it has ended, whoever asks" {
  var house = House(1)
  while house.month < 24 {
    expect ranking(house, house.month / 12 + 1).is_empty()
    expect ranking(house, 1).is_empty() == (house.month < 12)
    _ = Player.wary.take_turn(edit house)
  }
}

test "even an old book is an echo if its returns come to more than half its readers" {
  book = Player.wary.play_game(1).books[0]
  (returned, outcome) = each((500, Outcome.steady), (501, Outcome.echo))
  total = Figures { readers: 1000, sold: 1000, sent: 1000, returned }
  expect judge(book, book.history[24..36], total) == outcome
}

test "a hit that comes out late in the year isn't called an echo" {
  house = Player.wary.play_game(9)
  outcomes = [4, 5].filter_map(year => ranking(house, year).first_where(it => it.id == 9)?.outcome)
  expect outcomes == [:young, :hit]
}

fn stamp(house: House, year: Int, title: Str) -> Text {
  ranking(house, year).first_where(it => it.title == title)?.outcome.label else panic("not ranked")
}

test "a novel that has faded is settling down if it was sold firm, and an echo if it wasn't" {
  firm = two_years(1, [(4, :sell_firm(0)), (4, :print(0, :medium))])
  expect stamp(firm, 1, "The Salt Orchard") == "Settling down"
  expect stamp(firm, 2, "The Salt Orchard") == "A steady seller"
  expect stamp(two_years(1, [(4, :print(0, :medium))]), 1, "The Salt Orchard") == "An echo"
}

test "the early days end with a third month in the shops, unless it's a hit that's catching on" {
  (seed, title, printed_in, label) = each(
    (6, "Toast", 7, "Settling down"),
    (6, "Toast", 8, "Early days"),
    (2, "Dragon on Loan", 7, "Early days"),
  )

  plan: List<(Int, Move)> = [
    (4, :print(0, :medium)),
    (4, :sign(:unknown)),
    (printed_in, :print(1, :small)),
  ]
  expect stamp(two_years(seed, plan), 1, title) == label
}

// The bank can close a house in any month, so this is the book's verdict if each were the last.
fn verdicts_by_month(book: Book) -> List<Outcome> {
  book.history.map(last => {
    records = book.history.filter(it => last.month / 12 * 12 <= it.month <= last.month)
    judge(book, records, figures.total(records.map(record => record.figures)))
  })
}

test "no book is called an echo and then turns out to be a hit" {
  for book in Player.all[each(0..3)].play_game(each(0..8)).books {
    verdicts = verdicts_by_month(book)
    first_hit = verdicts.find(:hit) else continue
    expect not verdicts[..first_hit].has(:echo)
  }
}

test "a two-year-old book isn't in its early days because the bank closed you in February" {
  var house = House(1)
  house.play(:print(0, :medium))
  while not house.is_over() {
    if house.month == 11 { house.play(:print(0, :large)) }
    house.play(:end_month)
  }

  expect house.month == 26 and ranking(house, 3).map(entry => entry.outcome) == [:steady]
}

test "a book on the backlist is never early or settling, and only such a book is a steady seller" {
  for book in Player.all[each(0..3)].play_game(each(0..8)).books {
    for at, verdict in verdicts_by_month(book) {
      is_old = costs.is_backlist(book, book.history[at].month)
      expect if is_old { verdict is not :young | :settling } else { verdict is not :steady }
    }
  }
}
