import ./players { Player }

fn outcomes_of_first_novel(house: House) -> List<Outcome> {
  [1, 2, 3, 4].filter_map(year => ranking(house, year).first_where(it => it.id == 0)?.outcome)
}

test "an echo and a hit both settle into steady sellers if they're kept in print" {
  expect outcomes_of_first_novel(Player.wary.play_game(1)) == [:echo, :steady, :steady, :steady]
  expect outcomes_of_first_novel(Player.wary.play_game(2)) == [:hit, :hit, :steady, :steady]
}

test "a book that's never reprinted goes out of print" {
  var house = House(1)
  while not house.is_over() { house.play(:end_month) }
  expect outcomes_of_first_novel(house) == [:echo, :out_of_print]
}

test "the most read book comes first" {
  readers = ranking(Player.wary.play_game(2), each(1..6)).map(entry => entry.figures.readers)
  expect readers == readers.sorted().reversed()
}

test "a year has no ranking until it has ended, whoever asks" {
  var house = House(1)
  while house.month < 24 {
    expect ranking(house, house.month / 12 + 1).is_empty()
    expect ranking(house, 1).is_empty() == (house.month < 12)
    _ = Player.wary.take_turn(edit house)
  }
}

test "even an old book is an echo if its returns come to more than half its readers" {
  book = Player.wary.play_game(1).books[0]
  (returned, outcome) = each((500, Outcome.steady), (501, Outcome.echo))
  total = Figures { readers: 1000, sold: 1000, sent: 1000, returned }
  expect judge(book, book.history[24..36], total) == outcome
}

test "a hit that comes out late in the year isn't called an echo" {
  house = Player.wary.play_game(9)
  outcomes = [4, 5].filter_map(year => ranking(house, year).first_where(it => it.id == 9)?.outcome)
  expect outcomes == [:young, :hit]
}

// The bank can close a house in any month, so this is the book's verdict if each were the last.
fn verdicts_by_month(book: Book) -> List<Outcome> {
  book.history.map(last => {
    records = book.history.filter(it => last.month / 12 * 12 <= it.month <= last.month)
    judge(book, records, figures.total(records.map(record => record.figures)))
  })
}

test "no book is called an echo and then turns out to be a hit" {
  for book in Player.all[each(0..3)].play_game(each(0..8)).books {
    verdicts = verdicts_by_month(book)
    first_hit = verdicts.find(:hit) else continue
    expect not verdicts[..first_hit].has(:echo)
  }
}

test "a two-year-old book isn't in its early days because the bank closed you in February" {
  var house = House(1)
  house.play(:print(0, :medium))
  while not house.is_over() {
    if house.month == 11 { house.play(:print(0, :large)) }
    house.play(:end_month)
  }

  expect house.month == 26 and ranking(house, 3).map(entry => entry.outcome) == [:steady]
}

test "a book on the backlist is never in its early days, and only such a book is a steady seller" {
  for book in Player.all[each(0..3)].play_game(each(0..8)).books {
    for at, verdict in verdicts_by_month(book) {
      is_old = costs.is_backlist(book, book.history[at].month)
      expect verdict != if is_old { :young } else { :steady }
    }
  }
}
