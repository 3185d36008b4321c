import test_tabs { css }
import ../rules/helpers/games {
  echo_seed, hit_seed, late_firm_sale, months, overprinted, play, printed_twice,
}
import ../rules/helpers/players { Player }
import ../rules/helpers/secrets { copies_sold }
import ../rules/house { Move }
import ./helpers/money { checked_total, expect_legible, read_pence }
import ./helpers/page { end_months, give_up_and_start, open_game, open_last_book }

with test_tabs

test "a second month beyond the overdraft ends the game, and nothing more can be done" {
  tab = open_game(echo_seed, moves: [:print(0, :large), :promote(0, :posters)])
  end_months(tab, 2)
  expect tab.texts(css("#debt")) == ["In July, year 1, you owed £5,971."]
  expect tab.has_text(css("#lifetime"), "You printed 1,400 copies, and readers bought 1,400.")

  // Each month's point on the chart is written as in "2.5,-1210".
  points = tab.attribute(css("g.readers polyline"), "points") else panic("no readers")
  readers = points.words().list().sum(point => point.cut_text(".5,-").1?.to_int() else 0)
  expect tab.has_text(css("#lifetime"), "Another {(readers - 1400).with_commas()} went home")

  tab.click("See the true readers")
  expect tab.texts(css("dialog .when")) == ["June, year 1 · ★ Publicity"]
    and tab.count(css(".fog")) == 0
  tab.click("Close")
  tab.click(css("#price-bargain"))
  expect tab.is_visible("The game is over.")
}

test "five years end with a valuation that adds up, and another game can begin" {
  moves = Player.wary.moves(hit_seed)
  tab = open_game(hit_seed, moves: moves[..moves.size - 1])
  expect tab.has_text(css("#print-tiny"), "too late")
  tab.click("End December")
  [cash, refunds, backlist, worth] =
    tab.texts(css("#worth dd")).map(read_pence) else panic("no valuation")
  expect cash + refunds + backlist == worth and refunds < 0 < backlist

  // The cash at the top of the page is rounded to the pound.
  expect tab.texts(css("#cash")).map(read_pence) == [(cash + 50) / 100 * 100]

  tab.reload()
  tab.click("See how it ended")
  tab.click("Play again")
  tab.type(css("dialog input"), "1")
  tab.click("Start")
  expect tab.texts(css("#today, #cash")) == ["May, year 1", "£10,223"]
}

test "the valuation is in pounds and pence, even for a house that's in debt" {
  (seed, lines) = each<(Int, List<Text>)>(
    (12, ["£2,088.42", "−£935.76", "£1,584.00", "£2,736.66"]),
    (11, ["−£1,414.77", "−£930.48", "£1,620.00", "−£725.25"]),
  )

  moves = printed_twice(60)
  tab = open_game(seed, moves)
  tab.click("See how it ended")
  expect tab.texts(css("#worth dd")) == lines
}

test "the ending speaks for every book" {
  house = Player.wary.play_game(17)
  tab = open_game(17, moves: Player.wary.moves(17))
  tab.click("See how it ended")

  valuation = Valuation.of(house)
  readers = valuation.steady_readers
  expect tab.texts(css("#worth dt"))[2]
    == "A backlist with {readers.with_commas()} steady readers a year"
  expect tab.texts(css("#worth dd"))[1..3].map(read_pence)
    == [-valuation.owed_to_shops, 300 * readers]

  // In this game, the cash alone would earn a lesser name.
  expect house.cash < 20_000_000 <= valuation.worth() < 40_000_000
  expect tab.texts(css("dialog h3")) == ["A great house"]

  printed = house.books.sum(book => book.printings.sum(it => it.run.copies))
    - house.books.sum(book => book.at_printer(60).sum(it => it.run.copies))
  sold = house.books.sum(book => copies_sold(book))
  expect tab.has_text(
    css("#lifetime"),
    "You printed {printed.with_commas()} copies, and readers bought {sold.with_commas()}.",
  )
}

test "the valuation adds up as it's shown, and starts from the true cash" {
  set_time_limit(120s)
  (player, seed) = (Player.all[each(0..3)], each(3, 17))
  house = player.play_game(seed)
  if house.standing is not :retired { return }
  tab = open_game(seed, moves: player.moves(seed))
  tab.click("See how it ended")
  expect read_pence(tab.texts(css("#worth dd"))[0]) == house.cash
  _ = checked_total(tab, "#worth dd")
}

test "six figures of pounds fit the valuation, on a phone too" {
  set_time_limit(120s)
  tab = open_game(17, moves: Player.wary.moves(17))
  tab.resize(each(320, 390, 721, 1280), 800)
  tab.click("See how it ended")
  expect_legible(tab, "#worth")
}

test "the valuation takes off only sale-or-return copies, just as shops could still ask back" {
  tab = open_game(hit_seed, moves: late_firm_sale(59))
  tab.click("End December")
  expect tab.texts(css("#worth > *"))[2..4]
    == ["Refunds for unsold sale-or-return copies", "−£356.28"]
  expect tab.texts(css("#worth .total")) == ["The house is worth", "£8,072.65"]

  tab.click("Close")
  expect tab.texts(css("#asking-back")) == ["Nothing can be asked back."]
  open_last_book(tab)
  expect tab.texts(css("#asking-back, #stock-list #asking-back-in-all")) == [
    "Shops could still ask back up to £356.28.",
    "In all, shops could still ask back up to £356.28.",
  ]
}

test "the ending counts no remainder as bought" {
  moves = overprinted(4) + [Move.remainder(0, 993)] + months(56)
  book = play(echo_seed, moves).books[0]
  tab = open_game(echo_seed, moves)
  tab.click("See how it ended")
  expect book.stock.remaindered == 993
  expect tab.has_text(css("#lifetime"), "readers bought {copies_sold(book).with_commas()}.")
}

test "a new game that's abandoned, or has a bad number, leaves the old one alone" {
  tab = open_game(echo_seed, moves: [:end_month])
  give_up_and_start(tab, each("", "0", "100000", "x"))
  tab.click("Close")
  expect tab.texts(css("#today")) == ["June, year 1"]
}
