import test_tabs { BrowserTab, becomes_true, css }
import ../rules/helpers/games { echo_seed, hit_seed, late_firm_sale, months, overdrawn }
import ../rules/house { House, Move }
import ./helpers/page { end_months, open_game, open_last_book, open_overprinted_echo }

with test_tabs

test "the refund that the carrier warns of is the one that's paid" {
  tab = open_overprinted_echo(7)
  expect tab.texts(css(".urgent")) == [
    "The carrier: 2,395 copies of “The Salt Orchard” are on their way back. You'll refund £15,815 this month.",
  ]

  // A new price makes no difference to what the shops paid.
  tab.click(css("#price-{each("bargain", "premium")}"))
  tab.click("End December")
  expect tab.has_text(css(".post"), "refunded £15,815 ")
}

test "the bookkeeper's bills leave out what the player chose to spend" {
  expect open_overprinted_echo(1).texts(css(".post li")).last()
    == "The bookkeeper: In May we took £0, refunded £0 and paid £800 in bills."
}

fn bookkeeper(tab: BrowserTab) -> Text { tab.texts(css(".post li:last-child")).join("") }

test "the bookkeeper tells of remainders once their month has ended, and only then" {
  tab = open_overprinted_echo(8)
  december = bookkeeper(tab)
  tab.click(css("#remainder-half"))
  expect bookkeeper(tab) == december
  end_months(tab, 1)
  expect bookkeeper(tab)
    == "The bookkeeper: In January we took £0, refunded £8 and paid £885 in bills. Remainders brought in £1,691."
  end_months(tab, 1)
  expect bookkeeper(tab)
    == "The bookkeeper: In February we took £15, refunded £108 and paid £891 in bills."
}

test "the bookkeeper gives one sum for every book's remainders" {
  may: List<Move> = [:sign(:unknown), :sell_firm(1), :print(0, :medium), :print(1, :medium)]
  january: List<Move> = [:remainder(0, 653), :remainder(1, 1288), :end_month]
  expect bookkeeper(open_game(echo_seed, moves: may + months(8) + january))
    == "The bookkeeper: In January we took £0, refunded £0 and paid £800 in bills. Remainders brought in £1,941."
}

test "a delivery is announced with the month's takings" {
  // The bills are £800, carriage on 4,007 copies, storage of 993, and interest on £1,687.
  expect open_overprinted_echo(4).texts(css(".post li")) == [
    "The warehouse: We're down to 993 copies of “The Salt Orchard”.",
    "The printer: We've delivered 5,000 copies of “The Salt Orchard”.",
    "The agents: Three new manuscripts are on your shelf.",
    "The bookkeeper: In August we took £26,724, refunded £0 and paid £2,069 in bills.",
  ]
}

test "the bank warns of an overdraft that's been passed" {
  tab = open_game(echo_seed, moves: [:print(0, :large), :promote(0, :posters)])
  expect tab.count(css(".urgent")) == 0
  end_months(tab, 1)
  expect tab.has_text(
    css(".urgent"),
    "You are £120 beyond your overdraft. If you still are when June ends",
  )
}

test "an author asks after a book until it goes to the printer" {
  tab = open_game(echo_seed, moves: [:sign(:unknown)])
  expect tab.has_text(css(".post"), "Colm Reyes: When will you print “After Dark”?")
  open_last_book(tab)
  tab.click(css("#print-small"))
  expect not tab.has_text(css(".post"), "Colm Reyes")
}

test "the post has news of every book, and the bookkeeper adds them up" {
  opening = [Move.print(0, :small), Move.sign(:unknown), Move.print(1, :small)]
  tab = open_game(echo_seed, moves: opening + months(2))

  // The books took £6,669 and £3,437. The bills are £800, carriage on 1,510 and storage of 490.
  expect tab.texts(css(".post li"))[1..] == [
    "The warehouse: We're down to 490 copies of “After Dark”.",
    "The printer: We've delivered 1,000 copies of “After Dark”.",
    "The warehouse: That was the last of “The Salt Orchard”.",
    "The printer: We've delivered 1,000 copies of “The Salt Orchard”.",
    "The bookkeeper: In June we took £10,106, refunded £0 and paid £1,278 in bills.",
  ]
}

test "the carrier warns of a later book's returns too" {
  var moves: List<Move> = [:sign(:unknown), :print(1, :tiny), :end_month, :print(1, :medium)]
  var house = House(echo_seed)
  for move in moves { house.play(move) }
  while house.books[1].last_month().sent_back < 100 {
    house.play(:end_month)
    moves.push(:end_month)
  }

  count = house.books[1].last_month().sent_back
  house.play(:end_month)
  refund = (house.books[1].last_month().refunds + 50) / 100
  expect open_game(echo_seed, moves)
    .texts(css(".urgent"))
    .has(
      "The carrier: {count.with_commas()} copies of “After Dark” are on their way back. You'll refund £{refund.with_commas()} this month."
    )
}

test "the partner warns in the last May that selling for good ends with June" {
  tab = open_game(hit_seed, moves: late_firm_sale(51))
  for month in ["April", "May", "June"] {
    expect tab.has_text(css(".post"), "June is our last month to remainder or sell firm")
      == (month == "May")
    end_months(tab, 1)
  }

  expect tab.has_text(css(".post"), "take off every sale-or-return copy left in a shop.")
}

// Waits until the post offers more letters just when its last one runs below its edge.
fn offers_more(tab: BrowserTab) -> Bool {
  post = tab.bounding_box(css(".post"))
  expect becomes_true(2s, () => {
    last = tab.bounding_box(css(".post li:last-child"))
    tab.is_visible("More letters") == (last.y + last.height > post.y + post.height + 2.0)
  })

  tab.is_visible("More letters")
}

test "the post says when it has more letters than it shows, and goes on to them" {
  opening = [Move.print(0, :small), Move.sign(:unknown), Move.print(1, :small)]
  tab = open_game(echo_seed, moves: opening + [Move.end_month])
  tab.resize(1366, 900)
  expect not offers_more(tab)
  end_months(tab, 1)
  expect offers_more(tab)

  // A phone shows them all.
  tab.resize(360, 740)
  expect not offers_more(tab)
  tab.resize(1366, 900)
  expect offers_more(tab)

  tab.click("More letters")
  expect not offers_more(tab)
  tab.scroll_by(css(".post .tray"), 0.0, -500.0)
  expect becomes_true(2s, () => tab.is_visible("More letters"))
}

test "the post notices when a move takes a letter away or brings it back" {
  tab = open_game(echo_seed, moves: [Move.print(0, :large), Move.sign(:unknown)] + months(4))
  tab.resize(1366, 900)
  expect offers_more(tab)
  tab.click(css("#print-tiny"))
  expect not offers_more(tab)
  tab.click("Undo")
  expect offers_more(tab)
}

fn letters_from(tab: BrowserTab, sender: Str) -> List<Text> {
  tab.texts(css(".post li")).filter_map(letter => copy letter.strip_prefix("{sender}: "))
}

test "the critic reviews the first novel in May, kindly or not" {
  (seed, remark) = each(
    (1, "is being passed from hand to hand, and no wonder."),
    (3, "is much discussed, chiefly by its publisher."),
  )
  expect letters_from(open_game(seed), "The Sunday critic") == ["“The Salt Orchard” {remark}"]
}

test "the critic reviews a later book in its third month on sale" {
  may: List<Move> = [:sign(:unknown), :print(1, :small), :promote(1, :reviews)]
  expect letters_from(open_game(echo_seed, moves: may + months(4)), "The Sunday critic")
    == ["“After Dark” passes the time, though so does the time."]
}

test "your partner has advice in the first months and in October, and none in November" {
  (months_played, opening) = each<(Int, Str?)>(
    (1, "One book won't pay the rent for five years."),
    (2, "Watch what follows a big delivery."),
    (5, "December brings half as many readers again,"),
    (6, none),
  )

  advice = letters_from(open_overprinted_echo(months_played), "Your partner")
  match opening {
    some(words) => expect advice.size == 1 and advice[0].starts_with(words)
    none => expect advice == []
  }
}

test "once the bank has closed you, the post has one last letter" {
  tab = open_game(echo_seed, moves: [:print(0, :large), :promote(0, :posters)])
  end_months(tab, 2)
  expect tab.texts(css(".post li"))
    == ["Your partner: The office is shut. Every chart now shows its readers."]
}

test "your partner's first letter speaks of returns only for sale or return" {
  tab = open_game(echo_seed, moves: [:sell_firm(0)])
  expect tab.has_text(css(".post"), "on sale or return, a shop that goes short")
}

test "the bank notices when a remainder brings the house back within its overdraft" {
  tab = open_game(echo_seed, moves: overdrawn())
  expect tab.has_text(css(".post"), "beyond your overdraft. If you still are when March ends")
  tab.click(css("#remainder-half"))
  expect tab.texts(css(".urgent")) == [
    "The bank: You are back within your overdraft. If you're beyond it again when March ends, we shall close the account.",
  ]
  tab.click("End March")
  expect tab.texts(css("#today, #cash, #overdraft")) == ["April, year 2", "−£3,357", "£5,000"]
}
