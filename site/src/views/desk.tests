import test_tabs { BrowserTab, css }
import ../rules/helpers/games {
  dear_july, echo_seed, hit_seed, late_firm_sale, months, old_save, printed_twice,
}
import ../rules/house { Move }
import ./helpers/page {
  end_months, give_up_and_start, open_first_book, open_game, open_last_book, open_overprinted_echo,
  open_save,
}

with test_tabs

test "a printing costs what its button says, and arrives when it says" {
  tab = open_game(echo_seed)
  expect tab.texts(css("#print-medium > *")) == ["2,500 copies", "£2.35", "£5,875", "end Jul"]
  expect tab.texts(css("#cash")) == ["£10,223"]
  tab.click(css("#print-medium"))
  expect tab.texts(css("#cash")) == ["£4,348"]
  end_months(tab, 2)
  expect tab.is_visible("2,500 due") and tab.is_visible("1,400 copies printed:")
  end_months(tab, 1)
  expect not tab.is_visible("2,500 due") and tab.is_visible("3,900 copies printed:")
}

test "a double click orders one printing" {
  tab = open_game(echo_seed)
  tab.double_click(css("#print-small"))
  expect tab.texts(css("#cash")) == ["£7,223"]
}

test "a printing that's too dear says so, and costs nothing" {
  tab = open_game(echo_seed)
  tab.press_in(css("#print-huge"), "enter")
  expect tab.is_visible("That's more than the bank will lend you.")
  expect tab.texts(css("#cash")) == ["£10,223"] and tab.is_disabled("Undo")
}

test "undo takes back this month's decisions in turn, and no earlier ones" {
  tab = open_game(echo_seed)
  tab.click(css("#print-small"))
  tab.click(css("#promote-tour"))
  expect tab.texts(css("#cash")) == ["£5,723"]
  tab.click("Undo")
  expect tab.texts(css("#cash")) == ["£7,223"]
  tab.click("End May")
  expect tab.is_disabled("Undo")
}

test "a campaign ends when it says that it will" {
  tab = open_game(echo_seed)
  tab.click(css("#promote-reviews"))
  for _ in 0..3 {
    expect tab.texts(css("#campaign")) == ["It runs to the end of July."]
    end_months(tab, 1)
  }

  expect tab.attribute(css("#promote-reviews"), "aria-pressed") == "false"
  expect tab.count(css(".promoted")) == 3
}

test "pulping moves copies out of the warehouse, and cuts the storage bill" {
  tab = open_overprinted_echo(5)
  expect tab.texts(css("#storage")) == ["Storing 993 copies costs £49.65 a month."]
  tab.click("Pulp half")
  expect tab.texts(css("#storage")) == ["Storing 497 copies costs £24.85 a month."]
  tab.click("Pulp all")
  expect tab.is_visible("993 pulped") and tab.is_disabled("Pulp all")
}

test "the desk's decisions are for the open book, and leave the other alone" {
  opening = [Move.sign(:unknown), Move.print(1, :small)]
  tab = open_game(echo_seed, moves: opening + months(2))
  open_last_book(tab)
  for choice in ["#print-tiny", "#promote-reviews", "#price-premium"] { tab.click(css(choice)) }

  tab.click("Pulp half")
  expect tab.is_visible("245 pulped")
  tab.click("Pulp all")
  expect tab.is_visible("490 pulped")
  expect tab.texts(css("#desk [aria-pressed=true] b")) == ["400 copies", "Reviews", "£15"]

  open_first_book(tab)
  expect tab.texts(css("#desk [aria-pressed=true] b")) == ["£12"] and tab.is_visible("0 pulped")
}

test "a campaign for a book that isn't out waits for it, and then runs its three months" {
  tab = open_game(echo_seed, moves: [:sign(:unknown), :print(1, :small)])
  open_last_book(tab)
  tab.click(css("#promote-reviews"))
  expect tab.texts(css("#campaign")) == ["It starts when the book goes on sale."]
  for month in ["July", "September"] {
    end_months(tab, 2)
    expect tab.texts(css("#today, #campaign"))
      == ["{month}, year 1", "It runs to the end of September."]
  }

  end_months(tab, 1)
  expect tab.texts(css("#campaign")) == ["Brings that many more readers for 3 months."]
}

test "the desk gives the shops' share of the price for sale or return, even during a firm sale" {
  tab = open_game(echo_seed, moves: [:sell_firm(0)])
  expect tab.has_text(css("#desk"), "Shops pay 50–65% of it on sale or return,")
}

fn tells_of_older_copies(tab: BrowserTab) -> Bool {
  tab.has_text(css("#desk"), "new price reaches readers only as the older copies go.")
}

// Plays from May to January, printing 2,500 and charging £15 in July only.
fn play_dear_july(tab: BrowserTab) {
  tab.click(css("#print-medium"))
  end_months(tab, 2)
  tab.click(css("#price-premium"))
  end_months(tab, 1)
  tab.click(css("#price-bargain"))
  tab.click("Undo")
  tab.reload()
  tab.click(css("#price-standard"))
  end_months(tab, 5)
}

fn readers_line(tab: BrowserTab) -> Text {
  tab.attribute(css("#order-book g.readers polyline"), "points") else panic("no chart")
}

test "a new game's readers go by the price on the copy, and the desk says so" {
  tab = open_game(echo_seed)
  expect tells_of_older_copies(tab)
  play_dear_july(tab)
  expect readers_line(tab).contains(" 6.5,-253 7.5,-187 8.5,-168 9.5,-137 10.5,-139 11.5,-148 ")
  expect tab.texts(css("#cash")) == ["£6,675"]
}

test "an old save keeps the old rule through Undo and a reload, and isn't told of the new one" {
  tab = open_save(old_save(echo_seed, [], shuffle: none))
  play_dear_july(tab)
  expect readers_line(tab).contains(" 6.5,-253 7.5,-299 8.5,-274 9.5,-227 10.5,-224 11.5,-244 ")
  expect tab.texts(css("#cash")) == ["£12,180"]
  tab.click("Close")
  expect not tells_of_older_copies(tab)
}

test "the game after an old one has the new rule, even with the same number" {
  tab = open_save(old_save(echo_seed, dear_july()))
  expect tab.texts(css("#cash")) == ["£12,180"]
  give_up_and_start(tab, "1")
  expect tells_of_older_copies(tab)
  play_dear_july(tab)
  expect tab.texts(css("#cash")) == ["£6,675"]
}

const deal = "order only what they need and can't return it, for 5 more points of discount."
const selling_up = "The trade knows that you're selling up, and will buy nothing for good."

fn firm_note(tab: BrowserTab) -> Text { tab.texts(css("#firm-sale")).join("") }

fn dealer_note(tab: BrowserTab) -> Text { tab.texts(css("#dealer")).join("") }

test "the desk says what a firm sale gives and costs, and it ends when the desk says" {
  set_time_limit(120s)
  tab = if each(false, true) {
    open_save(old_save(echo_seed, [], shuffle: none))
  } else {
    open_game(echo_seed)
  }

  offer = "Until the end of October, shops {deal} It's free, but can't be stopped."
  expect firm_note(tab) == offer
  tab.click("Sell firm")
  tab.click("Undo")
  expect firm_note(tab) == offer
  tab.click("Sell firm")
  tab.click(css("#print-medium"))
  tab.reload()
  for _ in 0..6 {
    expect firm_note(tab) == "It ends with October. Shops {deal}"
    expect tab.attribute("Sell firm", "aria-pressed") == "true"
    end_months(tab, 1)
  }

  expect firm_note(tab).starts_with("Until the end of April,")
  expect tab.attribute("Sell firm", "aria-pressed") == "false"
  end_months(tab, 2)
  expect tab.texts(css("#cash")) == ["£8,774"]
}

test "a firm sale is for the open book, and its end is given once the first printing is ordered" {
  tab = open_game(echo_seed, moves: [:sign(:unknown)])
  open_last_book(tab)
  expect firm_note(tab).starts_with("For 6 months from its first orders, shops order")
  tab.click("Sell firm")
  expect firm_note(tab)
    .starts_with("It runs 6 months from the first orders, but not past June of year 5.")
  tab.click(css("#print-medium"))
  expect firm_note(tab).starts_with("It starts with the first orders, and ends with December.")
  tab.press_in("Sell firm", "enter")
  expect tab.is_visible("One firm sale has to end before the next begins.")
  end_months(tab, 4)
  expect firm_note(tab).starts_with("It ends with December.")

  open_first_book(tab)
  expect firm_note(tab).starts_with("Until the end of February,")
}

test "in the last year a firm sale ends with June, and then both kinds of sale are refused" {
  set_time_limit(120s)
  tab = open_game(hit_seed, moves: late_firm_sale(51))
  expect firm_note(tab).starts_with("Until the end of June,")
  open_last_book(tab)
  expect firm_note(tab).starts_with("It ends with June.")
  end_months(tab, 2)
  tab.click(css("#remainder-half"))
  end_months(tab, 1)
  expect firm_note(tab) == selling_up
  expect dealer_note(tab) == "The dealer takes a quarter of the readers until the end of November."

  tab.press_in(css(each("[aria-label='Firm sale'] button", "#remainder-all")), "enter")
  expect tab.has_text(css(".toasts"), selling_up) and tab.is_disabled("Undo")
}

test "the desk says when a book will come out too late to be sold firm" {
  tab = open_game(hit_seed, moves: printed_twice(52) + [Move.sign(:unknown)])
  open_last_book(tab)
  expect firm_note(tab).starts_with("Until the end of June,")
  tab.click(css("#print-medium"))
  expect firm_note(tab) == "Firm sale ends with June, before this book's first orders."
}

test "a remainder pays what its button says, shows at once, and has its line in the accounts" {
  set_time_limit(120s)
  tab = open_overprinted_echo(8)
  offer =
    "A dealer pays £1 a copy at once, but takes a quarter of this book's readers for 6 months."
  expect dealer_note(tab) == offer
  expect tab.texts(css("[aria-label=Remainders] small"))
    == ["1,691 copies · £1,691", "3,382 copies · £3,382"]
  tab.click(css("#remainder-half"))
  expect tab.texts(css("#cash")) == ["£4,647"]
  expect tab.texts(css(".places li")) == [
    "6,400 copies printed:",
    "1,691 in the warehouse",
    "7 in transit",
    "642 in shops or sold",
    "2,369 known to be sold",
    "1,691 remaindered",
    "0 pulped",
  ]

  end_months(tab, 3)
  tab.click(css("#remainder-all"))
  expect dealer_note(tab).contains("until the end of September.")
    and tab.is_visible("3,409 remaindered")
  tab.click("Undo")
  for _ in 0..3 {
    expect dealer_note(tab)
      == "The dealer takes a quarter of the readers until the end of June. Selling more restarts the 6 months."
    end_months(tab, 1)
  }

  expect dealer_note(tab) == offer
  end_months(tab, 6)
  expect tab.texts(css("#ranking td"))[1..3] == ["1,082", "1,082"]
  expect tab.texts(css(".accounts > :nth-child(4) > *")) == ["Remainders", "£1,691.00"]
  expect tab.texts(css(".accounts dd")).last() == "−£1,588.69"
}

test "a remainder is of the open book, with half rounded down, and of no copies is refused" {
  tab = open_game(
    echo_seed,
    moves: [Move.sign(:unknown), Move.print(1, :small)] + months(2) + [Move.pulp(1, 487)],
  )
  tab.press_in(css("#remainder-all"), "enter")
  expect tab.is_visible("The dealer needs at least one copy.") and tab.is_visible("0 remaindered")
  open_last_book(tab)
  tab.click(css("#remainder-half"))
  expect tab.is_visible("1 remaindered") and tab.is_visible("2 in the warehouse")
}

test "the dealer stops buying in the last July" {
  moves = printed_twice(53)
  tab = open_game(hit_seed, moves)
  expect tab.texts(css("#today")) == ["June, year 5"]
  expect tab.has_text(css("#dealer"), "A dealer pays £1 a copy")
  end_months(tab, 1)
  expect tab.texts(css("#dealer")) == ["The dealer has stopped buying."]
}
