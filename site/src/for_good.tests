// Firm sale and remainders, as the page offers and shows them.
import test_tabs { BrowserTab, css }
import ./rules/helpers/games {
  echo_seed, hit_seed, late_firm_sale, months, old_save, overdrawn, overprinted, printed_twice,
}
import ./rules/house { Move }
import ./views/helpers/page {
  end_months, open_first_book, open_game, open_last_book, open_overprinted_echo, open_save,
}

with test_tabs

const deal = "order only what they need and can't return it, for 5 more points of discount."
const selling_up = "The trade knows that you're selling up, and will buy nothing for good."

fn firm_note(tab: BrowserTab) -> Text { tab.texts(css("#firm-sale")).join("") }

fn dealer_note(tab: BrowserTab) -> Text { tab.texts(css("#dealer")).join("") }

test "the desk says what a firm sale gives and costs, and it ends when the desk says" {
  set_time_limit(120s)
  tab = if each(false, true) {
    open_save(old_save(echo_seed, [], shuffle: none))
  } else {
    open_game(echo_seed)
  }

  offer = "Until the end of October, shops {deal} It's free, but can't be stopped."
  expect firm_note(tab) == offer
  tab.click("Sell firm")
  tab.click("Undo")
  expect firm_note(tab) == offer
  tab.click("Sell firm")
  tab.click(css("#print-medium"))
  tab.reload()
  for _ in 0..6 {
    expect firm_note(tab) == "It ends with October. Shops {deal}"
    expect tab.attribute("Sell firm", "aria-pressed") == "true"
    end_months(tab, 1)
  }

  expect firm_note(tab).starts_with("Until the end of April,")
  expect tab.attribute("Sell firm", "aria-pressed") == "false"
  end_months(tab, 2)
  expect tab.texts(css("#cash")) == ["£8,774"]
}

test "a firm sale is for the open book, and its end is given once the first printing is ordered" {
  tab = open_game(echo_seed, moves: [:sign(:unknown)])
  open_last_book(tab)
  expect firm_note(tab).starts_with("For 6 months from its first orders, shops order")
  tab.click("Sell firm")
  expect firm_note(tab)
    .starts_with("It runs 6 months from the first orders, but not past June of year 5.")
  tab.click(css("#print-medium"))
  expect firm_note(tab).starts_with("It starts with the first orders, and ends with December.")
  tab.press_in("Sell firm", "enter")
  expect tab.is_visible("One firm sale has to end before the next begins.")
  end_months(tab, 4)
  expect firm_note(tab).starts_with("It ends with December.")

  open_first_book(tab)
  expect firm_note(tab).starts_with("Until the end of February,")
}

test "in the last year a firm sale ends with June, and then both kinds of sale are refused" {
  set_time_limit(120s)
  tab = open_game(hit_seed, moves: late_firm_sale(51))
  expect firm_note(tab).starts_with("Until the end of June,")
  open_last_book(tab)
  expect firm_note(tab).starts_with("It ends with June.")
  end_months(tab, 2)
  tab.click(css("#remainder-half"))
  end_months(tab, 1)
  expect firm_note(tab) == selling_up
  expect dealer_note(tab) == "The dealer takes a quarter of the readers until the end of November."

  tab.press_in(css(each("[aria-label='Firm sale'] button", "#remainder-all")), "enter")
  expect tab.has_text(css(".toasts"), selling_up) and tab.is_disabled("Undo")
}

test "the desk says when a book will come out too late to be sold firm" {
  tab = open_game(hit_seed, moves: printed_twice(52) + [Move.sign(:unknown)])
  open_last_book(tab)
  expect firm_note(tab).starts_with("Until the end of June,")
  tab.click(css("#print-medium"))
  expect firm_note(tab) == "Firm sale ends with June, before this book's first orders."
}

test "a remainder pays what its button says, shows at once, and has its line in the accounts" {
  set_time_limit(120s)
  tab = open_overprinted_echo(8)
  offer =
    "A dealer pays £1 a copy at once, but takes a quarter of this book's readers for 6 months."
  expect dealer_note(tab) == offer
  expect tab.texts(css("[aria-label=Remainders] small"))
    == ["1,691 copies · £1,691", "3,382 copies · £3,382"]
  tab.click(css("#remainder-half"))
  expect tab.texts(css("#cash")) == ["£4,647"]
  expect tab.texts(css(".places li")) == [
    "6,400 copies printed:",
    "1,691 in the warehouse",
    "7 in transit",
    "642 in shops or sold",
    "2,369 known to be sold",
    "1,691 remaindered",
    "0 pulped",
  ]

  end_months(tab, 3)
  tab.click(css("#remainder-all"))
  expect dealer_note(tab).contains("until the end of September.")
    and tab.is_visible("3,409 remaindered")
  tab.click("Undo")
  for _ in 0..3 {
    expect dealer_note(tab)
      == "The dealer takes a quarter of the readers until the end of June. Selling more restarts the 6 months."
    end_months(tab, 1)
  }

  expect dealer_note(tab) == offer
  end_months(tab, 6)
  expect tab.texts(css("#ranking td"))[1..3] == ["1,082", "1,082"]
  expect tab.texts(css(".accounts > :nth-child(4) > *")) == ["Remainders", "£1,691.00"]
  expect tab.texts(css(".accounts dd")).last() == "−£1,588.69"
}

test "a remainder is of the open book, with half rounded down, and of no copies is refused" {
  tab = open_game(
    echo_seed,
    moves: [Move.sign(:unknown), Move.print(1, :small)] + months(2) + [Move.pulp(1, 487)],
  )
  tab.press_in(css("#remainder-all"), "enter")
  expect tab.is_visible("The dealer needs at least one copy.") and tab.is_visible("0 remaindered")
  open_last_book(tab)
  tab.click(css("#remainder-half"))
  expect tab.is_visible("1 remaindered") and tab.is_visible("2 in the warehouse")
}

test "the bank notices when a remainder brings the house back within its overdraft" {
  tab = open_game(echo_seed, moves: overdrawn())
  expect tab.has_text(css(".post"), "beyond your overdraft. If you still are when March ends")
  tab.click(css("#remainder-half"))
  expect tab.texts(css(".urgent")) == [
    "The bank: You are back within your overdraft. If you're beyond it again when March ends, we shall close the account.",
  ]
  tab.click("End March")
  expect tab.texts(css("#today, #cash, #overdraft")) == ["April, year 2", "−£3,357", "£5,000"]
}

test "a shop's account marks its firm invoices, which have no returns or refunds" {
  tab = open_game(echo_seed, moves: [Move.sell_firm(0), Move.print(0, :medium)] + months(3))
  tab.click("Stacks")
  expect tab.has_text(css("dialog"), "gets 50% off the cover price, or 55% on firm sale.")
  expect tab.texts(css("#invoices td"))[..12] == [
    "July, year 1 Firm", "174", "£5.40", "£939.60", "–", "–",
    "March, year 1", "79", "£6.00", "£474.00", "0", "£0.00",
  ]
  expect tab.count(css("#invoices .badge")) == 1
}

test "the whole list marks the books whose firm sale is running or waiting" {
  tab = open_game(echo_seed, moves: [:sell_firm(0), :print(0, :medium), :sign(:unknown)])
  expect tab.texts(css("#stock-list td:has(.firm) .link")) == ["The Salt Orchard"]
  open_last_book(tab)
  tab.click("Sell firm")
  end_months(tab, 5)
  expect tab.texts(css("#stock-list td:has(.firm) .link")) == ["The Salt Orchard", "After Dark"]
  end_months(tab, 1)
  tab.resize(360, 740)
  expect tab.texts(css("#stock-list td:has(.firm) .link")) == ["After Dark"]
  expect tab.is_visible(css("#stock-list .firm"))
}

test "the chart marks each firm month, even one in which nothing was sent" {
  // In February the chart spans 17 months. May to October were firm, and December and January.
  first = [Move.sell_firm(0), Move.print(0, :medium)] + months(7)
  tab = open_game(echo_seed, moves: first + [Move.sell_firm(0)] + months(2))
  plot = tab.bounding_box(css(".plot"))
  month = plot.width / 17.0
  marks = tab.bounding_boxes(css(".plot .firm"))
  expect tab.texts(css(".plot .firm")) == ["Firm", "Firm"]
  for i, (from, width) in [(3.0, 6.0), (10.0, 2.0)] {
    expect (marks[i].x - plot.x - from * month).abs() < 1.0
    expect (marks[i].width - width * month).abs() < 1.0
  }

  for when in ["December, year 1 · Firm sale", "November, year 1", "October, year 1 · Firm sale"] {
    tab.press_in(css(".plot"), "left")
    expect tab.texts(css(".when")) == [when]
  }
}

test "when two tabs remainder everything at once, the dealer pays once" {
  until_january = overprinted(8)
  tab = open_game(echo_seed, moves: until_january + List.filled(2, Move.remainder(0, 3382)))
  expect tab.texts(css("#cash")) == ["£6,338"] and tab.is_visible("3,382 remaindered")
}
