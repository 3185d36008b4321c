import test_tabs { BrowserTab, css }
import ../rules/helpers/games { echo_seed }
import ./helpers/page { end_months, open_game, open_last_book, open_overprinted_echo }

with test_tabs

fn add_up(tab: BrowserTab, selector: Str) -> Int {
  tab.texts(css(selector)).sum(text => text.replace("← ", "").to_int() else panic("not a number"))
}

test "the shops' slips add up to the month's orders" {
  tab = open_game(echo_seed)
  expect tab.texts(css("#summary")) == ["Shops ordered 2,507 copies in April. You sent none."]
  expect tab.count(css(".slip")) == 20 and add_up(tab, ".slip text") == 2507
  expect tab.texts(css("#shop-stacks .slip text")) == ["360"]
  expect tab.attribute(css("#shop-stacks .filled"), "width") == "0"
  expect tab.count(css(".van")) == 0 and tab.count(css(".box")) == 0
}

test "a printing goes from the printer to the shops, and comes back in crates" {
  expect open_overprinted_echo(3).attribute(css("#printworks"), "aria-label")
    == "Printer: 5,000 by end Aug"

  delivered = open_overprinted_echo(4)
  expect delivered.attribute(css("#printworks"), "aria-label") == "Printer: idle"
  expect delivered.texts(css(".van text")) == ["4,007 sent"]
  expect delivered.texts(css("#warehouse .count")) == ["993"]
  expect delivered.attribute(css("#shop-stacks .filled"), "width") == "52"

  returning = open_overprinted_echo(7)
  expect returning.texts(css(".van text")) == ["2,395 unsold"]
  expect add_up(returning, ".crate text") == 2395
}

test "the street follows a new book from its signing to its first orders" {
  tab = open_game(echo_seed, moves: [:sign(:unknown)])
  open_last_book(tab)
  expect tab.has_text(css("#book-title"), "After Dark")
  expect tab.texts(css("#summary")) == ["It's signed. Now choose a first printing."]
  expect tab.texts(css("#order-book"))
    == ["The shops will start ordering when the first copies come from the printer."]
  tab.click("Stacks")
  expect tab.is_visible("You haven't sent it any yet.")
  tab.click("Close")

  tab.click(css("#print-small"))
  expect tab.texts(css("#summary")) == ["The first printing is on the press."]
  end_months(tab, 2)
  expect tab.texts(css("#summary")) == ["Shops ordered 510 copies in June. You sent every one."]
}

test "the street says when no shop ordered" {
  expect open_overprinted_echo(5).texts(css("#summary")) == ["No shop ordered it in September."]
}
