import test_tabs { css }
import ../rules/helpers/games { echo_seed, months }
import ../rules/house { Move }
import ./helpers/page { open_game, open_last_book, open_overprinted_echo }

with test_tabs

test "a visit shows one shop's sales, and there's one visit a month" {
  tab = open_game(echo_seed)
  tab.click("Chapters")
  expect tab.count(css("#shelves")) == 0
  tab.click("Go in and count the shelves")
  expect tab.texts(css("#shelves td")) == ["The Salt Orchard", "71", "19", "“We had enough.”"]
  tab.press("escape")
  expect tab.is_disabled("Undo")

  tab.reload()
  tab.click("Endpaper")
  expect tab.is_visible("You've used this month's visit on Chapters.")
  expect tab.count(css("#shelves")) == 0
  tab.click("Close")

  tab.click("End May")
  tab.click("Endpaper")
  tab.click("Go in and count the shelves")
  expect tab.texts(css("#shelves td")) == ["The Salt Orchard", "0", "0", "“We had none to sell.”"]
}

test "a shop's account refunds its returns at the price on their invoice" {
  tab = open_overprinted_echo(7)
  expect tab.attribute("Stacks", "data-tip") == "Stacks is sending back 493 copies."
  tab.click(css("#price-premium"))
  tab.click("End December")
  tab.reload()
  tab.click("Stacks")
  cells = tab.texts(css("#invoices td"))
  expect [cells[0], cells[2], cells[4], cells[5]] == ["August, year 1", "£6.00", "493", "£2,958.00"]
  expect cells[6..12] == ["March, year 1", "79", "£6.00", "£474.00", "0", "£0.00"]
}

test "a shop's account is for the open book, and a visit shows each book that was on sale" {
  opening = [Move.sign(:unknown), Move.print(1, :tiny), Move.reprice(1, :premium)]
  tab = open_game(echo_seed, moves: opening + months(2))
  open_last_book(tab)
  tab.click("Albion")
  tab.click("Go in and count the shelves")

  // Albion gets 42% off £15.
  expect tab.texts(css("#invoices td")) == ["May, year 1", "19", "£8.70", "£165.30", "0", "£0.00"]
  [title, sold, left, _, other, ..] = tab.texts(css("#shelves td")) else panic("a book is missing")
  expect (title, other) == ("After Dark", "The Salt Orchard")
  expect [sold, left].sum(count => count.to_int() else panic("not a number")) == 19
}

test "a shop's account marks its firm invoices, which have no returns or refunds" {
  tab = open_game(echo_seed, moves: [Move.sell_firm(0), Move.print(0, :medium)] + months(3))
  tab.click("Stacks")
  expect tab.has_text(css("dialog"), "gets 50% off the cover price, or 55% on firm sale.")
  expect tab.texts(css("#invoices td"))[..12] == [
    "July, year 1 Firm", "174", "£5.40", "£939.60", "–", "–",
    "March, year 1", "79", "£6.00", "£474.00", "0", "£0.00",
  ]
  expect tab.count(css("#invoices .badge")) == 1
}
