// Where a book's copies are, and what shops could still ask back, both for it and in all.
import test_tabs { BrowserTab, css }
import ../rules/helpers/games { echo_seed, months, old_save, overprinted }
import ../rules/house { Move }
import ./helpers/page { end_months, open_game, open_last_book, open_overprinted_echo, open_save }

with test_tabs

test "the copies add up to those printed, and sales are only known to the last year's end" {
  expect open_overprinted_echo(7).texts(css(".places li")) == [
    "6,400 copies printed:",
    "993 in the warehouse",
    "2,395 in transit",
    "3,012 in shops or sold",
    "0 known to be sold",
    "0 remaindered",
    "0 pulped",
  ]
  expect open_overprinted_echo(9).texts(css(".places li")) == [
    "6,400 copies printed:",
    "3,383 in the warehouse",
    "3 in transit",
    "645 in shops or sold",
    "2,369 known to be sold",
    "0 remaindered",
    "0 pulped",
  ]
}

const nothing = "Nothing can be asked back."

fn up_to(sum: Str) -> Text { "Shops could still ask back up to {sum}." }

fn line(tab: BrowserTab) -> Text { tab.texts(css("#asking-back")).join("") }

fn total(tab: BrowserTab) -> Text { tab.texts(css("#stock-list #asking-back-in-all")).join("") }

test "a saved game shows the figure, and January's moves leave it as it is" {
  tab = open_save(old_save(echo_seed, overprinted(8), shuffle: none))
  expect line(tab) == up_to("£4,397.64")
  for step in [css("#remainder-half"), css("button", text: "Pulp all"), css("#price-premium")] {
    tab.click(step)
  }

  tab.click("Sell firm")
  expect tab.is_visible("1,691 remaindered") and tab.is_visible("1,691 pulped")
  expect line(tab) == up_to("£4,397.64")
}

test "this year's sales come off it in January, and not before, even after a visit" {
  // By December the shops have paid £36,150.72, and none of it has been refunded.
  tab = open_overprinted_echo(7)
  tab.click("Stacks")
  tab.click("Go in and count the shelves")
  tab.click("Close")
  expect line(tab) == up_to("£36,150.72")
  end_months(tab, 1)
  tab.click("Close")
  expect line(tab) == up_to("£4,397.64")
}

test "each book has its own figure, and the whole list has their total, on a phone too" {
  opening = [Move.sign(:unknown), Move.print(1, :small), Move.print(0, :medium)]
  tab = open_game(echo_seed, moves: opening + months(8))
  tab.resize(each(360, 1400), 740)
  expect line(tab) == up_to("£3,921.24")
  open_last_book(tab)
  expect line(tab) == up_to("£522.72")
  expect total(tab) == "In all, shops could still ask back up to £4,443.96."
  expect tab.is_visible(css("#asking-back")) and tab.is_visible(css("#asking-back-in-all"))
  expect not tab.overflows_horizontally(css("html"))
}

test "a book has no line until it's out, and keeps the room for one" {
  tab = open_game(echo_seed, months(8) + [Move.sign(:unknown), :print(1, :small), :end_month])
  tab.resize(1400, 1000)
  expect line(tab) == nothing and total(tab) == "Nothing can be asked back on any book."
  height = tab.bounding_box(css("#order-book")).height
  open_last_book(tab)
  expect tab.count(css("#asking-back")) == 0
  expect (tab.bounding_box(css("#order-book")).height - height).abs() < 1.0

  end_months(tab, 1)
  expect line(tab) == up_to("£3,437.04")
  expect total(tab) == "In all, shops could still ask back up to £3,437.04."
}

test "the total is over all three books, however small a book's figure" {
  may: List<Move> = [:sign(:unknown), :print(1, :small), :print(0, :medium)]
  september: List<Move> = [:sign(:unknown), :print(2, :tiny)]
  tab = open_game(echo_seed, moves: may + months(4) + september + months(4))
  for (title, sum) in [
    ("The Salt Orchard", "£3,921.24"),
    ("After Dark", "£522.72"),
    ("No, Badger", "£7.20"),
  ] {
    tab.click(css("#stock-list .link", text: title))
    expect line(tab) == up_to(sum)
  }

  expect total(tab) == "In all, shops could still ask back up to £4,451.16."
}
