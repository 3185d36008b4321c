import test_tabs { css }
import ../rules/helpers/games { echo_seed, hit_seed, overprinted }
import ./helpers/money { read_pence }
import ./helpers/page {
  end_months, open_first_book, open_game, open_last_book, open_overprinted_echo,
}

with test_tabs

test "the list has each book's figures, and opens the one that's picked" {
  tab = open_overprinted_echo(4)
  tab.click("Read manuscripts")
  tab.click(css("#offer-unknown button"))
  tab.click(css("#print-small"))
  expect tab.texts(css("#stock-list td"))[..7]
    == ["The Salt Orchard", "4,007", "0", "993", "0 months", "0", "£36,151"]
  expect tab.texts(css("#stock-list td"))[8..] == ["0", "0", "0", "–", "1,000", "£0"]

  tab.click(css("#stock-list .link", text: "The Salt Orchard"))
  expect tab.has_text(css("#book-title"), "The Salt Orchard")
}

test "a year-old book joins the backlist, and half of what it takes from then on can be borrowed" {
  tab = open_game(hit_seed, moves: overprinted(9))
  tab.click("Read manuscripts")
  tab.click(css("#offer-unknown button"))
  expect tab.count(css("#stock-list .badge")) == 0
  tab.click("End February")
  expect tab.texts(css("#stock-list .badge")) == ["Backlist"]
  expect tab.has_text(css(".post"), "“The Salt Orchard” is a year old")
  expect tab.texts(css("#overdraft")) == ["£5,000"]

  open_first_book(tab)
  tab.click(css("#print-tiny"))
  before = read_pence(tab.texts(css("#stock-list td"))[6])
  end_months(tab, 1)
  taken = read_pence(tab.texts(css("#stock-list td"))[6]) - before
  expect 400 * 600 <= taken <= 400 * 800
  raised = read_pence(tab.texts(css("#overdraft"))[0]) - 500_000
  expect (raised / 100 - taken / 200).abs() <= 1
}

test "returns leave enough in the warehouse for years" {
  // From October to December, the shops ordered just six copies.
  tab = open_overprinted_echo(8)
  tab.click("Read manuscripts")
  tab.click(css("#offer-unknown button"))
  expect tab.texts(css("#stock-list td"))[1..7] == ["6", "1", "3,382", "years", "0", "£20,377"]
}

test "the whole list marks the books whose firm sale is running or waiting" {
  tab = open_game(echo_seed, moves: [:sell_firm(0), :print(0, :medium), :sign(:unknown)])
  expect tab.texts(css("#stock-list td:has(.firm) .link")) == ["The Salt Orchard"]
  open_last_book(tab)
  tab.click("Sell firm")
  end_months(tab, 5)
  expect tab.texts(css("#stock-list td:has(.firm) .link")) == ["The Salt Orchard", "After Dark"]
  end_months(tab, 1)
  tab.resize(360, 740)
  expect tab.texts(css("#stock-list td:has(.firm) .link")) == ["After Dark"]
  expect tab.is_visible(css("#stock-list .firm"))
}
