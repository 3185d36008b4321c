import test_tabs { css }
import ./playing { open_overprinted_echo }

with test_tabs

test "the list has each book's figures, and opens the one that's picked" {
  tab = open_overprinted_echo(4)
  tab.click("Read manuscripts")
  tab.click(css("#offer-unknown button"))
  tab.click(css("#print-small"))
  expect tab.texts(css("#stock-list td"))[..7]
    == ["The Salt Orchard", "4,007", "0", "993", "0 months", "0", "£36,151"]
  expect tab.texts(css("#stock-list td"))[8..] == ["0", "0", "0", "–", "1,000", "£0"]

  tab.click(css("#stock-list .link", text: "The Salt Orchard"))
  expect tab.has_text(css("#book-title"), "The Salt Orchard")
}
