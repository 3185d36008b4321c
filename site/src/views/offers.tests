import test_tabs { css, role }
import ../rules/helpers/games { echo_seed }
import ./helpers/page { open_first_book, open_game }

with test_tabs

test "a manuscript is signed, printed, and ordered as the offer said" {
  tab = open_game(echo_seed)
  tab.click("Read manuscripts")
  expect tab.texts(css("#spendable")) == ["£15,223"]
  expect tab.is_disabled("£22,400 is out of reach")
  expect tab.has_text(
    css("#offer-unknown"),
    "about 250 in the first month, and will order twice that",
  )

  tab.click("Sign for £1,500")
  expect tab.texts(css("#cash")) == ["£8,723"] and tab.count(role(:tab)) == 2
  expect tab.has_text(css(".street h2"), "After Dark") and tab.count(css(".flag")) == 2

  tab.click(css("#print-tiny"))
  expect tab.count(css(".flag")) == 1
  tab.click("End May")
  expect tab.texts(css("#summary")) == ["Shops ordered 510 copies in May. You sent 400."]
  expect tab.texts(css("#stock-list td"))[7..9] == ["After Dark", "510"]

  // Albion was sent 19 of its 25, on a slip that's 52 wide.
  expect tab.attribute(css("#shop-albion .filled"), "width") == "39"
  open_first_book(tab)
  expect tab.texts(css("#summary")) == ["Shops ordered 3,879 copies in May. You sent none."]
}

test "undoing a signing takes the open book away, and brings the offers back" {
  tab = open_game(echo_seed)
  tab.click("Read manuscripts")
  tab.click("Sign for £6,300")
  tab.click("Undo")
  expect tab.has_text(css(".street h2"), "The Salt Orchard")
  expect tab.texts(css("#cash")) == ["£10,223"] and tab.is_visible("Read manuscripts")
}
