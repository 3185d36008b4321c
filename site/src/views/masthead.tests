import test_tabs { BrowserTab, css, wait }
import ../rules/helpers/games { echo_seed }
import ./helpers/page { open_game, open_overprinted_echo }

with test_tabs

fn today(tab: BrowserTab) -> Text { tab.texts(css("#today")).join("") }

test "a double click on End plays one month, and each press of E plays another" {
  tab = open_game(echo_seed)
  tab.double_click("End May")
  expect today(tab) == "June, year 1"
  wait(1s)
  tab.click("End June")
  expect today(tab) == "July, year 1"
  tab.press("e")
  tab.press("e")
  expect today(tab) == "September, year 1"
}

test "a second click or tap plays a month once half a second has passed" {
  (gap, month) = each((0ms, "June"), (499ms, "June"), (500ms, "July"))
  is_finger = each(false, true)
  tab = open_game(echo_seed)
  for button in ["End May", "End June"] {
    if is_finger { tab.tap(button) } else { tab.click(button) }
    wait(gap)
  }

  expect today(tab) == "{month}, year 1"
}

test "a click that was dropped doesn't hold up the next" {
  tab = open_game(echo_seed)
  for _ in 0..3 {
    tab.click(css(".turn .primary"))
    wait(300ms)
  }

  expect today(tab) == "July, year 1"
}

test "Enter on the button plays a month each time, even straight after a click" {
  tab = open_game(echo_seed)
  tab.click("End May")
  tab.press_in("End June", "enter")
  tab.press_in("End July", "enter")
  expect today(tab) == "August, year 1"
}

test "a double click on End December leaves the annual chart open" {
  tab = open_overprinted_echo(7)
  tab.double_click("End December")
  expect today(tab) == "January, year 2" and tab.is_visible("The annual chart")
}
