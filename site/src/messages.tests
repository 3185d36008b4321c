// The messages that float over the page, and the two buttons that they have to keep clear of.
import test_tabs { BrowserTab, css, wait }
import ./playing { echo_seed, open_game }

with test_tabs

const press_booked = "The printer takes one order a month for each book."

fn covers_a_button(tab: BrowserTab, target: Str) -> Bool {
  buttons = tab.bounding_boxes(css(".turn button"))
  tab.bounding_boxes(css(target)).any(box => buttons.any(button => box.overlaps(button)))
}

test "Undo and End each take one tap while a refusal shows" {
  set_time_limit(120s)
  tab = open_game(echo_seed)
  tab.resize(each(320, 390, 768), 800)
  tab.tap(css("#print-tiny"))
  for _ in 0..3 {
    wait(600ms)
    tab.tap(css("#print-huge"))
  }

  expect tab.is_visible(press_booked) and not covers_a_button(tab, ".toast")
  tab.tap("Undo")
  expect tab.texts(css("#cash")) == ["£10,223"] and tab.is_visible(press_booked)
  tab.tap("End May")
  expect tab.texts(css("#today")) == ["June, year 1"] and tab.is_visible(press_booked)
}
