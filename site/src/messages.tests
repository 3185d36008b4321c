// The messages that float over the page, and the two buttons that they have to keep clear of.
import test_tabs { BrowserTab, css, wait }
import ./rules/helpers/games { echo_seed }
import ./views/helpers/page { open_game }

with test_tabs

const press_booked = "The printer takes one order a month for each book."

fn covers_a_button(tab: BrowserTab, target: Str) -> Bool {
  buttons = tab.bounding_boxes(css(".turn button"))
  tab.bounding_boxes(css(target)).any(box => buttons.any(button => box.overlaps(button)))
}

test "Undo and End each take one tap while a refusal shows" {
  set_time_limit(120s)
  tab = open_game(echo_seed)
  tab.resize(each(320, 390, 768), 800)
  tab.tap(css("#print-tiny"))
  for _ in 0..3 {
    wait(600ms)
    tab.tap(css("#print-huge"))
  }

  expect tab.is_visible(press_booked) and not covers_a_button(tab, ".toast")
  tab.tap("Undo")
  expect tab.texts(css("#cash")) == ["£10,223"] and tab.is_visible(press_booked)
  tab.tap("End May")
  expect tab.texts(css("#today")) == ["June, year 1"] and tab.is_visible(press_booked)
}

// Each side of the width at which the buttons move, and windows that are short as well as narrow.
const windows: List<(Int, Int)> = [
  (320, 568), (568, 320), (390, 800), (768, 1024), (1000, 700), (1001, 700), (1920, 400),
]

// Whatever floats over the page is a popover, so this also covers any message that's added later.
fn expect_all_in_sight(tab: BrowserTab, width: Int, height: Int) {
  expect not covers_a_button(tab, ":popover-open, .toast")
  messages = tab.bounding_boxes(css(".toast, #notices"))
  for at, box in messages {
    expect 0.0 <= box.x and box.x + box.width <= F64(width)
    expect 0.0 <= box.y and box.y + box.height <= F64(height)
    expect not messages[..at].any(other => other.overlaps(box))
  }
}

fn refuse_three_moves(tab: BrowserTab, width: Int, height: Int) {
  for (button, reason) in [
    ("#print-huge", "That's more than the bank will lend you."),
    ("#remainder-all", "The dealer needs at least one copy."),
    ("#promote-tour", "One campaign has to end before the next begins."),
  ] {
    tab.press_in(css(button), "enter")
    expect tab.texts(css(".toast")).last() == "{reason} ×"
    expect_all_in_sight(tab, width, height)
  }
}

test "in any window, every message can be read and leaves End and Undo clear, however many came" {
  set_time_limit(120s)
  (width, height) = windows[each(0..windows.size)]
  tab = open_game(echo_seed, moves: [:promote(0, :reviews)])
  tab.resize(width, height)
  for _ in 0..2 { refuse_three_moves(tab, width, height) }
  wait(6s)
  expect tab.count(css(".toast")) == 0

  tab.set_storage_full(true)
  tab.press_in("Sell firm", "enter")
  expect tab.is_visible("Your changes couldn't be saved on this device.")
  expect_all_in_sight(tab, width, height)
  refuse_three_moves(tab, width, height)
}

test "a refusal's × takes it away, and then the keys still work" {
  too_dear = "That's more than the bank will lend you."
  tab = open_game(echo_seed)
  tab.tap(css("#print-huge"))
  expect tab.is_visible(too_dear)
  tab.tap(css(".toast-dismiss"))
  wait(1s)
  expect not tab.is_visible(too_dear) and tab.texts(css("#cash")) == ["£10,223"]

  tab.press("a")
  expect tab.is_visible("The annual chart")
  expect tab.is_visible("The first chart comes out when December ends. Until then, nobody knows.")
}
