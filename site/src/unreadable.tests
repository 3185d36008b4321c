import test_tabs { BrowserTab, css, open_tab }
import ./rules/helpers/games { echo_seed }
import ./views/helpers/page { open_game, open_save }

with test_tabs

const sentence = "Your saved game couldn't be read, so this is a new one."

test "the page says that a save can't be read, until a move is made or another game begun" {
  tab = open_save("nonsense")
  expect tab.is_visible(sentence)
  tab.reload()
  expect tab.is_visible(sentence)

  steps = each<List<Text>>(
    ["End May"],
    [css("#print-tiny"), "Undo"],
    ["New game", css("dialog .primary")],
  )
  for step in steps { tab.click(step) }
  expect not tab.is_visible(sentence)
  tab.reload()
  expect not tab.is_visible(sentence)
  expect tab.stored(:local, "sale-or-return.unread") == "nonsense"
}

test "any kind of damage gives a new game and that sentence, and the save is left alone" {
  damaged = each("", "nonsense", `{"seed": 0}`, `{"seed": 1, "price_rule": "haggled"}`)
  tab = open_save(damaged)
  expect tab.is_visible(sentence) and tab.texts(css("#today")) == ["May, year 1"]
  expect tab.stored(:local, "sale-or-return") == damaged
}

test "it doesn't say so on a first visit, or of a save that can be read" {
  tab = if each(true, false) { open_tab("/") } else { open_game(echo_seed) }
  expect not tab.is_visible(sentence)
  tab.reload()
  expect not tab.is_visible(sentence)
}

test "a refused move, an Undo of nothing and a look at the help leave it and the save alone" {
  tab = open_save("nonsense")
  tab.press_in(css("#print-huge"), "enter")
  tab.press("ctrl+z")
  tab.click("How to play")
  tab.click("Close")
  expect tab.is_visible(sentence) and tab.stored(:local, "sale-or-return") == "nonsense"
}

test "it goes with the first move, even if that can't be saved or is made in another tab" {
  (tab, other) = (open_save("nonsense"), open_tab("/"))
  if each(true, false) {
    tab.set_storage_full(true)
    tab.click("End May")
  } else {
    other.click("End May")
  }

  expect not tab.is_visible(sentence) and tab.is_visible("June, year 1")
}

fn is_in_window(tab: BrowserTab, height: Int) -> Bool {
  box = tab.bounding_box(css(".alert"))
  0.0 <= box.y
    and box.y + box.height <= F64(height)
    and not box.overlaps(tab.bounding_box(css(".turn")))
}

test "it's in sight on a desktop and a phone, wherever the page is scrolled to" {
  (width, height) = each((1280, 600), (360, 740))
  tab = open_save("nonsense")
  tab.resize(width, height)
  expect is_in_window(tab, height)
  tab.scroll_by(css("#book-title"), 0.0, 2000.0)
  expect tab.bounding_box(css("main")).y < 0.0 and is_in_window(tab, height)
}
