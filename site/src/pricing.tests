import test_tabs { BrowserTab, css }
import ./rules/helpers/games { dear_july, echo_seed, old_save }
import ./views/helpers/page { end_months, open_game, open_save }

with test_tabs

// Whether the desk, and then the help, says that a new price waits for the older copies.
fn tells_of_older_copies(tab: BrowserTab) -> (Bool, Bool) {
  words = "new price reaches readers only as the older copies go."
  on_desk = tab.has_text(css("#desk"), words)
  tab.click("How to play")
  in_help = tab.has_text(css("dialog"), words)
  expect tab.has_text(css("dialog"), "a new price reaches every reader at once") != in_help
  tab.click("Close")
  (on_desk, in_help)
}

// Plays from May to January, printing 2,500 and charging £15 in July only.
fn play_dear_july(tab: BrowserTab) {
  tab.click(css("#print-medium"))
  end_months(tab, 2)
  tab.click(css("#price-premium"))
  end_months(tab, 1)
  tab.click(css("#price-bargain"))
  tab.click("Undo")
  tab.reload()
  tab.click(css("#price-standard"))
  end_months(tab, 5)
}

fn readers_line(tab: BrowserTab) -> Text {
  tab.attribute(css("#order-book g.readers polyline"), "points") else panic("no chart")
}

test "a new game's readers go by the price on the copy, and its desk and help say so" {
  tab = open_game(echo_seed)
  expect tells_of_older_copies(tab) == (true, true)
  play_dear_july(tab)
  expect readers_line(tab).contains(" 6.5,-253 7.5,-187 8.5,-168 9.5,-137 10.5,-139 11.5,-148 ")
  expect tab.texts(css("#cash")) == ["£6,675"]
}

test "an old save keeps the old rule through Undo and a reload, and isn't told of the new one" {
  tab = open_save(old_save(echo_seed, [], shuffle: none))
  play_dear_july(tab)
  expect readers_line(tab).contains(" 6.5,-253 7.5,-299 8.5,-274 9.5,-227 10.5,-224 11.5,-244 ")
  expect tab.texts(css("#cash")) == ["£12,180"]
  tab.click("Close")
  expect tells_of_older_copies(tab) == (false, false)
}

test "the game after an old one has the new rule, even with the same number" {
  tab = open_save(old_save(echo_seed, dear_july()))
  expect tab.texts(css("#cash")) == ["£12,180"]
  tab.click("New game")
  tab.type(css("dialog input"), "1")
  tab.click("Give up this game and start")
  expect tells_of_older_copies(tab) == (true, true)
  play_dear_july(tab)
  expect tab.texts(css("#cash")) == ["£6,675"]
}
