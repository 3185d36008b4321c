// Helpers for the page tests.
import json
import test_tabs { BrowserTab, css, open_blank_tab, wait }
import ./rules/diary { Diary, Seed }
import ./rules/helpers/games { echo_seed, overprinted }
import ./rules/house { Move }

pub fn open_save(text: Str) -> BrowserTab {
  tab = open_blank_tab()
  tab.store(:local, "sale-or-return", text)
  tab.visit("/")
  tab
}

pub fn open_game(seed: Seed, moves: [Move] = []) -> BrowserTab {
  open_save(json.encode(Diary(seed, moves: moves)))
}

// It pauses before each click, so that no two make a double click.
pub fn end_months(tab: BrowserTab, count: Int) {
  for _ in 0..count {
    wait(500ms)
    tab.click(css(".turn .primary"))
  }
}

pub fn open_overprinted_echo(months_played: Int) -> BrowserTab {
  open_game(echo_seed, overprinted(months_played))
}

// Reads a sum as it's shown, whether or not that's with its pence.
pub fn read_pence(text: Text) -> Int {
  if text.contains(".") { read_pounds(text.replace(".", "")) } else { 100 * read_pounds(text) }
}

pub fn read_pounds(text: Text) -> Int {
  text.replace("−", "-").replace("£", "").replace(",", "").to_int() else panic("not a sum")
}
