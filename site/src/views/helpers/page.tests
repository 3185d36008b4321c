// Opening a game in a tab, and the steps that many page tests take in it.
import json
import test_tabs { BrowserTab, css, open_blank_tab, wait }
import ../../rules/diary { Diary, Seed }
import ../../rules/helpers/games { echo_seed, overprinted }
import ../../rules/house { Move }

pub fn open_save(text: Str) -> BrowserTab {
  tab = open_blank_tab()
  tab.store(:local, "sale-or-return", text)
  tab.visit("/")
  tab
}

pub fn open_game(seed: Seed, moves: [Move] = []) -> BrowserTab {
  open_save(json.encode(Diary(seed, moves: moves)))
}

pub fn open_overprinted_echo(months_played: Int) -> BrowserTab {
  open_game(echo_seed, overprinted(months_played))
}

// It pauses before each click, so that no two make a double click.
pub fn end_months(tab: BrowserTab, count: Int) {
  for _ in 0..count {
    wait(500ms)
    tab.click(css(".turn .primary"))
  }
}

pub fn open_first_book(tab: BrowserTab) { tab.click(css("[role=tab]:first-child")) }

pub fn open_last_book(tab: BrowserTab) { tab.click(css("[role=tab]:last-child")) }

pub fn give_up_and_start(tab: BrowserTab, game_number: Str) {
  tab.click("New game")
  tab.type(css("dialog input"), game_number)
  tab.click("Give up this game and start")
}
