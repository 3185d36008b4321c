// What holds for the whole page. Each view's own tests are beside it, in views/.
import test_tabs { css }
import ./rules/helpers/games { echo_seed, hit_seed, months }
import ./rules/helpers/players { Player }
import ./rules/house { Move }
import ./views/helpers/page { open_game }

with test_tabs

test "the keys do what the help says, but not while held or under a dialog" {
  tab = open_game(echo_seed, moves: [:print(0, :small)])
  tab.press("ctrl+z")
  expect tab.texts(css("#cash")) == ["£10,223"]
  tab.key_down("e")
  tab.key_repeat("e")
  tab.key_up("e")
  tab.press("?")
  expect tab.texts(css("dialog h2")) == ["How to play"]
  tab.press("e")
  expect tab.texts(css("#today")) == ["June, year 1"]
}

test "every tip is on something that the keyboard can reach" {
  moves: List<Move> = [:sign(:unknown), :print(1, :small), :promote(0, :reviews)]
  tab = open_game(echo_seed, moves: moves + months(8))
  for sheet in ["Annual chart", "Stacks", "Read manuscripts", "How to play"] {
    tab.click(sheet)
    expect tab.count(css("[data-tip]")) > 20
    expect tab.texts(css("[data-tip]:not(button):not([tabindex='0'])")) == []
    tab.click("Close")
  }
}

test "a full list fits a phone" {
  moves = Player.wary.moves(hit_seed)
  tab = open_game(hit_seed, moves: moves[..moves.size - 1])
  tab.resize(360, 740)
  expect not tab.overflows_horizontally(css("html"))
  for button in ["Annual chart", "Stacks", "How to play"] {
    tab.click(button)
    expect not tab.overflows_horizontally(css("dialog"))
    tab.click("Close")
  }
}

test "clicking at random breaks nothing" {
  set_time_limit(120s)
  open_game(each(echo_seed, hit_seed)).run_random_steps(60)
}
