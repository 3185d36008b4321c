// What holds for the whole page. Each view's own tests are beside it, in views/.
import test_tabs { css, open_tab }
import ./rules/helpers/games { echo_seed, hit_seed, months }
import ./rules/helpers/players { Player }
import ./rules/house { Move }
import ./views/helpers/page { end_months, give_up_and_start, open_game }

with test_tabs

test "the keys do what the help says, but not while held or under a dialog" {
  tab = open_game(echo_seed, moves: [:print(0, :small)])
  tab.press("ctrl+z")
  expect tab.texts(css("#cash")) == ["£10,223"]
  tab.key_down("e")
  tab.key_repeat("e")
  tab.key_up("e")
  tab.press("?")
  expect tab.texts(css("dialog h2")) == ["How to play"]
  tab.press("e")
  expect tab.texts(css("#today")) == ["June, year 1"]
}

test "every tip is on something that the keyboard can reach" {
  moves: List<Move> = [:sign(:unknown), :print(1, :small), :promote(0, :reviews)]
  tab = open_game(echo_seed, moves: moves + months(8))
  for sheet in ["Annual chart", "Stacks", "Read manuscripts", "How to play"] {
    tab.click(sheet)
    expect tab.count(css("[data-tip]")) > 20
    expect tab.texts(css("[data-tip]:not(button):not([tabindex='0'])")) == []
    tab.click("Close")
  }
}

test "a full list fits a phone" {
  moves = Player.wary.moves(hit_seed)
  tab = open_game(hit_seed, moves: moves[..moves.size - 1])
  tab.resize(360, 740)
  expect not tab.overflows_horizontally(css("html"))
  for button in ["Annual chart", "Stacks", "How to play"] {
    tab.click(button)
    expect not tab.overflows_horizontally(css("dialog"))
    tab.click("Close")
  }
}

test "clicking at random breaks nothing" {
  set_time_limit(120s)
  open_game(each(echo_seed, hit_seed)).run_random_steps(60)
}

test "the first year in README.md runs as it's shown there" {
  tab = open_tab("/")
  give_up_and_start(tab, "1")
  expect tab.texts(css("#cash, #summary"))
    == ["£10,223", "Shops ordered 2,507 copies in April. You sent none."]
  tab.click(css("button", showing: "5,000 copies"))
  expect tab.texts(css("#print-large > span")) == ["£1.90", "£9,500", "end Aug"]
  expect tab.texts(css("#cash")) == ["£723"]

  end_months(tab, 4)
  expect tab.texts(css("#summary")) == ["Shops ordered 4,007 copies in August. You sent every one."]
  expect tab.has_text(css(".post"), "In August we took £26,724,")
  end_months(tab, 1)
  expect tab.texts(css("#summary")) == ["No shop ordered it in September."]
  end_months(tab, 2)
  expect tab.has_text(css(".post"), "2,395 copies of “The Salt Orchard” are on their way back.")
  expect tab.has_text(css(".post"), "You'll refund £15,815 this month.")

  end_months(tab, 1)
  expect tab.texts(css(".stamp")) == ["An echo"]
  expect tab.has_text(css("#story"), "Shops ordered 21,730 copies. The readers numbered 5,013,")
  expect tab.texts(css("#cash, #warehouse .count")) == ["£2,956", "3,382"]
}
