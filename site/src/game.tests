// Saving the game, and sharing it between tabs. A save that can't be read is in unreadable.tests.
import test_tabs { css, open_blank_tab, open_tab }
import ./rules/helpers/games { echo_seed, overprinted }
import ./rules/house { House }
import ./views/helpers/page { end_months, give_up_and_start, open_game }

with test_tabs

test "ending a month moves the date on, and a reload keeps it" {
  tab = open_tab("/")
  expect tab.texts(css("#today")) == ["May, year 1"]
  tab.click("End May")
  cash = tab.texts(css("#cash"))
  tab.reload()
  expect tab.texts(css("#today")) == ["June, year 1"] and tab.texts(css("#cash")) == cash
}

test "a reload before the first move keeps the game that was dealt" {
  tab = open_tab("/")
  tab.click("New game")
  number = tab.texts(css("dialog small"))
  tab.reload()
  tab.click("New game")
  expect tab.texts(css("dialog small")) == number
}

test "whatever has been done so far, a reload and a second tab show the same game" {
  set_time_limit(120s)
  steps = [
    css("#print-small"),
    css("button", text: "Undo"),
    css(".turn .primary"),
    css("[aria-label='New game']"),
    css("dialog .primary"),
  ]

  tab = open_tab("/")
  for step in steps[..each(0..=5)] { tab.click(step) }
  shown = tab.texts(css("#today, #cash, main"))
  expect open_tab("/").texts(css("#today, #cash, main")) == shown
  tab.reload()
  expect tab.texts(css("#today, #cash, main")) == shown
}

test "two tabs take turns in the same game" {
  first = open_game(echo_seed)
  second = open_tab("/")
  first.click("End May")
  second.click("End June")
  expect first.texts(css("#today")) == ["July, year 1"]
}

test "a game that was saved with the original shuffle keeps its books and its money" {
  tab = open_blank_tab()
  first = `{"sign":"unknown"},{"print":[1,"small"]},"end_month","end_month","end_month","end_month"`
  second = `{"sign":"known"},{"print":[2,"small"]},"end_month","end_month"`
  tab.store(:local, "sale-or-return", `{"seed":1,"moves":[` + "{first},{second}]}")
  tab.visit("/")
  tab.click("End November")
  tab.reload()
  expect tab.texts(css("#stock-list .link")) == ["The Salt Orchard", "Night Moths", "One Pot"]
  expect tab.texts(css("#cash")) == ["£4,403"]

  // A new game is shuffled fairly, even if it has the same number.
  give_up_and_start(tab, "1")
  tab.click("Read manuscripts")
  expect tab.texts(css("article h3")) == House(1).offers.map(offer => offer.work.title)
  expect not tab.has_text(css("dialog"), "Night Moths")
}

test "the game goes on when the browser can't save it" {
  tab = open_game(echo_seed)
  tab.set_storage_full(true)
  end_months(tab, 2)
  expect tab.texts(css("#today")) == ["July, year 1"]
}

test "when two tabs make the same move at once, it's paid for once" {
  (move, cash) = each((Move.print(0, :small), "£7,223"), (Move.sign(:unknown), "£8,723"))
  tab = open_game(echo_seed, moves: [move, move])
  expect tab.texts(css("#cash")) == [cash]
}

test "when two tabs remainder everything at once, the dealer pays once" {
  until_january = overprinted(8)
  tab = open_game(echo_seed, moves: until_january + List.filled(2, Move.remainder(0, 3382)))
  expect tab.texts(css("#cash")) == ["£6,338"] and tab.is_visible("3,382 remaindered")
}

test "a save that was edited to make impossible moves gains nothing by them" {
  moves: List<Move> = [:pulp(0, 5), :print(7, :tiny), :reprice(-1, :premium), :sign(:famous)]
  tab = open_game(echo_seed, moves)
  expect tab.texts(css("#cash")) == ["£10,223"] and tab.is_visible("0 pulped")
}
