import test_tabs { css, open_blank_tab, open_tab }
import ./playing { echo_seed, end_months, open_game }

with test_tabs

test "ending a month moves the date on, and a reload keeps it" {
  tab = open_tab("/")
  expect tab.texts(css("#today")) == ["May, year 1"]
  tab.click("End May")
  cash = tab.texts(css("#cash"))
  tab.reload()
  expect tab.texts(css("#today")) == ["June, year 1"] and tab.texts(css("#cash")) == cash
}

test "two tabs take turns in the same game" {
  first = open_game(echo_seed)
  second = open_tab("/")
  first.click("End May")
  second.click("End June")
  expect first.texts(css("#today")) == ["July, year 1"]
}

test "a save that can't be read gives a new game" {
  tab = open_blank_tab()
  tab.store(:local, "sale-or-return", each("nonsense", `{"seed": 0}`))
  tab.visit("/")
  expect tab.texts(css("#today")) == ["May, year 1"]
}

test "the game goes on when the browser can't save it" {
  tab = open_game(echo_seed)
  tab.set_storage_full(true)
  end_months(tab, 2)
  expect tab.texts(css("#today")) == ["July, year 1"]
}
