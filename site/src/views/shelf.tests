import test_tabs { css }
import ../rules/helpers/games { echo_seed, hit_seed, printed_twice }
import ./helpers/page { end_months, open_game }

with test_tabs

test "more manuscripts come when the tray says" {
  tab = open_game(echo_seed, moves: [:sign(:unknown)])
  end_months(tab, 3)
  expect tab.is_visible("More manuscripts in September")
  end_months(tab, 1)
  tab.click("Read manuscripts")
  expect tab.count(css("dialog article")) == 3
}

test "after the last August, the shelf neither offers manuscripts nor promises more" {
  moves = printed_twice(55)
  tab = open_game(hit_seed, moves)
  expect tab.texts(css("#today, .shelf .tray")) == ["August, year 5", "Read manuscripts"]
  end_months(tab, 1)
  expect tab.texts(css("#today, .shelf .tray")) == ["September, year 5"]
}
