// The year's accounts and the final valuation, added up from what the page shows.
import test_tabs { BrowserTab, css }
import ./rules/annual
import ./rules/helpers/players { Player }
import ./views/helpers/money { read_pence }
import ./views/helpers/page { open_game }

with test_tabs

// Returns the last line, which has to be the sum of the others.
fn checked_total(tab: BrowserTab, lines: Str) -> Int {
  amounts = tab.texts(css(lines)).map(read_pence)
  total = amounts.last() else panic("no lines")
  expect amounts[..amounts.size - 1].sum() == total
  total
}

test "every year's accounts and the valuation add up as they're shown, and end on the true cash" {
  set_time_limit(120s)
  (player, seed) = (Player.all[each(0..3)], each(3, 17))
  house = player.play_game(seed)
  tab = open_game(seed, moves: player.moves(seed))
  tab.click("Annual chart")
  var cash = 900_000
  for year in 1..=annual.years_reported(house) {
    tab.click("Year {year}")
    expect read_pence(tab.texts(css(".accounts dd"))[0]) == cash
    cash = checked_total(tab, ".accounts dd")
  }

  expect cash == house.cash
  if house.standing is :retired {
    tab.click("Close")
    tab.click("See how it ended")
    expect read_pence(tab.texts(css("#worth dd"))[0]) == cash
    _ = checked_total(tab, "#worth dd")
  }
}

// Each amount has to fit its place, and be clear of every label and every other amount.
fn expect_legible(tab: BrowserTab, list: Str) {
  expect tab.texts(css("{list} dd")).any(amount => read_pence(amount).abs() >= 10_000_000)
  expect not tab.overflows_horizontally(css("dialog, {list}, {list} *"))
  boxes = tab.bounding_boxes(css("{list} dt, {list} dd"))
  for at, box in boxes { expect not boxes[..at].any(other => other.overlaps(box)) }
}

test "six figures of pounds fit the accounts and the valuation, on a phone too" {
  set_time_limit(120s)
  tab = open_game(17, moves: Player.wary.moves(17))
  tab.resize(each(320, 390, 721, 1280), 800)
  tab.click("Annual chart")
  expect_legible(tab, ".accounts")
  tab.click("Close")
  tab.click("See how it ended")
  expect_legible(tab, "#worth")
}
