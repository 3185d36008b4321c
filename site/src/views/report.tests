import test_tabs { css }
import ../rules/helpers/games { echo_seed, hit_seed, months }
import ../rules/helpers/players { Player }
import ../rules/house { Move }
import ./helpers/money { checked_total, expect_legible, read_pence }
import ./helpers/page { end_months, open_game, open_overprinted_echo }

with test_tabs

test "there's no chart before the first year ends" {
  tab = open_overprinted_echo(7)
  tab.click("Annual chart")
  expect tab.has_text(css("dialog"), "The first chart comes out when December ends.")
}

test "December ends with the chart, which uncovers an echo and balances the books" {
  tab = open_overprinted_echo(7)
  tab.click("End December")
  expect tab.texts(css(".stamp")) == ["An echo"]
  expect tab.texts(css("#story")) == [
    "Shops ordered 21,730 copies. The readers numbered 5,013, and 2,644 of them found none to buy.",
  ]
  expect tab.texts(css("#ranking td"))
    == ["The Salt Orchard", "5,013", "2,369", "21,730", "5,413", "2,395", "642"]
  expect tab.count(css("dialog .fog")) == 0

  // Printing is £3,000 + £1,560 + £9,500, and carriage is 30p on 5,413 + 2,395 copies.
  expect tab.texts(css(".accounts dd")) == [
    "£9,000.00", "£36,192.00", "−£15,815.16", "£0.00", "£0.00", "−£14,060.00", "£0.00",
    "−£2,342.40", "−£392.20", "−£9,600.00", "−£26.41", "£2,955.83",
  ]
  expect tab.texts(css("#cash")) == ["£2,956"]
}

test "the same opening can turn out to be a hit" {
  tab = open_game(hit_seed, moves: [:print(0, :large)])
  end_months(tab, 8)
  expect tab.texts(css(".stamp")) == ["A real hit"]
}

test "a book that few readers could buy is out of print, though a few returns were sent out again" {
  tab = open_game(22, moves: [Move.print(0, :small)] + months(20))
  tab.click("Annual chart")
  expect tab.has_text(css("#story"), "The readers numbered 790, and 715 of them found none to buy.")
  expect tab.texts(css(".stamp")) == ["Out of print"]
  tab.click("Year 1")
  expect tab.texts(css(".stamp")) == ["An echo"]
}

test "a book that has faded isn't given the stamp of a hit that's catching on" {
  tab = open_game(echo_seed, moves: [Move.sell_firm(0), Move.print(0, :medium)] + months(7))
  tab.click("End December")
  expect tab.texts(css(".stamp")) == ["Settling down"]
}

test "any book and any past year can be looked up" {
  opening = [Move.print(0, :small), Move.sign(:unknown), Move.print(1, :small)]
  tab = open_game(echo_seed, moves: opening + months(20))
  tab.click("Annual chart")
  expect tab.texts(css("dialog .when")) == ["December, year 2"]
  tab.click("Year 1")
  expect tab.texts(css("#ranking .link")) == ["The Salt Orchard", "After Dark"]
  tab.click(css("#ranking .link", text: "After Dark"))
  expect tab.texts(css("dialog h3")) == ["After Dark"]
  expect (tab.attribute(css("dialog g.ordered polyline"), "points") else "").starts_with("5,-510 ")
}

test "each year has its own ranking and accounts, with each cost on its own line" {
  opening = [Move.sign(:unknown), Move.print(1, :small), Move.promote(1, :reviews)]
  tab = open_game(echo_seed, moves: opening + months(20))
  tab.click("Annual chart")
  second = tab.texts(css(".accounts dd"))
  ranked = tab.texts(css("#ranking td"))
  tab.click("Year 1")
  first = tab.texts(css(".accounts dd"))

  // The printing is the novel's £3,000 and £1,560, and £3,000 for the new book.
  expect tab.texts(css(".accounts dt"))[4..7] == ["Advances", "Printing", "Publicity"]
  expect first[4..7] == ["−£1,500.00", "−£7,560.00", "−£400.00"]
  expect second[4..7] == ["£0.00", "£0.00", "£0.00"]
  expect first[0] == "£9,000.00" and first.last() == second[0]
  expect tab.texts(css("#ranking td")) != ranked
}

test "every year's accounts add up as they're shown, and end on the true cash" {
  set_time_limit(120s)
  (player, seed) = (Player.all[each(0..3)], each(3, 17))
  house = player.play_game(seed)
  tab = open_game(seed, moves: player.moves(seed))
  tab.click("Annual chart")
  var cash = 900_000
  for year in 1..=annual.years_reported(house) {
    tab.click("Year {year}")
    expect read_pence(tab.texts(css(".accounts dd"))[0]) == cash
    cash = checked_total(tab, ".accounts dd")
  }

  expect cash == house.cash
}

test "six figures of pounds fit the accounts, on a phone too" {
  set_time_limit(120s)
  tab = open_game(17, moves: Player.wary.moves(17))
  tab.resize(each(320, 390, 721, 1280), 800)
  tab.click("Annual chart")
  expect_legible(tab, ".accounts")
}
