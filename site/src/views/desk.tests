import test_tabs { css }
import ../rules/helpers/games { echo_seed, hit_seed, months, printed_twice }
import ../rules/house { Move }
import ./helpers/page {
  end_months, open_first_book, open_game, open_last_book, open_overprinted_echo,
}

with test_tabs

test "a printing costs what its button says, and arrives when it says" {
  tab = open_game(echo_seed)
  expect tab.texts(css("#print-medium > *")) == ["2,500 copies", "£2.35", "£5,875", "end Jul"]
  expect tab.texts(css("#cash")) == ["£10,223"]
  tab.click(css("#print-medium"))
  expect tab.texts(css("#cash")) == ["£4,348"]
  end_months(tab, 2)
  expect tab.is_visible("2,500 due") and tab.is_visible("1,400 copies printed:")
  end_months(tab, 1)
  expect not tab.is_visible("2,500 due") and tab.is_visible("3,900 copies printed:")
}

test "a double click orders one printing" {
  tab = open_game(echo_seed)
  tab.double_click(css("#print-small"))
  expect tab.texts(css("#cash")) == ["£7,223"]
}

test "a printing that's too dear says so, and costs nothing" {
  tab = open_game(echo_seed)
  tab.press_in(css("#print-huge"), "enter")
  expect tab.is_visible("That's more than the bank will lend you.")
  expect tab.texts(css("#cash")) == ["£10,223"] and tab.is_disabled("Undo")
}

test "undo takes back this month's decisions in turn, and no earlier ones" {
  tab = open_game(echo_seed)
  tab.click(css("#print-small"))
  tab.click(css("#promote-tour"))
  expect tab.texts(css("#cash")) == ["£5,723"]
  tab.click("Undo")
  expect tab.texts(css("#cash")) == ["£7,223"]
  tab.click("End May")
  expect tab.is_disabled("Undo")
}

test "a campaign ends when it says that it will" {
  tab = open_game(echo_seed)
  tab.click(css("#promote-reviews"))
  for _ in 0..3 {
    expect tab.texts(css("#campaign")) == ["It runs to the end of July."]
    end_months(tab, 1)
  }

  expect tab.attribute(css("#promote-reviews"), "aria-pressed") == "false"
  expect tab.count(css(".promoted")) == 3
}

test "pulping moves copies out of the warehouse, and cuts the storage bill" {
  tab = open_overprinted_echo(5)
  expect tab.texts(css("#storage")) == ["Storing 993 copies costs £49.65 a month."]
  tab.click("Pulp half")
  expect tab.texts(css("#storage")) == ["Storing 497 copies costs £24.85 a month."]
  tab.click("Pulp all")
  expect tab.is_visible("993 pulped") and tab.is_disabled("Pulp all")
}

test "the desk's decisions are for the open book, and leave the other alone" {
  opening = [Move.sign(:unknown), Move.print(1, :small)]
  tab = open_game(echo_seed, moves: opening + months(2))
  open_last_book(tab)
  for choice in ["#print-tiny", "#promote-reviews", "#price-premium"] { tab.click(css(choice)) }

  tab.click("Pulp half")
  expect tab.is_visible("245 pulped")
  tab.click("Pulp all")
  expect tab.is_visible("490 pulped")
  expect tab.texts(css("#desk [aria-pressed=true] b")) == ["400 copies", "Reviews", "£15"]

  open_first_book(tab)
  expect tab.texts(css("#desk [aria-pressed=true] b")) == ["£12"] and tab.is_visible("0 pulped")
}

test "a campaign for a book that isn't out waits for it, and then runs its three months" {
  tab = open_game(echo_seed, moves: [:sign(:unknown), :print(1, :small)])
  open_last_book(tab)
  tab.click(css("#promote-reviews"))
  expect tab.texts(css("#campaign")) == ["It starts when the book goes on sale."]
  for month in ["July", "September"] {
    end_months(tab, 2)
    expect tab.texts(css("#today, #campaign"))
      == ["{month}, year 1", "It runs to the end of September."]
  }

  end_months(tab, 1)
  expect tab.texts(css("#campaign")) == ["Brings that many more readers for 3 months."]
}

test "the dealer stops buying in the last July" {
  moves = printed_twice(53)
  tab = open_game(hit_seed, moves)
  expect tab.texts(css("#today")) == ["June, year 5"]
  expect tab.has_text(css("#dealer"), "A dealer pays £1 a copy")
  end_months(tab, 1)
  expect tab.texts(css("#dealer")) == ["The dealer has stopped buying."]
}
