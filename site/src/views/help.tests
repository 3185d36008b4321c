import test_tabs { BrowserTab, css }
import ../rules/helpers/games { dear_july, echo_seed, old_save }
import ./helpers/page { give_up_and_start, open_game, open_save }

with test_tabs

fn read_help(tab: BrowserTab) -> Text {
  tab.click("How to play")
  text = tab.texts(css("dialog")).join("")
  tab.click("Close")
  text
}

test "the help warns that orders aren't readers" {
  expect read_help(open_game(echo_seed)).contains("Orders aren't readers")
}

test "the help says what shops could still ask back, and why the figure may err high" {
  help = read_help(open_game(echo_seed))
  expect help.contains("the most that you could have to refund for the sale-or-return")
  expect help.contains("It may err high, because this year's sales come off it only")
}

test "the help explains firm sale and remainders, and speaks of returns only for other copies" {
  help = read_help(open_game(echo_seed, moves: [:sell_firm(0)]))
  for words in [
    "less refunds for unsold sale-or-return copies",
    "Unless it bought them firm, it can send back",
    "those copies never come back. They get 5 more points of discount, so 40% off becomes 45%.",
    "A dealer pays £1 a copy",
    "Any firm sale ends with June.",
  ] {
    expect help.contains(words)
  }
}

// Whether the help gives the rule of the price on the copy, and whether it gives the old rule.
fn price_rules_given(tab: BrowserTab) -> (Bool, Bool) {
  help = read_help(tab)
  (
    help.contains("new price reaches readers only as the older copies go."),
    help.contains("a new price reaches every reader at once"),
  )
}

test "a new game's help says that a new price waits for the older copies" {
  expect price_rules_given(open_game(echo_seed)) == (true, false)
}

test "an old save's help gives the old rule through Undo and a reload, until a new game begins" {
  tab = open_save(old_save(echo_seed, dear_july(), shuffle: each<Str?>(none, "fair")))
  tab.click(css("#price-bargain"))
  tab.click("Undo")
  tab.reload()
  expect price_rules_given(tab) == (false, true)
  give_up_and_start(tab, "1")
  expect price_rules_given(tab) == (true, false)
}

test "the help says what each stamp means" {
  tab = open_game(echo_seed)
  tab.click("How to play")
  expect tab.texts(css("dialog .meaning")) == [
    "A real hit: Word of mouth brought it a crowd of readers.",
    "An echo: Its orders far outran its readers, or many copies came back.",
    "Out of print: Most of its readers found none to buy.",
    "A steady seller: It's over a year old, and at least half its readers found a copy.",
    "Early days: It's had two months or fewer in the shops, or is a hit that's still catching on.",
    "Settling down: It's past its launch, and isn't catching on.",
  ]
}
