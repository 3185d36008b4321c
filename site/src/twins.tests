// Two games that differ only in what's hidden have to look exactly alike. That catches a secret in
// any form, even one that has reached the page through a function that it's allowed to call.
//
// A pair is made by charging another price in months when nothing is sent, and then changing it
// back.
import json
import test_tabs { BrowserTab, css }
import ./rules/choices { CoverPrice }
import ./rules/diary { Diary }
import ./rules/helpers/games { echo_seed, months, old_save, overprinted, play_save }
import ./rules/helpers/secrets { copies_sold, readers }
import ./rules/house { Move }
import ./views/helpers/page { open_save }

with test_tabs

// By the old rule, the price changes what overstocked shops sell, and they still order none.
fn overstocked(price: CoverPrice) -> Text {
  opening = overprinted(4) + [Move.sign(:unknown), Move.reprice(0, price)]
  old_save(echo_seed, opening + months(2) + [Move.reprice(0, :standard)])
}

// The same, with firm copies on those shelves, a firm sale running and a dealer taking readers. In
// game 17, the shops order the same at either price.
fn sold_for_good(price: CoverPrice) -> Text {
  opening = overprinted(3) + [Move.sell_firm(0), Move.end_month]
  choices = [Move.sign(:unknown), Move.remainder(0, 500), Move.reprice(0, price)]
  old_save(17, opening + choices + [Move.end_month, Move.reprice(0, :standard)])
}

// By either rule, it changes how many readers find the shelves bare.
fn sold_out(price: CoverPrice) -> Text {
  opening = [Move.sign(:unknown), Move.end_month, Move.reprice(0, price)]
  json.encode(Diary(echo_seed, moves: opening + months(2) + [Move.reprice(0, :standard)]))
}

// Reads an attribute from every element at or inside `path` that has it.
fn attributes(tab: BrowserTab, path: Str, name: Str) -> List<Text> {
  var found = List<Text>()
  if tab.count(css("{path}[{name}]")) > 0 {
    found.push("{path} {tab.attribute(css(path), name) else ""}")
  }

  if tab.count(css("{path} [{name}]")) == 0 { return found }
  for at in 1..=tab.count(css("{path} > *")) {
    found.append(attributes(tab, "{path} > :nth-child({at})", name))
  }

  found
}

// The words, the labels, the tips, and the place and size of everything that's drawn.
fn look(tab: BrowserTab) -> List<Text> {
  boxes = tab.bounding_boxes(css(".top *, main *, dialog *"))
    .map(it => "{it.x} {it.y} {it.width} {it.height}")
  tab.screen().lines().map(line => copy line)
    + tab.texts(css("body *"))
    + attributes(tab, "body", "data-tip")
    + attributes(tab, "body", "title")
    + boxes
}

fn look_round(tab: BrowserTab) -> List<Text> {
  var seen = look(tab)
  for sheet in ["Stacks", "Annual chart", "How to play"] {
    tab.click(sheet)
    seen.append(look(tab))
    tab.click("Close")
  }

  seen
}

fn differences(first: [Text], second: [Text]) -> List<(Text?, Text?)> {
  pairs = List.filled_by(max(first.size, second.size), i => (copy first.get(i), copy second.get(i)))
  pairs.filter(((one, other)) => one != other)
}

test "a game looks the same whatever its shops have sold this year, until one is visited" {
  set_time_limit(120s)
  saves = [overstocked(:standard), overstocked(:premium)]
  books = saves.map(save => play_save(save).books[0])
  expect copies_sold(books[0]) > copies_sold(books[1]) + 100

  var before = List<List<Text>>(), after = List<List<Text>>()
  for save in saves {
    tab = open_save(save)
    before.push(look_round(tab))
    tab.click("Stacks")
    tab.click("Go in and count the shelves")
    after.push(look(tab))
    tab.close()
  }

  expect differences(before[0], before[1]) == []
  expect differences(after[0], after[1]) != []
}

test "a game looks the same however many readers it has turned away this year" {
  set_time_limit(120s)
  saves = [sold_out(:bargain), sold_out(:premium)]
  books = saves.map(save => play_save(save).books[0])
  expect readers(books[0]) > readers(books[1]) + 100

  seen = saves.map(save => look_round(open_save(save)))
  expect differences(seen[0], seen[1]) == []
}

test "a game looks the same however many firm copies are left, and whoever the dealer took" {
  set_time_limit(120s)
  saves = [sold_for_good(:standard), sold_for_good(:premium)]
  books = saves.map(save => play_save(save).books[0])
  expect copies_sold(books[0]) > copies_sold(books[1]) + 50
  expect books.all(book => book.terms(9) is :firm and book.stock.remaindered == 500)

  seen = saves.map(save => look_round(open_save(save)))
  expect differences(seen[0], seen[1]) == []
}
