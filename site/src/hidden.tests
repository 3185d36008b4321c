// No claim says what a view draws, so this looks through the page for the figures that are secret.
import test_tabs { BrowserTab, css }
import ./rules/book { Book }
import ./rules/helpers/games { echo_seed, hit_seed, months, play }
import ./rules/helpers/players { Player }
import ./rules/helpers/secrets { copies_on_shelves, copies_sold, secrets_of_year_2 }
import ./rules/house { House, Move }
import ./rules/shops { Shop }
import ./rules/valuation { Valuation }
import ./views/format { date }
import ./views/helpers/page { open_game }

with test_tabs

// Sums of money are left out.
fn numbers_in(text: Str) -> List<Int> {
  counts = text.words().list().filter(word => not word.contains("£")).join(" ")
  digits = counts.replace(",", "").bytes.map(byte => if byte.is_digit() { byte } else { ' ' })
  digits.utf8_lossy().words().list().filter_map(word => word.to_int())
}

// The screen runs neighbouring numbers together, so each element is read by itself too.
fn read_all(tab: BrowserTab) -> Text { "{tab.screen()} {tab.texts(css("body *")).join(" ")} " }

// An invoice's size can equal a secret by chance. So each is checked to be the true one, and is
// then left out of its own row, and nowhere else.
fn read_stacks_account(tab: BrowserTab, book: Book) -> Text {
  size_cells = "#invoices td:nth-child(2)"
  invoices = book.stock.accounts[Shop.stacks.id()].parcels.reversed()
  if invoices.is_empty() { return read_all(tab) }
  expect tab.texts(css(size_cells)) == invoices.map(it => it.copies.with_commas())

  others = tab.texts(css("body *:not({size_cells}):not({size_cells} *)"))
  var text = "{tab.screen()} {others.join(" ")} "
  for it in invoices {
    text = text.replace("{date(it.sent_in)} {it.copies.with_commas()} £", "{date(it.sent_in)} £")
  }

  text
}

// Opens every book, with a shop's account for it, and then the annual chart and the manuscripts.
fn numbers_on_show(tab: BrowserTab, house: House) -> List<Int> {
  var shown = ""
  for at in 1..=tab.count(css("[role=tab]")) {
    tab.click(css("[role=tab]:nth-child({at})"))
    shown.add("{read_all(tab)} {tab.attribute(css("g.readers polyline"), "points") else ""} ")
    tab.click("Stacks")
    shown.add(read_stacks_account(tab, house.books[at - 1]))
    tab.click("Close")
  }

  for sheet in ["Annual chart", "Read manuscripts"] {
    tab.click(sheet)
    shown.add(read_all(tab))
    tab.click("Close")
  }

  numbers_in(shown)
}

test "this year's readers and sales are nowhere on the page until January" {
  set_time_limit(120s)
  moves = Player.wary.moves(hit_seed, until_month: each(20, 24))
  house = play(hit_seed, moves)
  shown = numbers_on_show(open_game(hit_seed, moves), house)
  leaked = secrets_of_year_2(house).filter(secret => shown.has(secret))
  expect house.books.size >= 3 and secrets_of_year_2(house).size > 30
  if house.month < 24 { expect leaked == [] } else { expect leaked.size > 20 }
}

test "a shop's tip tells of its order and delivery, and not of its sales" {
  tab = open_game(hit_seed)
  ordered = House(hit_seed).books[0].latest[18].ordered
  expect tab.attribute("Stacks", "data-tip") == "Stacks ordered {ordered} copies, and was sent 0."
}

test "the opening page says neither what the shops hold nor what they paid for it" {
  house = House(echo_seed)
  expect copies_on_shelves(house.books[0]) == 96 and Valuation.of(house).owed_to_shops == 64_188

  tab = open_game(echo_seed)
  shown = read_all(tab)
  expect shown.contains("£10,223") and not shown.contains("£641") and not shown.contains("£642")

  // Inkwell happens to have ordered 96, so that one slip is excused.
  expect house.books[0].latest[Shop.inkwell.id()].ordered == 96
  leaves = tab.texts(css("body *:not(:has(*)):not(#shop-inkwell .slip text)"))
  expect numbers_in(leaves.join(" ")).has(360) and not numbers_in(leaves.join(" ")).has(96)
  expect numbers_in(tab.screen()).count(number => number == 96) == 1
}

test "the tip of a shop that ordered none says just that" {
  moves = [Move.print(0, :medium)] + months(4)
  (july, august) = (play(echo_seed, moves[..4]), play(echo_seed, moves))
  expect copies_sold(august.books[0]) - copies_sold(july.books[0]) == 299

  tab = open_game(echo_seed, moves)
  silent = Shop.all.filter(shop => august.books[0].latest[shop.id()].ordered == 0)
  expect silent.size == 19
  for shop in silent {
    expect tab.attribute(shop.label, "data-tip") == "{shop.label} ordered none."
  }
}
