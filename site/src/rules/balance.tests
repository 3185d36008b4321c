// Whole games, played by simple strategies, to check that the game rewards what it says it does.
import ./annual
import ./book { Book }
import ./choices { PrintRun }
import ./costs
import ./house { House, Move }

// A credulous player prints what's ordered. A wary one discounts a flood, and waits to see what
// follows each delivery. A clairvoyant one can see the readers coming.
type Player = credulous | wary | clairvoyant

// Returns how many copies the player expects to need in the next six months.
fn Player.forecast(self, book: Book, now: Int) -> Int {
  if self is :clairvoyant {
    age = book.age_in(now) else 0
    return List.filled_by(6, i => book.manuscript.appeal.readers_at(age + i + 1)).sum()
  }

  if book.history.is_empty() { return book.manuscript.fame.reach * 4 }
  if self is :credulous { return book.last_month().ordered * 3 }
  if book.printings.any(printing => printing.due() >= now - 1) { return 0 }
  month = book.last_month()
  min(month.ordered * 4, 600 + month.ordered / 2)
}

fn attempt(edit house: House, move: Move) {
  house.play(move) catch _ {}
}

fn Player.take_turn(self, edit house: House) {
  for offer in copy house.offers.reversed() {
    if offer.verdict != :cool and offer.advance * 3 < house.spendable() {
      attempt(edit house, :sign(offer.fame))
    }
  }

  for id in 0..house.books.size {
    book = house.books[id]
    coming = book.at_printer(house.month).sum(printing => printing.run.copies)
    short = @forecast(book, house.month) - book.stock.in_warehouse - coming
    for run in PrintRun.all.reversed() {
      is_affordable = run.cost() + 80_000 * run.months <= house.spendable()
      if is_affordable and run.copies * 2 <= short * 3 { attempt(edit house, :print(id, run)) }
    }
  }

  attempt(edit house, :end_month)
}

fn Player.play_game(self, seed: Int) -> House {
  var house = House(seed)
  while not house.is_over() { @take_turn(edit house) }
  house
}

fn Player.play_games(self) -> List<House> { List.filled_by(8, seed => @play_game(seed)) }

test "believing the orders is ruinous, wariness survives, and knowing the readers is best" {
  set_time_limit(120s)
  wary = Player.wary.play_games()
  expect Player.credulous.play_games().count(house => house.standing == :bankrupt) >= 6
  expect wary.all(house => house.standing == :retired and house.month == 60)
  expect Player.clairvoyant.play_games().sum(house => house.cash) > wary.sum(house => house.cash)
}

test "a backlist grows until the bank will lend several times what it did at first" {
  house = Player.wary.play_game(each(0..4))
  expect House(house.seed).overdraft_limit() == 500_000
  expect house.overdraft_limit() > 1_500_000
}

test "the bank lends half of a book's takings from its thirteenth month on sale, for a year" {
  book = Player.wary.play_game(2).books[0]

  // The history starts in month 1, when the book was sent out, and it went on sale in month 2.
  net = book.history.map(record => record.figures.takings - record.figures.refunds)
  expect costs.overdraft_limit([book], 13) == 500_000
  expect costs.backlist_takings([book], 20) == net[13..19].sum()
  expect costs.overdraft_limit([book], 40) == 500_000 + net[27..39].sum() / 2
}

test "each year's accounts close on the cash that the house then had" {
  player = each(Player.credulous, Player.wary)
  var house = House(3)
  while not house.is_over() {
    player.take_turn(edit house)
    if house.month % 12 == 0 or house.is_over() {
      expect annual.accounts(house, annual.years_reported(house)).last()?.amount == house.cash
    }
  }
}
