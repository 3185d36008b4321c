// Simple strategies that play whole games, for the tests.
import ../book { Book }
import ../calendar { closing_month }
import ../choices { PrintRun }
import ../costs { office_rent }
import ../house { House, Move }
import ../manuscripts { Shuffle }
import ./games { hit_seed }

// A credulous player prints what's ordered. A wary one discounts a flood, and waits to see what
// follows each delivery. A clairvoyant one can see the readers coming.
pub type Player = credulous | wary | clairvoyant

// Returns how many copies the player expects to need in the next six months.
fn Player.forecast(self, book: Book, now: Int) -> Int {
  if self is :clairvoyant {
    age = book.age_in(now) else 0
    return List.filled_by(6, i => book.manuscript.appeal.readers_at(age + i + 1)).sum()
  }

  if book.history.is_empty() { return book.manuscript.fame.reach * 4 }
  if self is :credulous { return book.last_month().ordered * 3 }
  if book.printings.any(printing => printing.due() >= now - 1) { return 0 }
  month = book.last_month()
  min(month.ordered * 4, 600 + month.ordered / 2)
}

fn attempt(edit house: House, edit made: List<Move>, move: Move) {
  house.play(move) catch _ { return }
  made.push(move)
}

// Plays one month, and returns the moves that were made.
pub fn Player.take_turn(self, edit house: House) -> List<Move> {
  var made = List<Move>()
  pick = house.offers.last_where(it => it.verdict != :cool and it.advance * 3 < house.spendable())
  if pick?.fame is some(fame) { attempt(edit house, edit made, :sign(fame)) }

  for id in 0..house.books.size {
    if @choose_run(house, house.books[id]) is some(run) {
      attempt(edit house, edit made, :print(id, run))
    }
  }

  attempt(edit house, edit made, :end_month)
  made
}

fn Player.choose_run(self, house: House, book: Book) -> PrintRun? {
  coming = book.at_printer(house.month).sum(printing => printing.run.copies)
  short = @forecast(book, house.month) - book.stock.in_warehouse - coming
  PrintRun.all.last_where(run => {
    run.copies * 2 <= short * 3 and run.cost() + office_rent * run.months <= house.spendable()
  })
}

// Plays until `month` begins or the game is over, and returns the moves that were made.
fn Player.play_until(self, edit house: House, month: Int) -> List<Move> {
  var made = List<Move>()
  while house.month < month and not house.is_over() { made.append(@take_turn(edit house)) }
  made
}

pub fn Player.moves(self, seed: Int, until_month: Int = closing_month) -> List<Move> {
  var house = House(seed)
  @play_until(edit house, until_month)
}

pub fn Player.play_game(
  self,
  seed: Int,
  until_month: Int = closing_month,
  shuffle: Shuffle = :fair,
) -> House {
  var house = House(seed, shuffle: shuffle)
  _ = @play_until(edit house, until_month)
  house
}

// In May of year 3 there are old books, new ones, and manuscripts on offer.
pub const established = Player.wary.play_game(hit_seed, until_month: 28)
