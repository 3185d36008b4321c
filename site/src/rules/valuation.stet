// What the house is worth when the game ends.
import ./book { Book }
import ./house { House }
import ./refunds { add_up_owed, owed }
import ./units { Copies, Month }

// A buyer pays £3 for each steady reader that the coming year will bring.
const pence_per_steady_reader = 300

pub data Valuation { cash: Int, owed_to_shops: Int, steady_readers: Int }

pub fn Valuation.of(house: House) -> Valuation {
  // Once the shops are paid off, the house keeps the price of each copy that was sold firm or to
  // a reader, and no more.
  claim result.cash == house.cash
  claim result.owed_to_shops == house.books.sum(owed)

  // Every book's readers count.
  claim result.steady_readers == house.books.sum(book => readers_if_known(book, house.month) else 0)

  Valuation {
    cash: house.cash,
    owed_to_shops: house.books.sum(add_up_owed),
    steady_readers: house.books.sum(book => steady_readers(book, house.month)),
  }
}

// A claim can only add up a call that might overflow if its result is optional.
fn readers_if_known(book: Book, now: Month) -> Copies? { steady_readers(book, now) }

pub fn Valuation.goodwill(self) -> Int { @steady_readers * pence_per_steady_reader }

pub fn Valuation.worth(self) -> Int { @cash - @owed_to_shops + @goodwill() }

fn steady_readers(book: Book, now: Month) -> Copies {
  // A book that never reached the shelves has no readers to sell.
  last_age = book.age_in(now - 1) else return 0
  book.manuscript.appeal.steady_at(last_age + 1) * 12
}

pub fn reputation(worth: Int) -> Str {
  match worth / 100 {
    pounds if pounds < 30_000 => "A labour of love"
    pounds if pounds < 100_000 => "A going concern"
    pounds if pounds < 200_000 => "A respected imprint"
    pounds if pounds < 400_000 => "A great house"
    else => "A legend of the trade"
  }
}

test reputation {
  -1         => "A labour of love"
  2_999_999  => "A labour of love"
  3_000_000  => "A going concern"
  9_999_999  => "A going concern"
  10_000_000 => "A respected imprint"
  19_999_999 => "A respected imprint"
  20_000_000 => "A great house"
  39_999_999 => "A great house"
  40_000_000 => "A legend of the trade"
}

test "a book that was never on sale adds nothing, and copies on the road count against the house" {
  var house = House(1)
  house.play(:sign(:unknown))
  house.play(:print(0, :tiny))
  if each(false, true) { house.play(:print(1, :tiny)) }
  house.play(:end_month)

  // The novel's 98 steady readers a month are down to 95, and its shelves are bare.
  valuation = Valuation.of(house)
  expect valuation.goodwill() == 95 * 12 * 300
  expect valuation.owed_to_shops == house.books.sum(book => book.last_month().takings)
}
