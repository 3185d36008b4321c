// What the house is worth when the game ends.
import ./book { Book }
import ./consignment { Consignment }
import ./house { House }
import ./units { Copies, Month }

// A buyer pays £3 for each steady reader that the coming year will bring.
const pence_per_steady_reader = 300

pub data Valuation { cash: Int, owed_to_shops: Int, steady_readers: Int }

pub fn Valuation.of(house: House) -> Valuation {
  // Once the shops are paid off, the house keeps the price of each copy that was sold firm or to
  // a reader, and no more.
  claim result.cash == house.cash
  claim result.owed_to_shops
    == house.books.sum(book => book.stock.accounts.sum(it => it.parcels.sum(unearned)))

  // Every book's readers count.
  claim result.steady_readers == house.books.sum(book => readers_if_known(book, house.month) else 0)

  Valuation {
    cash: house.cash,
    owed_to_shops: house.books.sum(
      book => book.stock.accounts.sum(it => it.parcels.sum(refundable))
    ),
    steady_readers: house.books.sum(book => steady_readers(book, house.month)),
  }
}

pub spec fn unearned(parcel: Consignment) -> Int {
  if parcel.terms is :firm { 0 } else { parcel.paid - parcel.refunded - parcel.sold * parcel.price }
}

// A claim can only add up a call that might overflow if its result is optional.
fn readers_if_known(book: Book, now: Month) -> Copies? { steady_readers(book, now) }

pub fn Valuation.goodwill(self) -> Int { @steady_readers * pence_per_steady_reader }

pub fn Valuation.worth(self) -> Int { @cash - @owed_to_shops + @goodwill() }

fn refundable(parcel: Consignment) -> Int {
  // Stuffing the shops at the last minute gains nothing, since only a sale is left paid for.
  // Every firm copy is a sale.
  claim parcel.paid - parcel.refunded - result
    == (if parcel.terms is :firm { parcel.copies } else { parcel.sold }) * parcel.price

  if parcel.terms is :firm { return 0 }
  (parcel.arriving + parcel.on_shelf + parcel.returning) * parcel.price
}

fn steady_readers(book: Book, now: Month) -> Copies {
  // A book that never reached the shelves has no readers to sell.
  last_age = book.age_in(now - 1) else return 0
  book.manuscript.appeal.steady_at(last_age + 1) * 12
}

pub fn reputation(worth: Int) -> Str {
  match worth / 100 {
    pounds if pounds < 30_000 => "A labour of love"
    pounds if pounds < 100_000 => "A going concern"
    pounds if pounds < 200_000 => "A respected imprint"
    pounds if pounds < 400_000 => "A great house"
    else => "A legend of the trade"
  }
}

expect reputation(-1) == "A labour of love" and reputation(10_000_000) == "A respected imprint"

test reputation {
  2_999_999  => "A labour of love"
  3_000_000  => "A going concern"
  9_999_999  => "A going concern"
  19_999_999 => "A respected imprint"
  20_000_000 => "A great house"
  39_999_999 => "A great house"
  40_000_000 => "A legend of the trade"
}

test "a book that was never on sale adds nothing, and copies on the road count against the house" {
  var house = House(1)
  house.play(:sign(:unknown))
  house.play(:print(0, :tiny))
  if each(false, true) { house.play(:print(1, :tiny)) }
  house.play(:end_month)

  // The novel's 98 steady readers a month are down to 95, and its shelves are bare.
  valuation = Valuation.of(house)
  expect valuation.goodwill() == 95 * 12 * 300
  expect valuation.owed_to_shops == house.books.sum(book => book.last_month().takings)
}

test "nothing is taken off for firm copies, on the road or on the shelf" {
  var firm = Consignment(10, 540, :standard, :firm, 0)
  if each(false, true) { firm.unload() }
  expect refundable(firm) == 0
  expect refundable(Consignment(10, 600, :standard, :sale_or_return, 0)) == 6000
}
