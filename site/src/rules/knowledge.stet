// What the player is allowed to know. Orders and returns are known at once, but readers and sales
// only when the year's chart comes out.
import ./book { Book, Record }
import ./choices { Terms }
import ./figures { Figures }
import ./house { House }
import ./refunds { add_up_held, held, held_is_earned_or_owed, owed }
import ./units { Copies, Month, Pence }
import ./valuation { Valuation }

// The rule, for the claims: a month's readers and sales are out once its year or the game has
// ended.
pub spec fn is_out(month: Month, house: House) -> Bool {
  house.is_over() and month < house.month or month / 12 < house.month / 12
}

// One of a book's figures, added up over the months that are out.
spec fn sum_out(house: House, book: Book, figure: fn(Figures) -> Int) -> Int {
  book.history.sum(it => if is_out(it.month, house) { figure(it.figures) } else { 0 })
}

// Readers and sales are known for the months before this one.
pub fn revealed_until(house: House) -> Month {
  if house.is_over() { house.month } else { house.month / 12 * 12 }
}

// The code's own way to `sum_out`. They're kept apart, so that one slip can't change both.
fn known_sum(house: House, book: Book, figure: fn(Figures) -> Int) -> Int {
  claim result == sum_out(house, book, figure)

  until = revealed_until(house)
  book.history.sum(it => if it.month < until { figure(it.figures) } else { 0 })
}

pub data KnownMonth {
  key month: Month,
  ordered: Copies,
  sent: Copies,
  returned: Copies,
  readers: Copies?,
  was_promoted: Bool,
  terms: Terms,
}

pub fn known_months(house: House, book: Book) -> List<KnownMonth> {
  // The true readers are given once their year or the game has ended, and never before.
  claim result.size == book.history.size
  claim every i, record in book.history {
    Record { month, figures, was_promoted, terms, .. } = record
    readers = if is_out(month, house) { some(figures.readers) } else { none }
    result[i] == KnownMonth {
      month,
      ordered: figures.ordered,
      sent: figures.sent,
      returned: figures.returned,
      readers,
      was_promoted,
      terms,
    }
  }

  book.history.map(record => KnownMonth {
    month: record.month,
    ordered: record.figures.ordered,
    sent: record.figures.sent,
    returned: record.figures.returned,
    readers: if record.month < revealed_until(house) { record.figures.readers } else { none },
    was_promoted: record.was_promoted,
    terms: record.terms,
  })
}

// Where a book's copies are, as far as the player can tell.
pub data KnownCopies {
  in_warehouse: Int,
  in_transit: Int,
  in_shops_or_sold: Int,
  sold: Int,
  remaindered: Int,
  pulped: Int,
}

pub fn known_copies(house: House, book: Book) -> KnownCopies {
  claim book.stock.printed
    == result.in_warehouse
      + result.in_transit
      + result.in_shops_or_sold
      + result.sold
      + result.remaindered
      + result.pulped

  // Each is counted where it is, except that the shelves aren't told apart from this year's sales.
  claim result.in_warehouse == book.stock.in_warehouse and result.pulped == book.stock.pulped
  claim result.remaindered == book.stock.remaindered
  claim result.in_transit == book.stock.accounts.sum(it => it.arriving + it.returning)

  // The copies known to be sold are just those that readers bought in the years that are out.
  claim result.sold == sum_out(house, book, it => it.sold)

  // So it never says that more are sold than are, or that fewer may yet come back than could.
  claim if book.records_agree() {
    result.sold <= book.stock.copies_sold()
      and result.in_shops_or_sold >= book.stock.accounts.sum(it => it.on_shelf)
  }

  truth = book.stock.whereabouts()
  sold = known_sum(house, book, it => it.sold)
  KnownCopies {
    in_warehouse: truth.in_warehouse,
    in_transit: truth.in_transit,
    in_shops_or_sold: truth.in_shops + truth.sold - sold,
    sold,
    remaindered: truth.remaindered,
    pulped: truth.pulped,
  }
}

pub data KnownTotals { readers: Int, sold: Int }

// Every book's readers and sales, in the years that are out.
pub fn known_totals(house: House) -> KnownTotals {
  claim result.readers == house.books.sum(book => sum_out(house, book, it => it.readers))
  claim result.sold == house.books.sum(book => sum_out(house, book, it => it.sold))

  KnownTotals {
    readers: house.books.sum(book => known_sum(house, book, it => it.readers)),
    sold: house.books.sum(book => known_sum(house, book, it => it.sold)),
  }
}

// The most that the shops could still ask back for a book. The exact sum would give away this
// year's sales, so a copy counts until it's refunded or known to be sold. refunds.stet says what's
// held, earned and owed.
pub fn most_to_refund(house: House, book: Book) -> Pence {
  // It goes by the sale-or-return invoices, and the sales of the years that are out, and nothing
  // else.
  claim result == held(book) - sum_out(house, book, it => it.earned)

  // It's never low, and is exact whenever all the sales are out.
  claim if book.records_agree() { result >= owed(book) }
  claim if book.records_agree()
      and book.is_recorded_until(house.month)
      and (house.is_over() or house.month % 12 == 0) {
    result == owed(book)
  }

  proof held_is_earned_or_owed(book)
  add_up_held(book) - known_sum(house, book, it => it.earned)
}

pub fn most_to_refund_in_all(house: House) -> Pence {
  claim result == house.books.sum(book => held(book) - sum_out(house, book, it => it.earned))
  claim result >= house.books.sum(owed)
  claim if house.is_over() or house.month % 12 == 0 { result == house.books.sum(owed) }

  house.books.sum(book => most_to_refund(house, book))
}

// A valuation counts the shelves and the steady readers, so there's none until the game is over.
pub fn final_valuation(house: House) -> Valuation? {
  claim (result is not none) == house.is_over()

  if house.is_over() { Valuation.of(house) } else { none }
}
