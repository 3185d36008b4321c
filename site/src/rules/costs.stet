// What it costs to stay open, and how much the bank will lend.
import ./book { Book }
import ./units { Month, Pence }

pub const office_rent = 80_000
pub const carriage_per_copy = 30
pub const storage_per_copy = 5
pub const interest_percent = 1
pub const basic_overdraft = 500_000

// A book joins the backlist once it has been on the shelves for this many months.
pub const backlist_age = 12

// A bill comes by itself as each month ends. The other costs are the player's choices.
pub table Cost | label: Str  | is_bill: Bool {
  advances     | "Advances"  | false
  printing     | "Printing"  | false
  publicity    | "Publicity" | false
  carriage     | "Carriage"  | true
  storage      | "Storage"   | true
  office       | "Office"    | true
  interest     | "Interest"  | true
}

pub data Expense { month: Month, cost: Cost, amount: Pence }

// What the help sheet says that a month costs, for all of the books together.
pub spec fn running_costs(books: [Book], cash: Int) -> Int {
  office_rent
    + carriage_per_copy * books.sum(book => book.latest.sum(shop => shop.sent + shop.returned))
    + storage_per_copy * books.sum(book => book.stock.in_warehouse)
    + if cash < 0 { -cash * interest_percent / 100 } else { 0 }
}

// The bills for a month whose trade has just ended. Interest is on what was owed during it.
pub fn monthly_bills(books: [Book], cash: Int, month: Month) -> List<Expense> {
  claim result.sum(bill => bill.amount) == running_costs(books, cash)
  claim every bill in result { bill.month == month and bill.cost.is_bill }

  carried = books.sum(book => book.latest.sum(shop => shop.sent + shop.returned))
  stored = books.sum(book => book.stock.in_warehouse)
  [
    Expense { month, cost: :carriage, amount: carried * carriage_per_copy },
    Expense { month, cost: :storage, amount: stored * storage_per_copy },
    Expense { month, cost: :office, amount: office_rent },
    Expense { month, cost: :interest, amount: max(0, -cash) * interest_percent / 100 },
  ]
}

pub fn is_backlist(book: Book, month: Month) -> Bool {
  book.age_in(month) is some(age) and age >= backlist_age
}

// A book goes on sale the month after it's published, and counts once it's been on sale for a year.
spec fn lendable(book: Book, now: Month) -> Int {
  first = book.published_in else return 0
  book.history.sum(record => {
    counts = record.month > first + 12 and now - 12 <= record.month < now
    if counts { record.figures.takings - record.figures.refunds } else { 0 }
  })
}

pub spec fn credit(books: [Book], now: Month) -> Int {
  basic_overdraft + max(0, books.sum(book => lendable(book, now))) / 2
}

// What the backlist took in the twelve months before `now`, after refunds.
pub fn backlist_takings(books: [Book], now: Month) -> Int {
  claim result == books.sum(book => lendable(book, now))

  books.sum(book => book.history.sum(record => {
    counts = now - 12 <= record.month < now and is_backlist(book, record.month)
    if counts { record.figures.takings - record.figures.refunds } else { 0 }
  }))
}

// The bank puts no faith in a new book's orders. It lends against the backlist alone.
pub fn overdraft_limit(books: [Book], now: Month) -> Pence {
  claim result == credit(books, now)

  basic_overdraft + max(0, backlist_takings(books, now)) / 2
}
