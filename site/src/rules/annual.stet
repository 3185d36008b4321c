// The annual report, which uncovers the true readership.
import ./book { Book, Record }
import ./costs { Cost }
import ./figures { Figures }
import ./house { House, founding_cash }
import ./knowledge { revealed_until }
import ./units { Month }

// A year that bankruptcy cut short has a report too.
pub fn years_reported(house: House) -> Int { revealed_until(house).ceil_div(12) }

pub table Outcome | label: Str {
  hit             | "A real hit"
  echo            | "An echo"
  out_of_print    | "Out of print"
  steady          | "A steady seller"
  young           | "Early days"
}

pub data Entry { id: Int, title: Text, figures: Figures, in_shops: Int, outcome: Outcome }

// Returns the books that traded in a year, with the most read first.
pub fn ranking(house: House, year: Int) -> List<Entry> {
  var entries = List<Entry>()
  for id, book in house.books {
    records = book.history.filter(record => record.month / 12 + 1 == year)
    last = records.last() else continue
    total = figures.total(records.map(record => record.figures))
    outcome = judge(book, records, total)
    entries.push(Entry {
      id,
      title: book.title(),
      figures: total,
      in_shops: last.copies.in_shops,
      outcome,
    })
  }

  entries.sorted_by(entry => -entry.figures.readers)
}

fn judge(book: Book, records: [Record], total: Figures) -> Outcome {
  ages = records.filter_map(record => book.age_in(record.month))
  if ages.any(age => book.manuscript.appeal.is_riding_high(age)) { return :hit }
  if total.sent == 0 and total.sold * 2 < total.readers { return :out_of_print }

  // A shop orders two months ahead, so a new book's orders are bound to outrun its readers.
  if ages.size < 3 { return :young }
  if total.returned * 2 > total.readers { return :echo }
  if ages.any(age => age >= costs.backlist_age) { return :steady }
  if total.ordered > 2 * total.readers { :echo } else { :young }
}

pub data Line { label: Text, amount: Int }

// Returns the money that came in, and as negative amounts the money that went out.
fn cash_flow(house: House, from: Month, until: Month) -> List<Line> {
  records = house.books.flat_map(book => book.history.filter(it => from <= it.month < until))
  trade = figures.total(records.map(record => record.figures))
  expenses = house.expenses.filter(it => from <= it.month < until)
  spending = Cost.all.map(cost => Line {
    label: cost.label,
    amount: -expenses.filter(it => it.cost == cost).sum(it => it.amount),
  })

  [
    Line { label: "Paid by shops", amount: trade.takings },
    Line { label: "Refunded", amount: -trade.refunds },
  ] + spending
}

pub fn accounts(house: House, year: Int) -> List<Line> {
  opening = founding_cash + cash_flow(house, 0, (year - 1) * 12).sum(line => line.amount)
  flow = cash_flow(house, (year - 1) * 12, year * 12)
  closing = opening + flow.sum(line => line.amount)
  [Line { label: "Opening cash", amount: opening }]
    + flow
    + [Line { label: "Closing cash", amount: closing }]
}
