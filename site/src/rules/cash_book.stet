// The money that came in and went out. The year's accounts and the bookkeeper's letter both go by
// this, so a new kind of income or cost belongs here.
import ./choices { remainder_price }
import ./costs { Cost, Expense }
import ./house { House, founding_cash }
import ./units { Month }

pub data CashFlow { takings: Int, refunds: Int, remainders: Int, expenses: List<Expense> }

// It covers the months from `from` up to but not including `until`.
pub fn cash_flow(house: House, from: Month, until: Month) -> CashFlow {
  records = house.books.flat_map(book => book.history.filter(it => from <= it.month < until))
  remainders = house.books.flat_map(book => book.remainders.filter(it => from <= it.month < until))
  CashFlow {
    takings: records.sum(it => it.figures.takings),
    refunds: records.sum(it => it.figures.refunds),
    remainders: remainders.sum(it => it.copies) * remainder_price,
    expenses: house.expenses.filter(it => from <= it.month < until),
  }
}

pub fn CashFlow.bills(self) -> Int { @expenses.filter(it => it.cost.is_bill).sum(it => it.amount) }

pub data Line { label: Text, amount: Int }

// Returns the money that came in, and as negative amounts the money that went out.
fn CashFlow.lines(self) -> List<Line> {
  spending = Cost.all.map(cost => Line {
    label: cost.label,
    amount: -@expenses.filter(it => it.cost == cost).sum(it => it.amount),
  })

  [
    Line { label: "Paid by shops", amount: @takings },
    Line { label: "Refunded", amount: -@refunds },
    Line { label: "Remainders", amount: @remainders },
  ] + spending
}

pub fn accounts(house: House, year: Int) -> List<Line> {
  // The last line is the sum of those above it.
  claim result.last() is some(last)
    and last.amount == result[..result.size - 1].sum(it => it.amount)

  opening = founding_cash + cash_flow(house, 0, (year - 1) * 12).lines().sum(line => line.amount)
  flow = cash_flow(house, (year - 1) * 12, year * 12).lines()
  closing = opening + flow.sum(line => line.amount)
  [Line { label: "Opening cash", amount: opening }]
    + flow
    + [Line { label: "Closing cash", amount: closing }]
}
