// The month's post, with the most urgent letters first.
import ../rules/book { Book }
import ../rules/calendar { month_of_year, opening_month, selling_up_month }
import ../rules/cash_book { cash_flow }
import ../rules/costs
import ../rules/house { House }
import ../rules/manuscripts { round_in }
import ../rules/units { Month }
import ./format { copies, month_name, pounds }

pub data Letter { from: Text, text: Text, is_urgent: Bool = false }

// Fewer returns than this are everyday business, and only the bookkeeper mentions them.
const notable_returns = 100

pub fn letters(house: House) -> List<Letter> {
  if house.is_over() {
    return [
      Letter {
        from: "Your partner",
        text: "The office is shut. Every chart now shows its readers.",
      },
    ]
  }

  now = house.month
  var post: List<Letter?> = [from_bank(house), advice(now)]
  for book in house.books { post.push(returns_notice(book)) }
  for book in house.books.reversed() {
    post.extend([
      stock_warning(book, now),
      delivery_note(book, now),
      review(book, now),
      backlist_note(book, now),
    ])
  }

  post.extend([from_agents(house), from_bookkeeper(house)])
  post.filter_map(letter => letter)
}

fn from_bank(house: House) -> Letter? {
  if house.standing is not :warned { return none }

  // A remainder can bring the house back within its limit before the month ends.
  if house.spendable() >= 0 {
    return Letter {
      from: "The bank",
      text: "You are back within your overdraft. If you're beyond it again when {month_name(house.month)} ends, we shall close the account.",
      is_urgent: true,
    }
  }

  Letter {
    from: "The bank",
    text: "You are {pounds(-house.spendable())} beyond your overdraft. If you still are when {month_name(house.month)} ends, we shall close the account.",
    is_urgent: true,
  }
}

fn advice(now: Month) -> Letter? {
  if now == selling_up_month - 2 {
    return Letter {
      from: "Your partner",
      text: "From July the trade will know that we're selling up. June is our last month to remainder or sell firm, and any firm sale ends with it.",
    }
  }

  if now == selling_up_month {
    return Letter {
      from: "Your partner",
      text: "We sell up in six months. The buyer will pay for steady readers, and take off every sale-or-return copy left in a shop.",
    }
  }

  if month_of_year(now) is :october {
    return Letter {
      from: "Your partner",
      text: "December brings half as many readers again, and the shops will expect January to do the same. It won't.",
    }
  }

  Letter { from: "Your partner", text: try early_advice(now - opening_month) }
}

table early_advice(months_played: Int) -> Str? {
  0    => "The warehouse is bare and orders are pouring in! But on sale or return, a shop that goes short asks for more than it needs, and can send back what it doesn't sell. Choose a print run below, then end the month."
  1    => "One book won't pay the rent for five years. Quiet books that keep selling will."
  2    => "Watch what follows a big delivery. If the shops order again, there are readers. If they go silent, put aside what they paid on sale or return."
  else => none
}

fn returns_notice(book: Book) -> Letter? {
  count = book.last_month().sent_back
  if count < notable_returns { return none }
  refund = book.stock.accounts.sum(account => account.refund_due())
  Letter {
    from: "The carrier",
    text: "{copies(count)} of “{book.title()}” are on their way back. You'll refund {pounds(refund)} this month.",
    is_urgent: true,
  }
}

fn stock_warning(book: Book, now: Month) -> Letter? {
  if not book.at_printer(now).is_empty() { return none }
  if book.printings.is_empty() {
    return Letter {
      from: book.manuscript.work.author,
      text: "When will you print “{book.title()}”?",
    }
  }

  // A book that ran out earlier has had its letter, and keeps its flag on the shelf.
  if book.last_month().sent == 0 or try book.months_of_stock() >= 2 { return none }
  left = book.stock.in_warehouse
  text = if left == 0 { "That was the last of" } else { "We're down to {copies(left)} of" }
  Letter { from: "The warehouse", text: "{text} “{book.title()}”." }
}

fn from_agents(house: House) -> Letter? {
  if house.offers.is_empty() or house.month == opening_month { return none }
  if round_in(house.month) == round_in(house.month - 1) { return none }
  Letter { from: "The agents", text: "Three new manuscripts are on your shelf." }
}

fn delivery_note(book: Book, now: Month) -> Letter? {
  count = book.copies_due(now - 1)
  if count == 0 { return none }
  Letter { from: "The printer", text: "We've delivered {copies(count)} of “{book.title()}”." }
}

const praise: List<Text> = [
  "is the book you'll be pressing on your friends.",
  "is being passed from hand to hand, and no wonder.",
  "will be on every train by the end of the season.",
]

const faint_praise: List<Text> = [
  "has a most attractive cover.",
  "is much discussed, chiefly by its publisher.",
  "passes the time, though so does the time.",
]

fn review(book: Book, now: Month) -> Letter? {
  if book.age_in(now) != 2 { return none }
  remarks = if book.manuscript.is_praised() { praise } else { faint_praise }
  Letter { from: "The Sunday critic", text: "“{book.title()}” {remarks[now % remarks.size]}" }
}

fn backlist_note(book: Book, now: Month) -> Letter? {
  if book.age_in(now) != costs.backlist_age { return none }
  Letter {
    from: "The bank",
    text: "“{book.title()}” is a year old, so we'll lend against what it takes from now on.",
  }
}

fn from_bookkeeper(house: House) -> Letter {
  month = house.month - 1
  flow = cash_flow(house, month, house.month)
  more = if flow.remainders > 0 { " Remainders brought in {pounds(flow.remainders)}." } else { "" }
  Letter {
    from: "The bookkeeper",
    text: "In {month_name(month)} we took {pounds(flow.takings)}, refunded {pounds(flow.refunds)} and paid {pounds(flow.bills())} in bills.{more}",
  }
}
