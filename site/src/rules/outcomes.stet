// When each move is allowed, and just what it does. This is only for the proof of House.play.
import ./book { Book }
import ./choices { Campaign, PriceRule, Printing, Remainder }
import ./costs
import ./house { House, Move }
import ./units { Month }

// The price of a move, by the price lists. A remainder brings money in.
pub spec fn price_of(move: Move, house: House) -> Int {
  match move {
    :print(_, run) => run.copies * run.unit_cost
    :promote(_, publicity) => publicity.cost
    :remainder(_, copies) => -100 * copies
    :sign(fame) => house.offers.first_where(offer => offer.fame == fame)?.advance else 0
    else => 0
  }
}

pub spec fn is_allowed(move: Move, house: House) -> Bool {
  can_pay = price_of(move, house) <= house.cash + costs.credit(house.books, house.month)
  is_before_last_july = house.month < 4 * 12 + 6
  house.standing is :trading | :warned and match move {
    :print(id, _) => house.books.get(id) is some(book)
      and book.printings.last()?.ordered_in != house.month
      and can_pay
    :promote(id, _) => house.books.get(id) is some(book) and book.campaign is none and can_pay
    :reprice(id, _) => 0 <= id < house.books.size
    :pulp(id, copies) => house.books.get(id) is some(book) and copies <= book.stock.in_warehouse
    :sell_firm(id) => house.books.get(id) is some(book)
      and book.terms_due(house.month) is not :firm
      and is_before_last_july
    :remainder(id, copies) => house.books.get(id) is some(book)
      and 1 <= copies <= book.stock.in_warehouse
      and is_before_last_july
    :sign(fame) => house.offers.any(offer => offer.fame == fame) and can_pay
    :visit(_) => house.visited is none
    :end_month => true
  }
}

// What a move does to the book at `id`, whether or not that's the book it names.
pub spec fn has_followed(
  book: Book,
  before: Book,
  id: Int,
  move: Move,
  rule: PriceRule,
  now: Month,
) -> Bool {
  if move is :end_month { return book.has_traded(before, rule, now) }
  book.has_trade_of(before)
    and book.printings
      == before.printings + match move {
        :print(named, run) if named == id => [Printing { run, ordered_in: now }]
        else => []
      }
    and book.campaign == match move {
      :promote(named, publicity) if named == id => some(Campaign { publicity, months_left: 3 })
      else => before.campaign
    }
    and book.cover_price == match move {
      :reprice(named, price) if named == id => price
      else => before.cover_price
    }
    and book.chose_firm_in == match move {
      :sell_firm(named) if named == id => some(now)
      else => before.chose_firm_in
    }
    and book.remainders
      == before.remainders + match move {
        :remainder(named, copies) if named == id => [Remainder { month: now, copies }]
        else => []
      }
    and book.stock.pulped
      == before.stock.pulped + match move {
        :pulp(named, copies) if named == id => copies
        else => 0
      }
}
