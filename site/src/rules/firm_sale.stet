// Where a book stands with firm sale, which is what the desk tells the player.
import ./book { Book }
import ./calendar { selling_up_month }
import ./choices { last_firm_month }
import ./units { Month }

// `last` is the sale's last month. It's none if that depends on a printing that's not yet ordered.
pub type State =
  // From July of year 5, no book can be sold firm.
  | selling_up
  // The book's first orders will come in that July or later, whether or not a sale was chosen.
  | too_late
  | on_offer(last: Month?)
  // A sale has been chosen, but the book isn't out.
  | waiting(last: Month?)
  | running(last: Month)

pub fn state(book: Book, now: Month) -> State {
  if now >= selling_up_month { return :selling_up }

  // A sale that's on offer is worked out as if it were chosen now.
  chosen = if book.terms(now) is :firm { book.chose_firm_in } else { none }
  start = book.firm_start(chosen else now, now)
  if start >= selling_up_month { return :too_late }

  last = last_firm_month(start)
  if chosen is not none and book.published_in is not none { return :running(last) }

  // With nothing at the printer, the last month is only known if June would cut it short anyway.
  is_known = book.first_orders_in(now) is not none or last + 1 == selling_up_month
  last_if_known = if is_known { some(last) } else { none }
  if chosen is none { :on_offer(last_if_known) } else { :waiting(last_if_known) }
}
