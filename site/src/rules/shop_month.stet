// What a month has to do at one shop. This is only for the proofs, which show that every shop keeps
// it for every book.
import ./account { Account }
import ./choices { Terms }
import ./figures { Figures }
import ./invoice { Invoice }
import ./memory { Memory }
import ./units { Month }

// One shop's part in one book, and what the latest month's figures say of it.
pub spec data ShopMonth { account: Account, memory: Memory, figures: Figures }

// Each copy moves on to the next place, and the figures count just the copies that moved.
spec fn ShopMonth.has_moved_copies(self, before: ShopMonth) -> Bool {
  on_sale = before.account.on_shelf + before.account.arriving
  @figures.returned == before.account.returning
    and @figures.sold == min(@figures.readers, on_sale)
    and @account.sold == before.account.sold + @figures.sold
    and @account.on_shelf == on_sale - @figures.sold - @figures.sent_back
    and @account.returning == @figures.sent_back
    and @account.arriving == @figures.sent
}

// The refund in the figures is the one that the account paid out, with each copy at the price on
// its own invoice.
spec fn ShopMonth.is_refunded(self, before: ShopMonth) -> Bool {
  @figures.refunds == before.account.parcels.sum(parcel => parcel.returning * parcel.trade_price)
    and @account.refunded == before.account.refunded + @figures.refunds
}

// What was sent is on one new invoice, which is paid. The older invoices stand.
spec fn ShopMonth.is_charged(self, before: ShopMonth, invoice: Invoice) -> Bool {
  @figures.takings == @figures.sent * invoice.trade_price
    and @account.paid == before.account.paid + @figures.takings
    and @account.has_added_invoice(before.account, @figures.sent, invoice)
}

// The shop's memory once it has counted its own sales and shelf. There are none to count in the
// month that a book first goes out.
spec fn ShopMonth.recall(self, before: ShopMonth, was_on_sale: Bool) -> Memory {
  if not was_on_sale { return before.memory }
  before.memory.after_sales(@figures.sold, @account.on_shelf + @figures.sent_back)
}

// It sends back what that memory says is spare, as far as it has copies that are old enough.
spec fn ShopMonth.is_cleared_by(self, memory: Memory, now: Month) -> Bool {
  spare = memory.surplus(@account.on_shelf + @figures.sent_back)
  @figures.sent_back == min(spare, @account.returnable(now) + @figures.sent_back)
}

// It orders by that memory and its own shelf, is sent no more, and remembers what it was sent.
spec fn ShopMonth.is_ordered_by(self, memory: Memory, terms: Terms) -> Bool {
  @figures.ordered == memory.order(@account.on_shelf, terms)
    and @figures.sent <= @figures.ordered
    and @memory == memory.after_delivery(@figures.ordered, @figures.sent)
}

// The whole month, which is the one that `invoice` is dated. Shops order from their own sales and
// past shortages, and learn nothing else.
pub spec fn ShopMonth.has_traded(
  self,
  before: ShopMonth,
  was_on_sale: Bool,
  invoice: Invoice,
) -> Bool {
  opaque

  @has_moved_copies(before)
    and @is_refunded(before)
    and @is_charged(before, invoice)
    and @is_cleared_by(@recall(before, was_on_sale), invoice.sent_in)
    and @is_ordered_by(@recall(before, was_on_sale), invoice.terms)
}

// The month's first half, in which the shop sells and sends back, but hasn't yet ordered.
pub spec fn ShopMonth.has_opened(self, before: ShopMonth, was_on_sale: Bool, now: Month) -> Bool {
  opaque

  @figures.sent == 0
    and @has_moved_copies(before)
    and @is_refunded(before)
    and @account.paid == before.account.paid
    and @account.has_invoices_of(before.account)
    and @memory == @recall(before, was_on_sale)
    and @is_cleared_by(@memory, now)
}

// The second half, in which it orders and is sent what can be spared.
pub spec fn ShopMonth.has_ordered(self, before: ShopMonth, invoice: Invoice) -> Bool {
  opaque

  (ordered, sent, takings) = (@figures.ordered, @figures.sent, @figures.takings)
  @figures == Figures { ..before.figures, ordered, sent, takings }
    and @account.has_bought(before.account, sent)
    and @account.returnable(invoice.sent_in) == before.account.returnable(invoice.sent_in)
    and @is_charged(before, invoice)
    and @is_ordered_by(before.memory, invoice.terms)
}

pub proof fn halves_make_a_month(
  before: ShopMonth,
  midway: ShopMonth,
  after: ShopMonth,
  was_on_sale: Bool,
  invoice: Invoice,
) {
  require midway.has_opened(before, was_on_sale, invoice.sent_in)
    and after.has_ordered(midway, invoice)
  claim after.has_traded(before, was_on_sale, invoice)
}
