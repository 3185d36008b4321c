// A consignment is one parcel of one book, sent to one shop on one invoice.
// Its copies stay on its record for good, which is how a return finds the price that was paid.
import ./choices { CoverPrice, Terms }
import ./invoice { Invoice }
import ./units { Copies, Month, Pence }

// A shop has to give a parcel this long before it may send any of it back.
pub const months_before_return = 3

pub type Consignment {
  // These four are its Invoice. Keeping that whole in every parcel made a late move 5% slower.
  pub readonly sent_in: Month,
  pub readonly terms: Terms,
  pub readonly trade_price: Pence,
  pub readonly cover_price: CoverPrice,

  pub readonly copies: Copies,
  pub readonly arriving: Copies,
  internal readonly on_shelf: Copies = 0,
  internal readonly sold: Copies = 0,
  pub readonly returning: Copies = 0,
  pub readonly returned: Copies = 0,
  pub readonly paid: Pence,
  pub readonly refunded: Pence = 0,
}
  claim @copies == @arriving + @on_shelf + @sold + @returning + @returned
  // A copy is refunded at exactly the price that was paid for it.
  claim @paid == @copies * @trade_price and @refunded == @returned * @trade_price
  // A copy that was sold firm never comes back, and is never refunded.
  claim if @terms is :firm { @returning == 0 and @returned == 0 and @refunded == 0 }

pub fn Consignment.new(copies: Copies, invoice: Invoice) -> Consignment {
  claim result.copies == copies and result.arriving == copies and result.invoice() == invoice

  Invoice { sent_in, terms, trade_price, cover_price } = invoice
  paid = copies * trade_price
  Consignment { sent_in, terms, trade_price, cover_price, copies, arriving: copies, paid }
}

pub spec fn Consignment.invoice(self) -> Invoice {
  Invoice { sent_in: @sent_in, terms: @terms, trade_price: @trade_price, cover_price: @cover_price }
}

// Whether this is the same parcel as `other`, wherever its copies have got to since. Those that
// were sold are still sold.
pub spec fn Consignment.is_later_state_of(self, other: Consignment) -> Bool {
  @invoice() == other.invoice() and @copies == other.copies and @sold >= other.sold
}

// The copies on the road reach the end of their journey, and those that came back are refunded.
pub fn Consignment.unload(edit self) {
  claim @is_later_state_of(old self) and @sold == old @sold
  claim @on_shelf == old (@on_shelf + @arriving) and @returned == old (@returned + @returning)

  @on_shelf += @arriving
  @arriving = 0
  @refunded += @returning * @trade_price
  @returned += @returning
  @returning = 0
}

// Returns how many of the readers got a copy.
pub fn Consignment.sell(edit self, readers: Copies) -> Copies {
  claim @is_later_state_of(old self)
  claim result == min(readers, old @on_shelf) and @sold == old @sold + result

  copies = min(readers, @on_shelf)
  @on_shelf -= copies
  @sold += copies
  copies
}

// Puts up to `unwanted` copies on the road back, and returns how many went.
pub fn Consignment.send_back(edit self, unwanted: Copies, now: Month) -> Copies {
  claim @is_later_state_of(old self)
  claim @returning == old @returning + result and @sold == old @sold
  claim result
    == if @terms is :firm or now - @sent_in < 3 { 0 } else { min(unwanted, old @on_shelf) }

  if @terms is :firm or now - @sent_in < months_before_return { return 0 }
  copies = min(unwanted, @on_shelf)
  @on_shelf -= copies
  @returning += copies
  copies
}
