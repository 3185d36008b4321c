// What the shops could ask back. It's told in three sums, none of which counts a firm copy:
//
//   held     What shops have paid on sale or return, less their refunds. It's on the invoices, so
//            the player may know it.
//   earned   The part of that which is for copies that readers have bought, and is yours for good.
//            Each Account keeps count of it, and each month's Figures have that month's share.
//   owed     The rest, which is for the copies in shops or in transit. It could all be asked back.
//
// So held == earned + owed. The valuation takes off what's owed. That would give away this year's
// sales, so during a game the player is shown knowledge.most_to_refund in its place: what's held,
// less only what was earned in the years that are out.
//
// The spec functions define these for the claims. The code adds them up in its own way, so that one
// slip can't change both.
import ./book { Book }
import ./consignment { Consignment }

spec fn held_for(parcel: Consignment) -> Int {
  if parcel.terms is :sale_or_return {
    (parcel.copies - parcel.returned) * parcel.trade_price
  } else {
    0
  }
}

pub spec fn owed_for(parcel: Consignment) -> Int {
  if parcel.terms is :firm {
    0
  } else {
    parcel.paid - parcel.refunded - parcel.sold * parcel.trade_price
  }
}

pub spec fn held(book: Book) -> Int {
  book.stock.accounts.sum(account => account.parcels.sum(held_for))
}

pub spec fn owed(book: Book) -> Int {
  book.stock.accounts.sum(account => account.parcels.sum(owed_for))
}

pub proof fn held_is_earned_or_owed(book: Book) {
  claim held(book) == book.stock.earned() + owed(book)

  prove every account in book.stock.accounts {
    account.parcels.sum(held_for) == account.earned + account.parcels.sum(owed_for)
  }
}

pub fn add_up_held(book: Book) -> Int {
  claim result == held(book)

  book.stock.accounts.sum(account => account.parcels.sum(it => if it.terms is :firm {
    0
  } else {
    it.paid - it.refunded
  }))
}

pub fn add_up_owed(book: Book) -> Int {
  claim result == owed(book)

  book.stock.accounts.sum(account => account.parcels.sum(refundable))
}

// What's owed for one parcel.
fn refundable(parcel: Consignment) -> Int {
  // Stuffing the shops at the last minute gains nothing, since only a sale is left paid for.
  // Every firm copy is a sale.
  claim parcel.paid - parcel.refunded - result
    == (if parcel.terms is :firm { parcel.copies } else { parcel.sold }) * parcel.trade_price

  if parcel.terms is :firm { return 0 }
  (parcel.arriving + parcel.on_shelf + parcel.returning) * parcel.trade_price
}
