// One shop's account for one book: every parcel that it has been sent, oldest first, and their
// totals.
import ./choices { CoverPrice }
import ./consignment { Consignment }
import ./invoice { Invoice }
import ./units { Copies, Month, Pence }

pub type Account {
  pub readonly parcels: List<Consignment> = [],
  pub readonly arriving: Copies = 0,
  internal readonly on_shelf: Copies = 0,
  internal readonly sold: Copies = 0,
  pub readonly returning: Copies = 0,
  pub readonly paid: Pence = 0,
  pub readonly refunded: Pence = 0,
  internal readonly earned: Pence = 0,
}
  claim @arriving == @parcels.sum(parcel => parcel.arriving)
  claim @on_shelf == @parcels.sum(parcel => parcel.on_shelf)
  claim @sold == @parcels.sum(parcel => parcel.sold)
  claim @returning == @parcels.sum(parcel => parcel.returning)
  claim @paid == @parcels.sum(parcel => parcel.paid)
  claim @refunded == @parcels.sum(parcel => parcel.refunded)

  // Money that was paid on sale or return is earned when a reader buys the copy.
  claim @earned == @parcels.sum(it => if it.terms is :firm { 0 } else { it.sold * it.trade_price })

// Some copies that changed hands, and the money that went the other way.
pub data Trade { copies: Copies = 0, money: Pence = 0 }

pub fn Account.new() -> Account { Account {} }

// The copies that have left the warehouse for this shop, and aren't back in it.
pub spec fn Account.copies_out(self) -> Int { @arriving + @on_shelf + @sold + @returning }

// The sale-or-return copies on the shelf that the shop has had for long enough to send back.
pub spec fn Account.returnable(self, now: Month) -> Int { returnable(@parcels, now) }

spec fn returnable(parcels: [Consignment], now: Month) -> Int {
  parcels.sum(parcel => if parcel.terms is :sale_or_return and parcel.sent_in + 3 <= now {
    parcel.on_shelf
  } else {
    0
  })
}

// No invoice has been added, dropped or rewritten since `before`.
pub spec fn Account.has_invoices_of(self, before: Account) -> Bool {
  @parcels.size == before.parcels.size
    and every i in 0..@parcels.size { @parcels[i].is_later_state_of(before.parcels[i]) }
}

// The invoices are those of `before`, and then `invoice` for `copies`, unless that's none.
pub spec fn Account.has_added_invoice(
  self,
  before: Account,
  copies: Copies,
  invoice: Invoice,
) -> Bool {
  count = before.parcels.size
  @parcels.size == count + min(copies, 1)
    and (every i in 0..count { @parcels[i].is_later_state_of(before.parcels[i]) })
    and every added in @parcels[count..] { added.copies == copies and added.invoice() == invoice }
}

// Whether this is `before` with some more copies on their way to it.
pub spec fn Account.has_bought(self, before: Account, copies: Copies) -> Bool {
  @arriving == before.arriving + copies
    and @returning == before.returning
    and @on_shelf == before.on_shelf
    and @sold == before.sold
    and @refunded == before.refunded
    and @earned == before.earned
}

pub fn Account.buy(edit self, copies: Copies, invoice: Invoice) {
  claim @parcels == old @parcels + if copies > 0 { [Consignment(copies, invoice)] } else { [] }
  claim @has_bought(old self, copies) and @has_added_invoice(old self, copies, invoice)
  claim @paid == old @paid + copies * invoice.trade_price
  claim @returnable(invoice.sent_in) == old @returnable(invoice.sent_in)

  if copies == 0 { return }
  @parcels.push(Consignment(copies, invoice))
  @arriving += copies
  @paid += copies * invoice.trade_price
}

// The price on the oldest copy that the shop will have once its van has arrived, if it will have
// any.
pub fn Account.oldest_cover(self) -> CoverPrice? {
  @parcels.first_where(parcel => parcel.on_shelf + parcel.arriving > 0)?.cover_price
}

// What will be refunded when the copies that are on their way back arrive.
pub fn Account.refund_due(self) -> Int {
  @parcels.sum(parcel => parcel.returning * parcel.trade_price)
}

// Unloads the vans at both ends, and returns what reached the warehouse with its refund.
pub fn Account.unload(edit self) -> Trade {
  claim @has_invoices_of(old self)
  claim result.copies == old @returning
  claim result.money == (old @parcels).sum(parcel => parcel.returning * parcel.trade_price)
  claim @arriving == 0 and @returning == 0
  claim @on_shelf == old (@on_shelf + @arriving) and @sold == old @sold
  claim @paid == old @paid and @refunded == old @refunded + result.money
  claim @earned == old @earned

  refund = @refund_due()
  for edit parcel in @parcels { parcel.unload() }
  @on_shelf += replace(edit @arriving, 0)
  @refunded += refund
  Trade { copies: replace(edit @returning, 0), money: refund }
}

// Sells the oldest copies first, and returns how many of the readers got one.
pub fn Account.sell(edit self, readers: Copies) -> Copies {
  claim @has_invoices_of(old self)
  claim result == min(readers, old @on_shelf) and @sold == old @sold + result
  claim @on_shelf == old @on_shelf - result
  claim @arriving == old @arriving and @returning == old @returning
  claim every at, parcel in @parcels {
    parcel.sold == (old @parcels)[at].sold or every older in @parcels[..at] { older.on_shelf == 0 }
  }

  claim @paid == old @paid and @refunded == old @refunded and @earned >= old @earned

  var served: Copies = 0, earned: Pence = 0
  for at, edit parcel in @parcels {
    invariant served == min(readers, (old @parcels)[..at].sum(done => done.on_shelf))
    invariant served == readers or every done in @parcels[..at] { done.on_shelf == 0 }

    copies = parcel.sell(readers - served)
    served += copies
    if parcel.terms is :sale_or_return { earned += copies * parcel.trade_price }
  }

  @on_shelf -= served
  @sold += served
  @earned += earned
  served
}

// Sends back the oldest sale-or-return copies first, and returns how many were old enough to go.
pub fn Account.send_back(edit self, unwanted: Copies, now: Month) -> Copies {
  claim @has_invoices_of(old self)
  claim result == min(unwanted, old @returnable(now)) and @returning == old @returning + result
  claim @returnable(now) == old @returnable(now) - result

  // Which parcel a copy comes from sets its refund, so a newer one waits until the older are empty.
  claim every at, parcel in @parcels {
    parcel.returning == (old @parcels)[at].returning or returnable(@parcels[..at], now) == 0
  }

  claim @on_shelf == old @on_shelf - result
  claim @arriving == old @arriving and @sold == old @sold
  claim @paid == old @paid and @refunded == old @refunded and @earned == old @earned

  var packed: Copies = 0
  for at, edit parcel in @parcels {
    invariant packed == min(unwanted, returnable((old @parcels)[..at], now))
    invariant returnable(@parcels[..at], now) == returnable((old @parcels)[..at], now) - packed

    packed += parcel.send_back(unwanted - packed, now)
  }

  @on_shelf -= packed
  @returning += packed
  packed
}
