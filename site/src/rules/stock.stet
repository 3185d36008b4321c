// Every copy of one book that has been printed, and where it is now.
import ./account { Account, Trade }
import ./invoice { Invoice }
import ./units { Copies, Month, Pence }

pub const shop_count = 20
pub type ShopId = Int where 0 <= it < shop_count

pub type Stock {
  pub readonly printed: Copies = 0,
  pub readonly in_warehouse: Copies = 0,
  pub readonly pulped: Copies = 0,

  // These were sold to a dealer, so they're on no shop's account and have no way back.
  pub readonly remaindered: Copies = 0,
  pub readonly accounts: List<Account>,
  pub readonly paid: Pence = 0,
  pub readonly refunded: Pence = 0,
}
  claim @accounts.size == shop_count
  claim @printed
    == @in_warehouse + @accounts.sum(account => account.copies_out()) + @remaindered + @pulped
  claim @paid == @accounts.sum(account => account.paid)
  claim @refunded == @accounts.sum(account => account.refunded)

pub type Whereabouts {
  pub in_warehouse: Int,
  pub in_transit: Int,
  internal in_shops: Int,
  internal sold: Int,
  pub remaindered: Int,
  pub pulped: Int,
}

pub fn Stock.new() -> Stock { Stock { accounts: List.filled(shop_count, Account()) } }

pub spec fn Stock.copies_sold(self) -> Int { @accounts.sum(account => account.sold) }

pub spec fn Stock.earned(self) -> Int { @accounts.sum(account => account.earned) }

pub fn Stock.whereabouts(self) -> Whereabouts {
  // Every printed copy is in the warehouse, in transit, in a shop, sold or pulped. Those sold to
  // readers are counted apart from those sold to the dealer.
  claim @printed
    == result.in_warehouse
      + result.in_transit
      + result.in_shops
      + result.sold
      + result.remaindered
      + result.pulped

  // Each is counted where it is. A van is in transit whichever way it's going.
  claim result.in_warehouse == @in_warehouse and result.pulped == @pulped
  claim result.remaindered == @remaindered
  claim result.in_transit == @accounts.sum(account => account.arriving + account.returning)
  claim result.in_shops == @accounts.sum(account => account.on_shelf)
  claim result.sold == @accounts.sum(account => account.sold)

  var in_transit = 0, in_shops = 0, sold = 0
  for at, account in @accounts {
    invariant in_transit + in_shops + sold == @accounts[..at].sum(done => done.copies_out())

    in_transit += account.arriving + account.returning
    in_shops += account.on_shelf
    sold += account.sold
  }

  Whereabouts {
    in_warehouse: @in_warehouse,
    in_transit,
    in_shops,
    sold,
    remaindered: @remaindered,
    pulped: @pulped,
  }
}

pub fn Stock.receive_printing(edit self, copies: Copies) {
  claim @printed == old @printed + copies and @in_warehouse == old @in_warehouse + copies
  claim @accounts == old @accounts

  @printed += copies
  @in_warehouse += copies
}

pub fn Stock.pulp(edit self, copies: Copies) {
  require copies <= @in_warehouse
  claim @pulped == old @pulped + copies and @in_warehouse == old @in_warehouse - copies
  claim @accounts == old @accounts

  @in_warehouse -= copies
  @pulped += copies
}

pub fn Stock.remainder(edit self, copies: Copies) {
  require copies <= @in_warehouse
  claim @remaindered == old @remaindered + copies and @in_warehouse == old @in_warehouse - copies
  claim @accounts == old @accounts

  @in_warehouse -= copies
  @remaindered += copies
}

// Whether nothing has been printed, remaindered or pulped since `before`, and no other shop has
// been touched.
pub spec fn Stock.differs_only_at(self, before: Stock, shop: ShopId) -> Bool {
  @printed == before.printed
    and @remaindered == before.remaindered
    and @pulped == before.pulped
    and every id in 0..shop_count { id == shop or @accounts[id] == before.accounts[id] }
}

pub fn Stock.send(edit self, shop: ShopId, copies: Copies, invoice: Invoice) {
  require copies <= @in_warehouse
  claim @differs_only_at(old self, shop) and @in_warehouse == old @in_warehouse - copies
  claim @accounts[shop].has_bought(old @accounts[shop], copies)
  claim @paid == old @paid + copies * invoice.trade_price and @refunded == old @refunded

  @in_warehouse -= copies
  @accounts[shop].buy(copies, invoice)
  @paid += copies * invoice.trade_price
}

// Ends the journeys to and from one shop, and returns what came back.
pub fn Stock.unload(edit self, shop: ShopId) -> Trade {
  claim @differs_only_at(old self, shop) and @in_warehouse == old @in_warehouse + result.copies
  claim @paid == old @paid and @refunded == old @refunded + result.money

  back = @accounts[shop].unload()
  @in_warehouse += back.copies
  @refunded += back.money
  back
}

pub fn Stock.sell(edit self, shop: ShopId, readers: Copies) -> Copies {
  claim @differs_only_at(old self, shop)
  claim result == min(readers, old @accounts[shop].on_shelf)

  @accounts[shop].sell(readers)
}

pub fn Stock.send_back(edit self, shop: ShopId, unwanted: Copies, now: Month) -> Copies {
  claim @differs_only_at(old self, shop)

  @accounts[shop].send_back(unwanted, now)
}
