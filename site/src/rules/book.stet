// One title on the publisher's list, and what a month of trade does to it.
import ./buyer { Buyer }
import ./choices {
  Campaign, CoverPrice, PriceRule, PrintRun, Printing, Publicity, Remainder, Terms, last_firm_month,
  remainder_months,
}
import ./figures { Figures }
import ./invoice { Invoice }
import ./manuscripts { Manuscript }
import ./memory { Memory }
import ./rationing { is_fair_share, ration }
import ./shop_month { ShopMonth, halves_make_a_month }
import ./shops { Shop }
import ./stock { ShopId, Stock, Whereabouts, shop_count }
import ./units { Copies, Month }

part book_specs

pub data Record {
  month: Month,
  figures: Figures,
  copies: Whereabouts,
  was_promoted: Bool,
  terms: Terms,
}

pub type Book {
  pub readonly manuscript: Manuscript,
  pub readonly stock: Stock = Stock(),
  pub readonly cover_price: CoverPrice = :standard,
  pub readonly printings: List<Printing> = [],
  pub readonly campaign: Campaign? = none,

  // The month in which a firm sale was last chosen, which may be before the book was out.
  pub readonly chose_firm_in: Month? = none,
  pub readonly remainders: List<Remainder> = [],

  // The month in which the first copies left for the shops.
  pub readonly published_in: Month? = none,
  pub readonly history: List<Record> = [],

  // Last month's figures, for each shop.
  pub readonly latest: List<Figures> = List.filled(shop_count, Figures {}),
  buyers: List<Buyer>,
}
  claim @buyers.size == shop_count and @latest.size == shop_count
  claim @stock.remaindered == @remainders.sum(sale => sale.copies)

  // A book is out as soon as it has copies, and until then the shops have had nothing to do with
  // it.
  claim (@published_in is none) == (@stock.printed == 0)
  claim if @published_in is none {
    every id in 0..shop_count {
      @stock.accounts[id].parcels.is_empty() and @latest[id] == Figures {}
    }
  }

pub fn Book.new(manuscript: Manuscript) -> Book {
  claim result.stock.printed == 0 and result.net_takings() == 0
  claim result.manuscript == manuscript
  claim result.chose_firm_in is none and result.remainders.is_empty()

  // A shop's first guess goes by the author's fame, and not by the book's hidden appeal.
  claim every id, shop in Shop.all {
    pace = manuscript.fame.reach * shop.share / 100 * 10
    result.at_shop(id).memory == Memory { greed: shop.greed, pace, alarm: 0 }
  }

  reach = manuscript.fame.reach
  Book { manuscript, buyers: Shop.all.map(shop => Buyer(shop.greed, reach * shop.share / 100)) }
}

pub fn Book.title(self) -> Str { @manuscript.work.title }

pub fn Book.last_month(self) -> Figures {
  claim result.is_total_of(@latest)

  figures.total(@latest)
}

pub fn Book.at_printer(self, now: Month) -> List<Printing> {
  @printings.filter(printing => printing.due() >= now).sorted_by(printing => printing.due())
}

pub fn Book.needs_printing(self, now: Month) -> Bool {
  @stock.in_warehouse == 0 and @at_printer(now).is_empty()
}

// How long the warehouse would last if the last three months' orders kept up.
pub fn Book.months_of_stock(self) -> Int? {
  recent = @history[max(0, @history.size - 3)..]
  ordered = recent.sum(record => record.figures.ordered)
  if ordered == 0 { none } else { @stock.in_warehouse * recent.size / ordered }
}

// The age is 0 in the book's first month on the shelves, and none before then.
pub fn Book.age_in(self, month: Month) -> Month? { Month.of(month - try @published_in - 1) }

// What the shops have paid for this book, less what they've been refunded.
pub fn Book.net_takings(self) -> Int { @stock.paid - @stock.refunded }

// The month of the book's first orders, past or to come. There's none until it goes to the printer.
pub fn Book.first_orders_in(self, now: Month) -> Month? {
  @published_in else @at_printer(now).first()?.due()
}

// The first month of a firm sale that's chosen in `chosen`, which waits for a book that isn't out.
// With nothing at the printer, it's the soonest that the sale could start.
pub fn Book.firm_start(self, chosen: Month, now: Month) -> Month {
  max(chosen, @first_orders_in(now) else now)
}

// The terms of this month's orders.
pub fn Book.terms(self, now: Month) -> Terms {
  claim result == @terms_due(now)

  chosen = @chose_firm_in else return :sale_or_return
  if now <= last_firm_month(@firm_start(chosen, now)) { :firm } else { :sale_or_return }
}

// The last month in which the dealer's copies take readers, if they're taking any now.
pub fn Book.undercut_until(self, now: Month) -> Month? {
  last = try @remainders.last()?.month + remainder_months - 1
  if now <= last { last } else { none }
}

pub fn Book.order_printing(edit self, run: PrintRun, now: Month) {
  @printings.push(Printing { run, ordered_in: now })
}

pub fn Book.promote(edit self, publicity: Publicity) { @campaign = Campaign { publicity } }

pub fn Book.reprice(edit self, price: CoverPrice) { @cover_price = price }

pub fn Book.sell_firm(edit self, now: Month) { @chose_firm_in = now }

pub fn Book.pulp(edit self, copies: Copies) {
  require copies <= @stock.in_warehouse

  @stock.pulp(copies)
}

pub fn Book.remainder(edit self, copies: Copies, now: Month) {
  require copies <= @stock.in_warehouse

  @stock.remainder(copies)
  @remainders.push(Remainder { month: now, copies })
}

pub fn Book.trade(edit self, rule: PriceRule, now: Month) {
  proved require @is_recorded_until(now) and @records_agree()
  claim @is_recorded_until(now + 1) and @records_agree()
  claim @has_traded(old self, rule, now)

  readers = if @age_in(now) is some(age) { some(@readers(rule, age, now)) } else { none }
  terms = @terms(now)
  @stock.receive_printing(@copies_due(now))
  if @stock.printed == 0 { return }
  if @published_in is none { @published_in = now }

  was_promoted = @campaign is not none and @age_in(now) is not none
  if readers is some(by_shop) { @open_shops(by_shop, now) }
  spec midway = self
  @fill_orders(terms, now)
  proof shops_complete_the_month(old self, midway, self, now)
  prove @stock.earned() == old @stock.earned() + @latest.sum(shop => shop.earned)
  if was_promoted { @count_down_campaign() }
  @history.push(Record {
    month: now,
    figures: @last_month(),
    copies: @stock.whereabouts(),
    was_promoted,
    terms,
  })
}

pub fn Book.copies_due(self, month: Month) -> Copies {
  @printings.sum(printing => if printing.due() == month { printing.run.copies } else { 0 })
}

// How many readers come into each shop this month, given the price that they go by there, and
// less any who buy from the dealer.
fn Book.readers(self, rule: PriceRule, age: Month, now: Month) -> List<Copies> {
  claim result.size == shop_count
  claim every id in 0..shop_count { @is_readership(result[id], id, rule, age, now) }

  prices = @stock.accounts.map(account => match rule {
    :on_the_copy => account.oldest_cover() else @cover_price
    :of_the_day => @cover_price
  })

  // Most months have only one price in use, and the others aren't worth working out.
  by_price =
    CoverPrice.all.map(price => if prices.has(price) { @readers_at(price, age, now) } else { [] })
  is_undercut = @undercut_until(now) is not none
  List.filled_by(shop_count, id => {
    readers = by_price[Int(prices[id])][id]
    if is_undercut { readers - readers / 4 } else { readers }
  })
}

// How many would come into each shop if they all went by `price`.
fn Book.readers_at(self, price: CoverPrice, age: Month, now: Month) -> List<Copies> {
  boost = @campaign?.publicity.boost else 0
  @manuscript.appeal.readers_by_shop(age, now, price.pull * (100 + boost) / 100)
}

// The vans arrive, readers buy what they can find, and each shop packs up what it can't sell.
fn Book.open_shops(edit self, readers: [Copies], now: Month) {
  proved require @published_in is not none and readers.size == shop_count
  claim @differs_only_in_shops(old self)
  claim every id in 0..shop_count { @at_shop(id).has_opened(old @at_shop(id), true, now) }
  claim every id in 0..shop_count { @latest[id].readers == readers[id] }
  claim @stock.copies_sold() == old @stock.copies_sold() + @latest.sum(shop => shop.sold)
  claim @stock.earned() == old @stock.earned() + @latest.sum(shop => shop.earned)
  claim @stock.paid == old @stock.paid
  claim @stock.refunded == old @stock.refunded + @latest.sum(shop => shop.refunds)

  for shop in 0..shop_count {
    invariant every id in 0..shop { @at_shop(id).has_opened(old @at_shop(id), true, now) }
    invariant every id in 0..shop { @latest[id].readers == readers[id] }
    invariant @stock.refunded == old @stock.refunded + @latest[..shop].sum(done => done.refunds)
    invariant @stock.copies_sold()
      == old @stock.copies_sold() + @latest[..shop].sum(done => done.sold)
    invariant @stock.earned() == old @stock.earned() + @latest[..shop].sum(done => done.earned)
    invariant every id in shop..shop_count { @at_shop(id) == old @at_shop(id) }

    @open_shop(shop, readers[shop], now)
  }
}

fn Book.open_shop(edit self, shop: ShopId, readers: Copies, now: Month) {
  proved require @published_in is not none
  claim @differs_only_in_shops(old self)
  claim @at_shop(shop).has_opened(old @at_shop(shop), true, now)
  claim @latest[shop].readers == readers
  claim every id in 0..shop_count { id == shop or @at_shop(id) == old @at_shop(id) }
  claim @latest[..shop] == (old @latest)[..shop] and @stock.paid == old @stock.paid
  claim @stock.refunded == old @stock.refunded + @latest[shop].refunds
  claim @stock.copies_sold() == old @stock.copies_sold() + @latest[shop].sold
  claim @stock.earned() == old @stock.earned() + @latest[shop].earned

  back = @stock.unload(shop)
  earned_before = @stock.accounts[shop].earned
  sold = @stock.sell(shop, readers)
  earned = @stock.accounts[shop].earned - earned_before
  unsold = @stock.accounts[shop].on_shelf
  @buyers[shop].note_sales(sold, unsold)
  sent_back = @stock.send_back(shop, @buyers[shop].surplus(unsold), now)
  @latest[shop] = Figures {
    readers,
    sold,
    earned,
    sent_back,
    returned: back.copies,
    refunds: back.money,
  }
}

// An order that can't be filled lapses, and the shop asks again next month.
fn Book.fill_orders(edit self, terms: Terms, now: Month) {
  proved require @published_in is not none
  claim @differs_only_in_shops(old self)
  claim every id in 0..shop_count {
    @at_shop(id).has_ordered(old @at_shop(id), @invoice_due(id, terms, now))
  }

  claim @stock.paid == old @stock.paid + @latest.sum(shop => shop.takings)
  claim @stock.refunded == old @stock.refunded and @stock.copies_sold() == old @stock.copies_sold()
  claim @latest.sum(shop => shop.sold) == old @latest.sum(shop => shop.sold)
  claim @latest.sum(shop => shop.refunds) == old @latest.sum(shop => shop.refunds)
  claim @latest.sum(shop => shop.earned) == old @latest.sum(shop => shop.earned)
  claim @stock.earned() == old @stock.earned()
  claim every id in 0..shop_count { @latest[id].readers == old @latest[id].readers }
  claim @has_sent_all_it_can() and @has_shared_fairly()

  orders = List.filled_by(shop_count, id => @buyers[id].order(@stock.accounts[id].on_shelf, terms))
  shares = ration(@stock.in_warehouse, orders)
  for id, sent in shares {
    invariant every done in 0..id {
      @at_shop(done).has_ordered(old @at_shop(done), @invoice_due(done, terms, now))
    }

    invariant @stock.paid == old @stock.paid + @latest[..id].sum(done => done.takings)
    invariant @stock.in_warehouse == old @stock.in_warehouse - shares[..id].sum()
    invariant every done in 0..id {
      @latest[done].sent == shares[done] and @latest[done].ordered == orders[done]
    }

    invariant every next in id..shop_count { @at_shop(next) == old @at_shop(next) }

    @supply_shop(id, orders[id], sent, terms, now)
  }
}

fn Book.supply_shop(
  edit self,
  shop: ShopId,
  ordered: Copies,
  sent: Copies,
  terms: Terms,
  now: Month,
) {
  proved require @published_in is not none
  proved require sent
    <= ordered
    == @buyers[shop].memory().order(@stock.accounts[shop].on_shelf, terms)
  claim @differs_only_in_shops(old self)
  claim @at_shop(shop).has_ordered(old @at_shop(shop), @invoice_due(shop, terms, now))
  claim every id in 0..shop_count { id == shop or @at_shop(id) == old @at_shop(id) }
  claim @latest[..shop] == (old @latest)[..shop]
  claim @latest[shop].ordered == ordered and @latest[shop].sent == sent
  claim @latest.sum(it => it.sold) == old @latest.sum(it => it.sold)
  claim @latest.sum(it => it.refunds) == old @latest.sum(it => it.refunds)
  claim @latest.sum(it => it.earned) == old @latest.sum(it => it.earned)
  claim @stock.earned() == old @stock.earned()
  claim @stock.paid == old @stock.paid + @latest[shop].takings
  claim @stock.refunded == old @stock.refunded and @stock.copies_sold() == old @stock.copies_sold()
  claim @stock.in_warehouse == old @stock.in_warehouse - sent

  trade_price = Shop.all[shop].trade_price(@cover_price.pence, terms)
  @stock.send(shop, sent, Invoice { sent_in: now, terms, trade_price, cover_price: @cover_price })
  @buyers[shop].note_delivery(ordered, sent)
  @latest[shop] = Figures { ..@latest[shop], ordered, sent, takings: sent * trade_price }
}

fn Book.count_down_campaign(edit self) {
  running = @campaign else return
  months_left = running.months_left - 1
  @campaign = if months_left > 0 { Campaign { ..running, months_left } } else { none }
}
