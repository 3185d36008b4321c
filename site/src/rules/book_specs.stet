// The spec functions and the lemma that the claims about a book use. None of this runs.
part of book

// Whether this is `before` after the trade of the month `now`.
pub spec fn Book.has_traded(self, before: Book, rule: PriceRule, now: Month) -> Bool {
  opaque

  // New copies come only from the printings that are due, and none is remaindered or pulped.
  due = before.printings.filter(printing => printing.ordered_in + printing.run.months == now + 1)
  @stock.printed == before.stock.printed + due.sum(printing => printing.run.copies)
    and @stock.remaindered == before.stock.remaindered
    and @stock.pulped == before.stock.pulped
    and (@manuscript, @printings, @cover_price)
      == (before.manuscript, before.printings, before.cover_price)
    and @chose_firm_in == before.chose_firm_in
    and @remainders == before.remainders
    and @stock.paid == before.stock.paid + @latest.sum(shop => shop.takings)
    and @stock.refunded == before.stock.refunded + @latest.sum(shop => shop.refunds)
    and if @stock.printed == 0 {
      self == before
    } else {
      @published_in == some(before.published_in else now)
        and @shops_have_traded(before, now)
        and @has_drawn_readers(before, rule, now)
        and @has_sent_all_it_can()
        and @has_shared_fairly()
        and @has_added_record(before, now)
    }
}

spec fn Book.shops_have_traded(self, before: Book, now: Month) -> Bool {
  was_on_sale = before.published_in is not none
  terms = before.terms_due(now)
  every id in 0..shop_count {
    @at_shop(id).has_traded(before.at_shop(id), was_on_sale, before.invoice_due(id, terms, now))
  }
}

spec fn Book.has_drawn_readers(self, before: Book, rule: PriceRule, now: Month) -> Bool {
  opaque

  age = before.age_in(now) else return @latest.all(shop => shop.readers == 0)
  every id in 0..shop_count {
    before.is_readership(@latest[id].readers, id, rule, age, now)
  }
}

// A shop gets just the readers that it would if the whole town went by the price that it shows. It
// loses a quarter of them in the month of the latest remainder and the next five.
spec fn Book.is_readership(
  self,
  readers: Int,
  id: ShopId,
  rule: PriceRule,
  age: Month,
  now: Month,
) -> Bool {
  usual = @readers_if_known(id, @price_shown(id, rule), age, now) else return false
  has_dealer = @remainders.last() is some(sale) and now <= sale.month + 5
  usual - readers == if has_dealer { usual / 4 } else { 0 }
}

// A claim can only use a call that might overflow if its result is optional.
fn Book.readers_if_known(self, id: ShopId, price: CoverPrice, age: Month, now: Month) -> Copies? {
  @readers_at(price, age, now)[id]
}

// The price on a shop's oldest copy, counting those on the van. With none, or under the old rule,
// it's the price of the day.
spec fn Book.price_shown(self, id: ShopId, rule: PriceRule) -> CoverPrice {
  parcels = @stock.accounts[id].parcels
  oldest = parcels.first_where(it => it.copies > it.sold + it.returning + it.returned)
  if rule is :on_the_copy and oldest is some(parcel) { parcel.cover_price } else { @cover_price }
}

pub spec fn Book.at_shop(self, id: ShopId) -> ShopMonth {
  ShopMonth { account: @stock.accounts[id], memory: @buyers[id].memory(), figures: @latest[id] }
}

// A firm sale covers the month in which it was chosen or the book came out, whichever is later, and
// the next five. None goes beyond June of year 5.
pub spec fn Book.terms_due(self, now: Month) -> Terms {
  is_firm = @chose_firm_in is some(chosen)
    and (now <= chosen + 5 or if @published_in is some(first) { now <= first + 5 })
  if is_firm and now < 4 * 12 + 6 { :firm } else { :sale_or_return }
}

// A shop pays the cover price of the day, less its own discount, and five points more if it's firm.
spec fn Book.invoice_due(self, id: ShopId, terms: Terms, now: Month) -> Invoice {
  discount = Shop.all[id].discount + if terms is :firm { 5 } else { 0 }
  trade_price = @cover_price.pence - @cover_price.pence * discount / 100
  Invoice { sent_in: now, terms, trade_price, cover_price: @cover_price }
}

// No shop goes short while there are copies in the warehouse.
spec fn Book.has_sent_all_it_can(self) -> Bool {
  @stock.in_warehouse == 0 or every shop in @latest { shop.sent == shop.ordered }
}

// A short supply is shared in proportion to the orders.
spec fn Book.has_shared_fairly(self) -> Bool {
  opaque

  (sent, ordered) = (@latest.sum(shop => shop.sent), @latest.sum(shop => shop.ordered))
  sent >= ordered or every shop in @latest { is_fair_share(shop.sent, sent, shop.ordered, ordered) }
}

// Earlier records stand, and the new one has the shops' figures, shelves and terms.
spec fn Book.has_added_record(self, before: Book, now: Month) -> Bool {
  record = @history.last() else return false
  @history == before.history + [record]
    and record.figures.is_total_of(@latest)
    and record.terms == before.terms_due(now)
    and record.copies.in_shops == @stock.accounts.sum(account => account.on_shelf)
}

// Whether the book has one record for each month from its publication up to `now`, and no others.
pub spec fn Book.is_recorded_until(self, now: Int) -> Bool {
  first = @published_in else return @history.is_empty()
  first < now
    and @history.size == now - first
    and every i, record in @history { record.month == first + i }
}

// Whether the records add up to the money and the sales, and end with the shops' own figures.
pub spec fn Book.records_agree(self) -> Bool {
  @history.sum(record => record.figures.takings) == @stock.paid
    and @history.sum(record => record.figures.refunds) == @stock.refunded
    and @history.sum(record => record.figures.sold) == @stock.copies_sold()
    and @history.sum(record => record.figures.earned) == @stock.earned()
    and if @history.last() is some(record) { record.figures.is_total_of(@latest) }
}

// What the latest month's figures say that the shops paid, less their refunds.
pub spec fn Book.latest_takings(self) -> Int {
  @latest.sum(shop => shop.takings) - @latest.sum(shop => shop.refunds)
}

// Whether the two differ at most in what the player decides: the printings, the campaign, the
// price, the firm sale and the copies that are remaindered or pulped.
pub spec fn Book.has_trade_of(self, other: Book) -> Bool {
  self == Book {
    ..other,
    printings: @printings,
    campaign: @campaign,
    cover_price: @cover_price,
    chose_firm_in: @chose_firm_in,
    remainders: @remainders,
    stock: @stock,
  }
    and @stock.printed == other.stock.printed
    and @stock.accounts == other.stock.accounts
}

spec fn Book.differs_only_in_shops(self, before: Book) -> Bool {
  identical(self, Book { ..before, stock: @stock, buyers: @buyers, latest: @latest })
    and @stock.printed == before.stock.printed
    and @stock.remaindered == before.stock.remaindered
    and @stock.pulped == before.stock.pulped
}

proof fn shops_complete_the_month(before: Book, midway: Book, after: Book, now: Month) {
  require every id in 0..shop_count {
    midway.at_shop(id).has_opened(before.at_shop(id), before.published_in is not none, now)
  }

  require every id in 0..shop_count {
    terms = before.terms_due(now)
    after.at_shop(id).has_ordered(midway.at_shop(id), before.invoice_due(id, terms, now))
  }

  claim after.shops_have_traded(before, now)

  was_on_sale = before.published_in is not none
  terms = before.terms_due(now)
  prove every id in 0..shop_count {
    after.at_shop(id)
      .has_traded(before.at_shop(id), was_on_sale, before.invoice_due(id, terms, now))
  } by {
    (first, second, third) = (before.at_shop(id), midway.at_shop(id), after.at_shop(id))
    halves_make_a_month(first, second, third, was_on_sale, before.invoice_due(id, terms, now))
  }
}
