import ./readers { Appeal }

fn book_with(appeal: Appeal) -> Book { Book(Manuscript { ..manuscripts.first_novel(0), appeal }) }

fn steady_book() -> Book { book_with(Appeal { splash: 0, fade: 0, steady: 250 }) }

fn Book.trade_through(edit self, first: Month, last: Month) {
  for month in first..=last { @trade(:on_the_copy, month) }
}

fn Book.lifetime(self) -> Figures { figures.total(@history.map(record => record.figures)) }

test "a printing arrives after its months at the printer, and only once" {
  (run, months, copies) = each((PrintRun.tiny, 1, 400), (PrintRun.huge, 5, 10_000))
  var book = steady_book()
  book.order_printing(run, 0)
  for month in 0..8 {
    book.trade(:on_the_copy, month)
    expect book.stock.printed == if month + 1 < months { 0 } else { copies }
  }
}

test "a shortage makes an echo: the same readers, far larger orders, and then returns" {
  var supplied = steady_book(), starved = steady_book()
  supplied.order_printing(:huge, 0)
  starved.order_printing(:tiny, 4)
  starved.order_printing(:huge, 5)
  supplied.trade_through(0, 16)
  starved.trade_through(0, 16)

  expect starved.lifetime().readers == supplied.lifetime().readers
  expect starved.history[5].figures.ordered > 3 * supplied.history[5].figures.ordered
  expect starved.lifetime().returned > 3 * supplied.lifetime().returned
}

test "shops that sell out order the same, however many readers they turned away" {
  var modest = book_with(Appeal { splash: 0, fade: 0, steady: 2000 })
  var enormous = book_with(Appeal { splash: 0, fade: 0, steady: 90_000 })
  modest.order_printing(:tiny, 0)
  enormous.order_printing(:tiny, 0)
  enormous.promote(:posters)
  for month in 0..6 {
    modest.trade(:on_the_copy, month)
    enormous.trade(:on_the_copy, month)
    expect modest.latest.map(shop => shop.ordered) == enormous.latest.map(shop => shop.ordered)
  }
}

test "publicity waits for the launch, and adds its readers for three months" {
  (publicity, more) =
    each((Publicity.reviews, 120), (Publicity.tour, 145), (Publicity.posters, 190))
  var plain = book_with(Appeal { splash: 0, fade: 0, steady: 10_000 })
  plain.order_printing(:medium, 0)
  var promoted = copy plain
  promoted.promote(publicity)
  plain.trade_through(0, 7)
  promoted.trade_through(0, 7)
  expect percent_of_readers(promoted, plain) == [more, more, more, 100, 100]
  expect promoted.history.map(record => record.was_promoted)
    == [false, true, true, true, false, false]
}

test "the cover price changes how many readers come" {
  (price, percent) = each((CoverPrice.bargain, 135), (CoverPrice.premium, 62))
  var plain = book_with(Appeal { splash: 0, fade: 0, steady: 10_000 })
  plain.order_printing(:tiny, 0)
  var repriced = copy plain
  repriced.reprice(price)
  plain.trade_through(0, 1)
  repriced.trade_through(0, 1)
  expect percent_of_readers(repriced, plain) == [percent]
}

// Compares the two books' readers in each month that they were on sale.
fn percent_of_readers(book: Book, base: Book) -> List<Int> {
  List.filled_by(base.history.size - 1, i => {
    whole = base.history[i + 1].figures.readers
    (100 * book.history[i + 1].figures.readers + whole / 2) / whole
  })
}

// A slow model of one shop, which writes what it paid, when and on what terms inside every copy.
data PencilledCopy { paid: Int, cover: CoverPrice, sent_in: Int, is_firm: Bool }

data PencilledShop {
  arriving: List<PencilledCopy> = [],
  shelf: List<PencilledCopy> = [],
  returning: List<PencilledCopy> = [],
}

fn PencilledShop.oldest_copy(self) -> PencilledCopy? { (@shelf + @arriving).first() }

fn PencilledShop.follow(edit self, month: Figures, buyer: Buyer, sent: PencilledCopy) {
  expect month.returned == @returning.size and month.refunds == @returning.sum(it => it.paid)
  @shelf.extend(@arriving)
  expect month.sold == min(month.readers, @shelf.size)
  expect month.earned == @shelf[..month.sold].filter(it => not it.is_firm).sum(it => it.paid)
  @shelf.remove_range(0, month.sold)

  surplus = buyer.surplus(@shelf.size)
  @returning.clear()
  for it in replace(edit @shelf, []) {
    goes_back = @returning.size < surplus and not it.is_firm and it.sent_in + 3 <= sent.sent_in
    if goes_back { @returning.push(it) } else { @shelf.push(it) }
  }

  expect month.sent_back == @returning.size
  if sent.is_firm { expect month.ordered == buyer.need(@shelf.size) }
  @arriving = List.filled(month.sent, sent)
  expect month.takings == @arriving.sum(it => it.paid)
}

// The readers that a shop would get by the old rule, with the book at `price`.
fn Book.readers_if_priced(self, price: CoverPrice, shop: Int, month: Month) -> Int {
  age = @age_in(month) else return 0
  boost = @campaign?.publicity.boost else 0
  @manuscript.appeal.readers_by_shop(age, month, price.pull * (100 + boost) / 100)[shop]
}

test "readers, sales and refunds match a model that follows each copy" (
  seed: u8,
  rule: PriceRule,
  plan: [(PrintRun?, CoverPrice, Publicity?, Bool, u8?); 12],
) {
  var book = Book(manuscripts.first_novel(seed))
  var models = List.filled(20, PencilledShop {})
  var firm_months_left = 0, dealer_months_left = 0
  for month, (printing, price, publicity, sells_firm, remainder) in plan {
    if printing is some(run) { book.order_printing(run, month) }
    if publicity is some(kind) and book.campaign is none { book.promote(kind) }
    book.reprice(price)
    if sells_firm and firm_months_left == 0 {
      book.sell_firm(month)
      firm_months_left = 6
    }

    if remainder is some(copies) and 0 < copies <= book.stock.in_warehouse {
      book.remainder(copies, month)
      dealer_months_left = 6
    }

    before = copy book
    book.trade(rule, month)
    is_firm = firm_months_left > 0 and book.stock.printed > 0
    if is_firm { firm_months_left -= 1 }
    for id, shop in Shop.all {
      seen = if rule is :on_the_copy { models[id].oldest_copy()?.cover else price } else { price }
      usual = before.readers_if_priced(seen, id, month)
      expect book.latest[id].readers
        == if dealer_months_left > 0 { (3 * usual).ceil_div(4) } else { usual }
      paid = price.pence - price.pence * (shop.discount + if is_firm { 5 } else { 0 }) / 100
      models[id].follow(book.latest[id], book.buyers[id], PencilledCopy {
        paid,
        cover: price,
        sent_in: month,
        is_firm,
      })
    }

    dealer_months_left -= 1
    expect book.stock.whereabouts().in_shops == models.sum(model => model.shelf.size)
  }

  expect book.net_takings() == book.lifetime().takings - book.lifetime().refunds
}

// What a shop found to be spare last month, whether or not it could send that back. It's here
// and not in helpers/, because only this module can read a book's buyers.
pub fn surplus_at(book: Book, shop: ShopId) -> Int {
  book.buyers[shop].surplus(book.stock.accounts[shop].on_shelf + book.latest[shop].sent_back)
}
