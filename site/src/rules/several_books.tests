// A house with several books, beside a plain model that keeps each book by itself and works out the
// money from the figures on the help sheet. One book's own trade has its model in book.tests.
import ./book { Book }
import ./cash_book
import ./helpers/players { Player, established }
import ./helpers/steps { Step }
import ./house { House, Move }
import ./knowledge
import ./valuation { Valuation }

data Model { books: List<Book>, cash: Int, month: Int }

fn Model.overdraft(self) -> Int {
  var backlist = 0
  for book in @books {
    // A book's first record is of the month before it went on sale.
    for at, record in book.history {
      if at > 12 and record.month >= @month - 12 {
        backlist += record.figures.takings - record.figures.refunds
      }
    }
  }

  500_000 + max(0, backlist) / 2
}

// Returns false if there isn't the money.
fn Model.pay(edit self, amount: Int) -> Bool {
  if amount > @cash + @overdraft() { return false }
  @cash -= amount
  true
}

fn Model.end_month(edit self) {
  if @cash < 0 { @cash -= -@cash / 100 }
  @cash -= 80_000
  for edit book in @books {
    book.trade(:on_the_copy, @month)
    @cash -= 5 * book.stock.in_warehouse
    for shop in book.latest {
      @cash += shop.takings - shop.refunds - 30 * (shop.sent + shop.returned)
    }
  }

  @month += 1
}

fn Model.follow(edit self, move: Move, house: House) {
  match move {
    :print(id, run) => {
      is_booked = @books[id].printings.any(printing => printing.ordered_in == @month)
      if not is_booked and @pay(run.copies * run.unit_cost) {
        @books[id].order_printing(run, @month)
      }
    }
    :promote(id, publicity) => if @books[id].campaign is none and @pay(publicity.cost) {
      @books[id].promote(publicity)
    }
    :reprice(id, price) => @books[id].reprice(price)
    :pulp(id, copies) => if copies <= @books[id].stock.in_warehouse { @books[id].pulp(copies) }
    :sell_firm(id) => if @books[id].terms(@month) is not :firm { @books[id].sell_firm(@month) }
    :remainder(id, copies) => if 0 < copies <= @books[id].stock.in_warehouse {
      @books[id].remainder(copies, @month)
      @cash += 100 * copies
    }
    :sign(fame) => if house.offers.first_where(it => it.fame == fame) is some(offer) {
      if @pay(offer.advance) { @books.push(Book(offer)) }
    }
    :visit(_) => {}
    :end_month => @end_month()
  }
}

test "the house that these tests start from has several books in stock and on the backlist" {
  expect established.books.count(book => book.stock.in_warehouse > 255) >= 3
  expect established.books.count(book => book.history.size > 14) >= 2
  expect established.offers.size == 3
}

test "a house with several books matches the model, move by move" (months: [[Step; 4]; 8]) {
  var house = copy established
  var model = Model { books: house.books, cash: house.cash, month: house.month }
  for steps in months {
    for move in steps.map(step => step.move(house.books.size)) + [Move.end_month] {
      if house.is_over() { return }
      model.follow(move, house)
      house.play(move) catch _ {}
      expect house.cash == model.cash and house.overdraft_limit() == model.overdraft()
      expect house.books == model.books
    }

    expect cash_book.accounts(house, 3).last()?.amount == house.cash
  }
}

// The figure is tightest in January, which is the eighth of these months.
test "no more is ever refunded for the copies already sent than shops could still ask back" (
  months: [[Step; 2]; 14],
) {
  set_time_limit(120s)
  var house = copy established, promises = List<(Int, Int, Int)>()
  for steps in months {
    for move in steps.map(step => step.move(house.books.size)) + [Move.end_month] {
      house.play(move) catch _ {}
    }

    for id, book in house.books {
      promises.push((id, house.month, book.stock.refunded + knowledge.most_to_refund(house, book)))
    }
  }

  for (id, month, most) in promises {
    accounts = house.books[id].stock.accounts
    expect accounts.sum(it => it.parcels.sum(sent => if sent.sent_in < month {
      sent.refunded
    } else {
      0
    })) <= most
  }
}

test "a new price or a pulping is for the book that the move names, and no other" {
  id = each(0..established.books.size)
  stored = established.books[id].stock.in_warehouse
  var house = copy established
  house.play(:reprice(id, :premium))
  house.play(:pulp(id, stored))
  for other, book in house.books {
    expect book.cover_price == if other == id { :premium } else { :standard }
    expect book.stock.pulped == if other == id { stored } else { 0 }
  }
}

test "the final score counts every book's steady readers and unsold copies" {
  house = Player.wary.play_game(2)
  var readers = 0, unsold = 0
  for book in house.books {
    if book.history.size < 2 { continue }
    readers += 12 * book.manuscript.appeal.steady_at(book.history.size - 1)
    for account in book.stock.accounts {
      unsold += account.parcels.sum(it => (it.copies - it.sold - it.returned) * it.trade_price)
    }
  }

  valuation = Valuation.of(house)
  expect house.books.size > 5
  expect valuation == Valuation { cash: house.cash, owed_to_shops: unsold, steady_readers: readers }
  expect valuation.worth() == house.cash - unsold + 300 * readers
}
