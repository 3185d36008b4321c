// The publishing house: its books, its money, and the moves that a player can make.
import ./book { Book }
import ./calendar { closing_month, opening_month, selling_up_month }
import ./choices { CoverPrice, PriceRule, PrintRun, Publicity, remainder_price }
import ./costs { Cost, Expense }
import ./manuscripts { Fame, Manuscript, Shuffle }
import ./outcomes { has_followed, is_allowed, price_of }
import ./shops { Shop }
import ./units { Copies, Month, Pence }

pub const founding_cash = 900_000

// A book is known by its place in the house's list.
pub type Move =
  | print(book: Int, run: PrintRun)
  | promote(book: Int, publicity: Publicity)
  | reprice(book: Int, price: CoverPrice)
  | pulp(book: Int, copies: Copies)
  | sell_firm(book: Int)
  | remainder(book: Int, copies: Copies)
  | sign(fame: Fame)
  | visit(shop: Shop)
  | end_month

pub table Refusal  | reason: Str {
  game_over        | "The game is over."
  no_such_book     | "That book isn't on your list."
  too_dear         | "That's more than the bank will lend you."
  press_booked     | "The printer takes one order a month for each book."
  already_promoted | "One campaign has to end before the next begins."
  already_firm     | "One firm sale has to end before the next begins."
  not_in_warehouse | "There aren't that many copies in the warehouse."
  none_to_sell     | "The dealer needs at least one copy."
  selling_up       | "The trade knows that you're selling up, and will buy nothing for good."
  not_on_offer     | "That manuscript isn't on offer."
  already_visited  | "You have time for one visit a month."
}

// A house that ends a month beyond its overdraft is warned, and is closed if it ends the next one
// there too.
pub type Standing = trading | warned | bankrupt | retired

pub type House {
  pub readonly seed: Int,
  shuffle: Shuffle,
  pub readonly price_rule: PriceRule,
  pub readonly month: Month = 0,
  pub readonly standing: Standing = :trading,
  pub readonly cash: Int = founding_cash,
  pub readonly books: List<Book>,
  pub readonly expenses: List<Expense> = [],
  pub readonly offers: List<Manuscript> = [],
  pub readonly visited: Shop? = none,
}
  // Every penny is accounted for, and what leaves in refunds is just what the parcels record.
  claim @cash
    == founding_cash
      + @books.sum(book => book.stock.paid - book.stock.refunded)
      + 100 * @books.sum(book => book.stock.remaindered)
      - @expenses.sum(expense => expense.amount)

  // No book misses a month's trade, or has it twice.
  claim every book in @books { book.is_recorded_until(@month) }

  // So the takings and refunds in the books' records are the ones that reached and left the cash.
  claim every book in @books { book.records_agree() }

  // A move names a manuscript by its author's fame.
  claim every at, offer in @offers { Int(offer.fame) == at }

// The first months are played for you. Two cautious printings have sold into the shops and run out.
pub fn House.new(
  seed: Int,
  shuffle: Shuffle = :fair,
  price_rule: PriceRule = :on_the_copy,
) -> House {
  claim result.price_rule == price_rule

  var house = House { seed, shuffle, price_rule, books: [Book(manuscripts.first_novel(seed))] }
  for month in 0..opening_month {
    if month == 0 { house.order_printing(0, :small) }
    if month == 2 { house.order_printing(0, :tiny) }
    house.end_month()
  }

  house
}

pub fn House.is_over(self) -> Bool { @standing is :bankrupt | :retired }

pub fn House.overdraft_limit(self) -> Pence { costs.overdraft_limit(@books, @month) }

pub fn House.spendable(self) -> Int { @cash + @overdraft_limit() }

// Returns why a move can't be made, or none if it can.
pub fn House.refusal(self, move: Move) -> Refusal? {
  claim (result is none) == is_allowed(move, self)

  if @is_over() { return :game_over }
  match move {
    :print(id, _)
        | :promote(id, _)
        | :reprice(id, _)
        | :pulp(id, _)
        | :sell_firm(id)
        | :remainder(id, _) if not (0 <= id < @books.size) => :no_such_book
    :print(id, _) if @books[id].printings.last()?.ordered_in == @month => :press_booked
    :print(_, run) => @refusal_to_pay(run.cost())
    :promote(id, _) if @books[id].campaign is not none => :already_promoted
    :promote(_, publicity) => @refusal_to_pay(publicity.cost)
    :sell_firm(_) | :remainder(_, _) if @month >= selling_up_month => :selling_up
    :pulp(id, copies) | :remainder(id, copies) if copies > @books[id].stock.in_warehouse =>
      :not_in_warehouse
    :remainder(_, 0) => :none_to_sell
    :sell_firm(id) if @books[id].terms(@month) is :firm => :already_firm
    :sign(fame) if Int(fame) >= @offers.size => :not_on_offer
    :sign(fame) => @refusal_to_pay(@offers[Int(fame)].advance)
    :visit(_) if @visited is not none => :already_visited
    :reprice(_, _) | :pulp(_, _) | :sell_firm(_) | :remainder(_, _) | :visit(_) | :end_month => none
  }
}

fn House.refusal_to_pay(self, amount: Pence) -> Refusal? {
  if amount > @spendable() { :too_dear } else { none }
}

pub fn House.play(edit self, move: Move) fails Refusal {
  claim if fails { identical(self, old self) }
  claim if old @is_over() { fails } else if move is :end_month { succeeds }
  claim succeeds == is_allowed(move, old self)
  claim @price_rule == old @price_rule

  // A move changes only the book that it names, and the month's end trades every book.
  claim if succeeds {
    @books.size == old @books.size + (if move is :sign(_) { 1 } else { 0 })
      and every id, book in old @books {
        has_followed(@books[id], book, id, move, @price_rule, old @month)
      }
  }

  claim if succeeds and move is :sign(fame) {
    @books.last() is some(book)
      and book.manuscript.fame == fame
      and (old @offers).has(book.manuscript)
      and book.chose_firm_in is none
      and book.remainders.is_empty()
  }

  // No move brings back a remaindered copy, and nobody can borrow more by remaindering.
  claim every id, book in old @books { @books[id].stock.remaindered >= book.stock.remaindered }
  claim if move is :remainder(_, _) {
    costs.credit(@books, @month) == old costs.credit(@books, @month)
  }

  claim if succeeds and move is :end_month {
    @has_ended_month(old self)
  } else if succeeds {
    @cash == old @cash - price_of(move, old self)
      and @month == old @month
      and @standing == old @standing
  }

  // A visit lasts for the month, and signing one manuscript loses the others.
  claim if succeeds and move is :visit(shop) {
    @visited == shop
  } else if succeeds {
    @visited == if move is :end_month { none } else { old @visited }
  }

  claim if succeeds and move is :sign(_) { @offers.is_empty() }

  if @refusal(move) is some(refusal) { fail refusal }
  match move {
    :print(id, run) => @order_printing(id, run)
    :promote(id, publicity) => @promote(id, publicity)
    :reprice(id, price) => @books[id].reprice(price)
    :pulp(id, copies) => @books[id].pulp(copies)
    :sell_firm(id) => @books[id].sell_firm(@month)
    :remainder(id, copies) => @remainder(id, copies)
    :sign(fame) => @sign(@offers[Int(fame)])
    :visit(shop) => @visited = shop
    :end_month => @end_month()
  }
}

fn House.spend(edit self, cost: Cost, amount: Pence) {
  @cash -= amount
  @expenses.push(Expense { month: @month, cost, amount })
}

fn House.order_printing(edit self, id: Int, run: PrintRun) {
  @spend(:printing, run.cost())
  @books[id].order_printing(run, @month)
}

fn House.promote(edit self, id: Int, publicity: Publicity) {
  @spend(:publicity, publicity.cost)
  @books[id].promote(publicity)
}

fn House.remainder(edit self, id: Int, copies: Copies) {
  @cash += copies * remainder_price
  @books[id].remainder(copies, @month)
}

// Signing one manuscript sends the others to rival publishers.
fn House.sign(edit self, take manuscript: Manuscript) {
  @spend(:advances, manuscript.advance)
  @books.push(Book(manuscript))
  @offers.clear()
}

spec fn House.has_ended_month(self, before: House) -> Bool {
  is_overdrawn = @cash + costs.credit(@books, @month) < 0
  @month == before.month + 1
    and @cash
      == before.cash
        + @books.sum(book => book.latest_takings())
        - costs.running_costs(@books, before.cash)
    // Only a second month-end running beyond the overdraft closes the house before its time.
    and (@standing is :bankrupt) == (is_overdrawn and before.standing is :warned)
    and (@standing is :warned) == (is_overdrawn and not @is_over())
    and @is_over() == (@standing is :bankrupt or @month >= 60)
}

fn House.end_month(edit self) {
  claim @has_ended_month(old self) and @books.size == old @books.size
  claim every id, book in old @books { @books[id].has_traded(book, @price_rule, old @month) }

  cash_during_month = @cash
  @cash += trade(edit @books, @price_rule, @month)
  bills = costs.monthly_bills(@books, cash_during_month, @month)
  @cash -= bills.sum(bill => bill.amount)
  @expenses.extend(bills)
  @month += 1
  @visited = none
  @standing = next_standing(@standing, @spendable() >= 0, @month >= closing_month)
  round = manuscripts.round_in(@month)
  if round != manuscripts.round_in(@month - 1) {
    @offers = if round is some(number) {
      manuscripts.offers(@seed, number, shuffle: @shuffle)
    } else {
      []
    }
  }
}

// Returns what the shops paid, less what they were refunded.
fn trade(edit books: List<Book>, rule: PriceRule, now: Month) -> Int {
  proved require every book in books { book.is_recorded_until(now) and book.records_agree() }
  claim every book in books { book.is_recorded_until(now + 1) and book.records_agree() }
  claim books.size == old books.size
  claim every id, book in old books { books[id].has_traded(book, rule, now) }
  claim result
    == books.sum(book => book.stock.paid - book.stock.refunded)
      - (old books).sum(book => book.stock.paid - book.stock.refunded)
  claim result == books.sum(book => book.latest_takings())

  var takings = 0
  for at, edit book in books {
    invariant every id in 0..at { books[id].has_traded((old books)[id], rule, now) }

    before = book.net_takings()
    book.trade(rule, now)
    takings += book.net_takings() - before
  }

  takings
}

table next_standing(standing: Standing, is_within_limit: Bool, is_time_up: Bool) -> Standing {
  :warned | false | _    => :bankrupt
  _       | _     | true => :retired
  _       | false | _    => :warned
  _       | true  | _    => :trading
}
