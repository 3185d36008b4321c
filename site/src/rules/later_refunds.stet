// However a game goes on, the copies that were already sent never cost more in refunds than the
// player was told that they could. None of this runs.
import ./account { Account }
import ./book { Book }
import ./choices { PriceRule }
import ./consignment { Consignment }
import ./house { House, Move }
import ./knowledge { most_to_refund }
import ./outcomes { has_followed }
import ./refunds { owed_for }
import ./stock { shop_count }
import ./units { Month }

// Every invoice in `first` stands, whatever has been sent, sold or returned since.
spec fn is_later_account(later: Account, first: Account) -> Bool {
  later.parcels.size >= first.parcels.size
    and every i, parcel in first.parcels { later.parcels[i].is_later_state_of(parcel) }
}

spec fn is_later(later: Book, first: Book) -> Bool {
  every id in 0..shop_count {
    is_later_account(later.stock.accounts[id], first.stock.accounts[id])
  }
}

// What has been refunded since `first`, for the copies that had been sent by then.
spec fn refunds_since(later: Account, first: Account) -> Int {
  later.parcels[..min(first.parcels.size, later.parcels.size)].sum(parcel => parcel.refunded)
    - first.refunded
}

// House.play claims `has_followed` of every book, so this holds after any run of moves.
pub proof fn every_move_leads_on(
  first: Book,
  book: Book,
  next: Book,
  id: Int,
  move: Move,
  rule: PriceRule,
  now: Month,
) {
  require is_later(book, first) and has_followed(next, book, id, move, rule, now)
  claim is_later(first, first) and is_later(next, first)
}

pub proof fn never_refunds_more(house: House, book: Book, later: Book) {
  require house.books.has(book) and is_later(later, book)
  claim if most_to_refund(house, book) returns most {
    range_list(0, shop_count)
        .sum(id => refunds_since(later.stock.accounts[id], book.stock.accounts[id]))
      <= most
  }

  proof shops_ask_no_more(later.stock.accounts, book.stock.accounts, shop_count)
}

proof fn shops_ask_no_more(later: [Account], first: [Account], count: Int) {
  require 0 <= count <= first.size == later.size
  require every id in 0..count { is_later_account(later[id], first[id]) }
  claim range_list(0, count).sum(id => refunds_since(later[id], first[id]))
    <= first[..count].sum(account => account.parcels.sum(owed_for))

  if count == 0 { return }
  shops_ask_no_more(later, first, count - 1)
  parcels = first[count - 1].parcels
  parcels_refund_no_more(later[count - 1].parcels, parcels, parcels.size)
}

proof fn parcels_refund_no_more(later: [Consignment], first: [Consignment], count: Int) {
  require 0 <= count <= first.size <= later.size
  require every i in 0..count { later[i].is_later_state_of(first[i]) }
  claim later[..count].sum(it => it.refunded)
    <= first[..count].sum(it => it.refunded) + first[..count].sum(owed_for)

  if count == 0 { return }
  parcels_refund_no_more(later, first, count - 1)
  (now, then) = (later[count - 1], first[count - 1])
  prove now.refunded <= then.refunded + owed_for(then)
}
