// What a month has to do at one shop. This is only for the proofs, which show that every shop keeps
// it for every book.
import ./account { Account }
import ./figures { Figures }

// One shop's part in one book, and what the latest month's figures say of it.
pub spec data ShopMonth { account: Account, figures: Figures }

// Each copy moves on to the next place, and the figures count just the copies that moved.
pub spec fn ShopMonth.has_moved_copies(self, before: ShopMonth) -> Bool {
  on_sale = before.account.on_shelf + before.account.arriving
  @figures.returned == before.account.returning
    and @figures.sold == min(@figures.readers, on_sale)
    and @account.sold == before.account.sold + @figures.sold
    and @account.on_shelf == on_sale - @figures.sold - @figures.sent_back
    and @account.returning == @figures.sent_back
    and @account.arriving == @figures.sent
}

// The month's first half, in which the shop sells and sends back, but hasn't yet ordered.
pub spec fn ShopMonth.has_opened(self, before: ShopMonth) -> Bool {
  @figures.sent == 0 and @has_moved_copies(before)
}

// The second half, in which it orders and is sent what can be spared.
pub spec fn ShopMonth.has_ordered(self, before: ShopMonth) -> Bool {
  (ordered, sent, takings) = (@figures.ordered, @figures.sent, @figures.takings)
  @figures == Figures { ..before.figures, ordered, sent, takings }
    and @account.has_bought(before.account, sent)
}
