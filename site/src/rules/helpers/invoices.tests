import ../choices { CoverPrice, Terms }
import ../invoice { Invoice }
import ../units { Month, Pence }

// An invoice that's on sale or return and at the usual cover price, unless a test says otherwise.
pub fn charged(
  trade_price: Pence,
  sent_in: Month,
  cover_price: CoverPrice = :standard,
  terms: Terms = :sale_or_return,
) -> Invoice {
  Invoice { sent_in, terms, trade_price, cover_price }
}
