// What a shop is charged for a parcel, and what it agrees to. It's fixed when the parcel is sent.
import ./choices { CoverPrice, Terms }
import ./units { Month, Pence }

pub data Invoice {
  sent_in: Month,
  terms: Terms,

  // The shop pays the trade price for each copy. The cover price is printed on it for the readers.
  trade_price: Pence,
  cover_price: CoverPrice,
}
