// The twenty bookshops.
import ./buyer { Greed }
import ./choices { Terms }
import ./genres { Genre }
import ./stock { ShopId }
import ./units { Copies, Pence }

// `share` is the percentage of all readers who shop there, and `discount` is the percentage that it
// gets off the cover price.
pub table Shop | label: Str  | share: Copies | discount: Int | greed: Greed | favourite: Genre {
  albion       | "Albion"    | 5             | 42            | 3            | :history
  bell         | "Bell & Co" | 3             | 40            | 2            | :nature
  chapters     | "Chapters"  | 10            | 50            | 4            | :crime
  dog_ear      | "Dog Ear"   | 2             | 35            | 3            | :children
  endpaper     | "Endpaper"  | 4             | 40            | 2            | :novel
  foxed        | "Foxed"     | 3             | 38            | 3            | :history
  gulliver     | "Gulliver"  | 7             | 45            | 3            | :children
  harbour      | "Harbour"   | 4             | 40            | 4            | :romance
  inkwell      | "Inkwell"   | 3             | 38            | 2            | :novel
  junction     | "Junction"  | 9             | 48            | 4            | :romance
  kestrel      | "Kestrel"   | 4             | 40            | 2            | :nature
  lantern      | "Lantern"   | 6             | 45            | 3            | :novel
  market       | "Market"    | 8             | 48            | 4            | :cookery
  nook         | "Nook"      | 2             | 35            | 2            | :romance
  owl          | "The Owl"   | 5             | 42            | 3            | :nature
  pepper       | "Pepper's"  | 3             | 38            | 3            | :cookery
  quarto       | "Quarto"    | 6             | 45            | 2            | :history
  raven        | "Raven"     | 4             | 40            | 4            | :crime
  stacks       | "Stacks"    | 9             | 50            | 4            | :crime
  thimble      | "Thimble"   | 3             | 35            | 3            | :children
}

claim Shop.all.size == 20 and Shop.all.sum(shop => shop.share) == 100

// The desk tells the player that shops pay from 50% to 65% of the cover price on sale or return.
claim every shop: Shop { 35 <= shop.discount <= 50 }

pub fn Shop.id(self) -> ShopId { Int(self) }

pub fn Shop.trade_price(self, cover_price: Pence, terms: Terms) -> Pence {
  // A cover price is in whole pounds, so no fraction of a penny is lost.
  claim if cover_price % 100 == 0 {
    result == cover_price - cover_price * (@discount + if terms is :firm { 5 } else { 0 }) / 100
  }

  cover_price * (100 - @discount - terms.extra_discount) / 100
}

expect Shop.albion.trade_price(1200, :sale_or_return) == 696
expect Shop.bell.trade_price(1000, :firm) == 550
