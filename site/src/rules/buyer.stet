// How a shop decides what to order. A Buyer is only ever told of its own shop's sales, stock,
// deliveries and terms. It can't see the readers, the publicity, the warehouse or another shop.
import ./choices { Terms }
import ./memory { Memory }
import ./units { Copies }

// A shop orders enough for two months, and sends back what it can't sell in three.
const months_to_stock = 2
const months_to_keep = 3

// The most that a shop will multiply its order by, however badly it has been let down.
pub type Greed = Int where 2 <= it <= 4
pub type Alarm = Int where 0 <= it <= 100

pub type Buyer {
  pub readonly greed: Greed,

  // What it expects to sell in a month. This is in tenths of a copy, for the sake of slow books.
  pub readonly pace: Copies,
  pub readonly alarm: Alarm = 0,
}

pub spec fn Buyer.memory(self) -> Memory { Memory { greed: @greed, pace: @pace, alarm: @alarm } }

// A new book has no sales yet, so the shop goes by what such a book usually sells there.
pub fn Buyer.new(greed: Greed, usual_sales: Copies) -> Buyer {
  claim result.memory() == Memory { greed, pace: usual_sales * 10, alarm: 0 }

  Buyer { greed, pace: usual_sales * 10 }
}

pub fn Buyer.note_sales(edit self, sold: Copies, left_on_shelf: Copies) {
  claim @memory() == (old @memory()).after_sales(sold, left_on_shelf)
  claim @alarm == old @alarm

  // With copies to spare, its estimate moves toward what it sold. Sold out, it expects more.
  claim if left_on_shelf > 0 {
    min(old @pace, sold * 10) <= @pace <= max(old @pace, sold * 10)
  } else {
    @pace > sold * 10 or sold == 0
  }

  // An empty shelf hides how many more would have sold, so the shop guesses half as many again.
  @pace = if left_on_shelf == 0 { max(sold * 15, @pace * 9 / 10) } else { (@pace + sold * 10) / 2 }
}

pub fn Buyer.note_delivery(edit self, ordered: Copies, sent: Copies) {
  // Only a short delivery alarms a shop, and every one does, up to the limit.
  claim if sent < ordered { @alarm > old @alarm or @alarm == 100 } else { @alarm <= old @alarm / 2 }
  claim @pace == old @pace
  claim @memory() == (old @memory()).after_delivery(ordered, sent)

  if sent < ordered {
    @alarm = min(100, @alarm + (40 * (ordered - sent)).ceil_div(ordered))
  } else {
    @alarm /= 2
  }
}

// What the shop would order if it trusted the publisher to deliver.
pub fn Buyer.need(self, in_stock: Copies) -> Copies {
  max(0, (@pace * months_to_stock).ceil_div(10) + 1 - in_stock)
}

pub fn Buyer.order(self, in_stock: Copies, terms: Terms) -> Copies {
  claim result == @memory().order(in_stock, terms)
  claim @need(in_stock) <= result <= @need(in_stock) * @greed

  // It exaggerates exactly when it needs copies, remembers a shortage and can send them back.
  claim (result > @need(in_stock))
    == (@alarm > 0 and @need(in_stock) > 0 and terms is :sale_or_return)

  need = @need(in_stock)
  if terms is :firm { return need }
  need + (need * (@greed - 1) * @alarm).ceil_div(100)
}

pub fn Buyer.surplus(self, in_stock: Copies) -> Copies {
  claim result == @memory().surplus(in_stock)

  // A shop never sends back copies only to order them again in the same breath.
  claim if result > 0 { @need(in_stock - result) == 0 }

  max(0, in_stock - (@pace * months_to_keep).ceil_div(10) - 2)
}
