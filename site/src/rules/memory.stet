// A buyer's rules once more, as values, which is the form that a claim about a whole month can use.
// Buyer is proved to follow them, so retuning it means changing both. Their parameters are the
// point: they're all that a shop is ever told.
import ./choices { Terms }

pub spec data Memory { greed: Int, pace: Int, alarm: Int }

pub spec fn Memory.after_sales(self, sold: Int, left_on_shelf: Int) -> Memory {
  opaque

  pace = if left_on_shelf > 0 { (@pace + 10 * sold) / 2 } else { max(15 * sold, 9 * @pace / 10) }
  Memory { ..self, pace }
}

pub spec fn Memory.after_delivery(self, ordered: Int, sent: Int) -> Memory {
  opaque

  if sent >= ordered or ordered <= 0 { return Memory { ..self, alarm: @alarm / 2 } }
  Memory { ..self, alarm: min(100, @alarm + (40 * (ordered - sent)).ceil_div(ordered)) }
}

pub spec fn Memory.order(self, in_stock: Int, terms: Terms) -> Int {
  opaque

  need = max(0, (2 * @pace).ceil_div(10) + 1 - in_stock)
  need + if terms is :firm { 0 } else { (need * (@greed - 1) * @alarm).ceil_div(100) }
}

pub spec fn Memory.surplus(self, in_stock: Int) -> Int {
  claim result >= 0

  max(0, in_stock - (3 * @pace).ceil_div(10) - 2)
}
