// When there aren't enough copies, they're shared out in proportion to the orders. That's fair,
// and it's also why a shop gains by asking for more than it wants.
import ./units { Copies }

pub spec fn is_fair_share(share: Int, available: Int, order: Int, wanted: Int) -> Bool {
  (share - 1) * wanted < order * available < (share + 1) * wanted
}

pub fn ration(available: Copies, orders: [Copies]) -> List<Copies> {
  claim result.size == orders.size
  claim result.sum() == min(available, orders.sum())
  claim if orders.sum() <= available { result == orders }

  // No shop is sent, or charged for, a copy that it didn't order.
  claim every i in 0..orders.size { result[i] <= orders[i] }

  // Each share of a short supply is within a copy of its exact proportion.
  claim if available < orders.sum() {
    every i in 0..orders.size { is_fair_share(result[i], available, orders[i], orders.sum()) }
  }

  wanted: Int = orders.sum()
  if wanted <= available { return orders }

  // What's lost in rounding one share down is carried to the next, so every copy goes out.
  var shares = List<Copies>(), carry = 0
  for at, order in orders {
    invariant 0 <= carry < wanted
    invariant shares.sum() * wanted + carry == available * orders[..at].sum()
    invariant every i in 0..at { is_fair_share(shares[i], available, orders[i], wanted) }

    due = available * order + carry
    shares.push(due / wanted)
    carry = due % wanted
  }

  shares
}

expect ration(100, [10, 0, 30]) == [10, 0, 30]
expect ration(20, [10, 0, 30]) == [5, 0, 15]
expect ration(0, [0, 0]) == [0, 0]
expect ration(5, []) == []

test "each share is within a copy of its exact proportion" (available: u8, asked: List<u8>) {
  orders = asked.map(order => Copies(order))
  wanted: Int = orders.sum()
  if wanted <= available { return }
  for i, share in ration(available, orders) {
    expect (share * wanted - orders[i] * available).abs() < wanted
  }
}
