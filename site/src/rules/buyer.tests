test "a calm shop orders two months of sales and one for the window, less what it has" {
  buyer = Buyer(3, 10)
  expect buyer.order(0, :sale_or_return) == 21
    and buyer.order(15, :sale_or_return) == 6
    and buyer.order(40, :sale_or_return) == 0
}

test "orders climb with each shortage, and subside when deliveries are full" {
  var buyer = Buyer(3, 10), orders = List<Int>()
  for is_filled in [false, false, false, false, true, true] {
    order = buyer.order(1, :sale_or_return)
    orders.push(order)
    buyer.note_delivery(order, if is_filled { order } else { 0 })
  }

  expect orders == [20, 36, 52, 60, 60, 40]
}

test "a shop that sells out expects half as much again, and one that doesn't meets it halfway" {
  var sold_out = Buyer(2, 10), stocked = Buyer(2, 10)
  sold_out.note_sales(20, 0)
  stocked.note_sales(20, 1)
  expect sold_out.need(1) == 60 and stocked.need(1) == 30
}

test "a shop keeps three months of sales and two to spare" {
  expect Buyer(2, 10).surplus(32) == 0 and Buyer(2, 10).surplus(50) == 18
}

test "an alarmed shop orders just its need when it buys firm" {
  var buyer = Buyer(3, 10)
  buyer.note_delivery(20, 0)
  expect buyer.order(1, :firm) == 20 and buyer.order(1, :sale_or_return) == 36
}
