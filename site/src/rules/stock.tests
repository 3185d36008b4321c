import ./choices { CoverPrice }
import ./helpers/invoices { charged }

test "a printing is followed into all five places" {
  var stock = Stock()
  stock.receive_printing(100)
  stock.send(3, 40, charged(700, sent_in: 0))
  _ = stock.unload(3)
  expect stock.sell(3, 12) == 12 and stock.sell(4, 12) == 0
  expect stock.send_back(3, 9, 3) == 9
  stock.send(4, 15, charged(600, sent_in: 3))
  stock.pulp(5)
  stock.remainder(7)
  expect stock.whereabouts() == Whereabouts {
    in_warehouse: 33,
    in_transit: 24,
    in_shops: 19,
    sold: 12,
    remaindered: 7,
    pulped: 5,
  }

  expect stock.unload(3) == Trade { copies: 9, money: 6300 }
  expect stock.in_warehouse == 42 and stock.paid == 37_000 and stock.refunded == 6300
}

test "a copy that comes back and goes to another shop is refunded at that shop's price" {
  var stock = Stock()
  stock.receive_printing(1)
  for (shop, price, cover) in [(0, 700, CoverPrice.standard), (1, 500, CoverPrice.bargain)] {
    stock.send(shop, 1, charged(price, sent_in: 0, cover_price: cover))
    _ = stock.unload(shop)
    _ = stock.send_back(shop, 1, 3)
    expect stock.unload(shop) == Trade { copies: 1, money: price }
  }
}
