import ./helpers/invoices { charged }

// Ten copies were sent in January at £7.20, and ten in February at £6.
fn two_parcels() -> Account {
  var account = Account()
  account.buy(10, charged(720, sent_in: 0))
  account.buy(10, charged(600, sent_in: 1, cover_price: :bargain))
  _ = account.unload()
  account
}

test "a return that spans two parcels refunds each at its own price" {
  var account = two_parcels()
  expect account.sell(7) == 7
  expect account.send_back(8, 4) == 8
  expect account.refunded == 0
  expect account.unload() == Trade { copies: 8, money: 3 * 720 + 5 * 600 }
  expect account.on_shelf == 5
  expect account.unload() == Trade {}
}

test "a parcel can't go back until three months after it was sent" {
  var account = two_parcels()
  expect account.send_back(20, 2) == 0
  expect account.send_back(20, 3) == 10
  expect account.send_back(20, 4) == 10
}

test "copies on the road can't be sold, and sold copies can't go back" {
  var account = two_parcels()
  account.buy(10, charged(600, sent_in: 2, cover_price: :bargain))
  expect account.sell(25) == 20
  expect account.send_back(30, 9) == 0
}

test "the oldest copy's price stands until the last of its parcel is sold or sent back" {
  var account = two_parcels()
  _ = account.sell(9)
  expect account.oldest_cover() == :standard
  _ = if each(true, false) { account.sell(1) } else { account.send_back(1, 3) }
  expect account.oldest_cover() == :bargain
  _ = account.sell(10)
  expect account.oldest_cover() is none

  account.buy(5, charged(900, sent_in: 3, cover_price: :premium))
  expect account.oldest_cover() == :premium
}

test "a shop sells its oldest copies whatever their terms, and sends back none that's firm" {
  var account = Account()
  account.buy(10, charged(540, sent_in: 0, terms: :firm))
  account.buy(10, charged(600, sent_in: 1))
  account.buy(10, charged(540, sent_in: 2, terms: :firm))
  account.buy(10, charged(750, sent_in: 3, cover_price: :premium))
  _ = account.unload()
  expect account.sell(4) == 4 and account.send_back(30, 3) == 0
  expect account.send_back(12, 6) == 12
  expect account.unload() == Trade { copies: 12, money: 10 * 600 + 2 * 750 }
  expect account.parcels.map(parcel => parcel.on_shelf) == [6, 0, 10, 8]
  expect account.send_back(30, 59) == 8 and account.on_shelf == 16
}

test "a sale earns what the shop paid for that copy, unless it was bought firm" {
  var account = two_parcels()
  account.buy(10, charged(540, sent_in: 2, terms: :firm))
  account.buy(10, charged(750, sent_in: 3, cover_price: :premium))
  expect account.send_back(4, 3) == 4 and account.unload().money == 4 * 720
  expect account.earned == 0
  expect account.sell(8) == 8 and account.earned == 6 * 720 + 2 * 600
  expect account.sell(19) == 19 and account.earned == 6 * 720 + 10 * 600 + 750
}
