import ./helpers/invoices { charged }

test "nothing is owed for firm copies, on the road or on the shelf" {
  var firm = Consignment(10, charged(540, sent_in: 0, terms: :firm))
  if each(false, true) { firm.unload() }
  expect refundable(firm) == 0
  expect refundable(Consignment(10, charged(600, sent_in: 0))) == 6000
}
