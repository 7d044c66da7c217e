import ../fixtures { blend, boxing, delivery, ledger_of, shipment }

test "carton numbers run on from one shipment to the next, and skip those that were tipped back" {
  var ledger = ledger_of([delivery(1000)], [boxing(0, 10, 100)])
  ledger.ship(shipment(1, 300))
  ledger.process(blend([(1, 200)], [200]))
  ledger.ship(shipment(1, 500))
  expect ledger.consignments.map(sent => (sent.first_carton, sent.cartons)) == [(1, 3), (6, 5)]
  expect ledger.stock == [0, 0, 200]
}

test "only whole cartons that are in stock can be shipped" {
  var ledger = ledger_of([delivery(1000)], [boxing(0, 4, 100)])
  expect ledger.ship(shipment(0, 100)) fails Refusal.not_boxed(0)
  expect ledger.ship(shipment(1, 150)) fails Refusal.broken_carton(1)
  expect ledger.ship(shipment(1, 500)) fails Refusal.not_enough(1)
}
