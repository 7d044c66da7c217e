import ./fixtures { august, blend, boxing, delivery, ledger_of, shipment }

test "a step takes its inputs out of stock, and makes a lot of each output" {
  ledger =
    ledger_of([delivery(1000), delivery(500)], [blend([(0, 700), (1, 500)], [900, 290], loss: 10)])
  expect ledger.stock == [300, 0, 900, 290]
  expect ledger.lots[3].inputs.map(input => input.lot) == [0, 1]
}

test "a step that's one gram out, either way, is refused" {
  var ledger = ledger_of([delivery(1000)])
  expect ledger.process(blend([(0, 1000)], [990], loss: 9)) fails Refusal.unbalanced(1000, 999)
  expect ledger.process(blend([(0, 1000)], [990], loss: 11)) fails Refusal.unbalanced(1000, 1001)
}

test "one conventional gram costs a blend its organic label" {
  var ledger = ledger_of([delivery(9000, is_organic: true), delivery(1)])
  mixed = Step { ..blend([(0, 999), (1, 1)], [1000]), is_organic: true }
  expect ledger.process(mixed) fails Refusal.not_organic(1)
  ledger.process(Step { ..blend([(0, 999)], [999]), is_organic: true })
  expect ledger.lots[2].is_organic
}

test "a step can only take fruit that's there" {
  var ledger = ledger_of([delivery(1000)])
  expect ledger.process(blend([], [5])) fails Refusal.no_lots
  expect ledger.process(blend([(1, 5)], [5])) fails Refusal.unknown_lot
  expect ledger.process(blend([(0, 1001)], [1001])) fails Refusal.not_enough(0)
  expect ledger.process(blend([(0, 600), (0, 600)], [1200])) fails Refusal.repeated_lot(0)
  expect ledger.process(Step { ..blend([(0, 5)], [5]), date: august(9) }) fails Refusal.before_lot(
    0
  )
}

test "cartons are filled whole, and tipped back whole" {
  var ledger = ledger_of([delivery(1000)], [boxing(0, 4, 100)])
  outputs: List<Output> = [Output { grade: :mixed, grams: 250, carton_grams: 100 }]
  expect ledger.process(Step { ..boxing(0, 1, 250), outputs }) fails Refusal.wrong_outputs
  expect ledger.process(Step { ..boxing(0, 1, 250), kind: :sort }) fails Refusal.wrong_outputs
  expect ledger.process(blend([(1, 150)], [150])) fails Refusal.broken_carton(1)
  ledger.process(blend([(1, 200)], [200]))
  expect ledger.stock == [600, 200, 200]
}

test "a write-off, and no other step, makes nothing" {
  var ledger = ledger_of([delivery(1000)])
  expect ledger.process(blend([(0, 10)], [], loss: 10)) fails Refusal.wrong_outputs
  expect ledger.process(Step {
    ..blend([(0, 10)], [10]),
    kind: :write_off,
  }) fails Refusal.wrong_outputs

  ledger.process(Step { ..blend([(0, 10)], [], loss: 10), kind: :write_off })
  expect ledger.stock == [990]
}

test "carton numbers run on from one shipment to the next, and skip those that were tipped back" {
  var ledger = ledger_of([delivery(1000)], [boxing(0, 10, 100)])
  ledger.ship(shipment(1, 300))
  ledger.process(blend([(1, 200)], [200]))
  ledger.ship(shipment(1, 500))
  expect ledger.consignments.map(sent => (sent.first_carton, sent.cartons)) == [(1, 3), (6, 5)]
  expect ledger.stock == [0, 0, 200]
}

test "only whole cartons that are in stock can be shipped" {
  var ledger = ledger_of([delivery(1000)], [boxing(0, 4, 100)])
  expect ledger.ship(shipment(0, 100)) fails Refusal.not_boxed(0)
  expect ledger.ship(shipment(1, 150)) fails Refusal.broken_carton(1)
  expect ledger.ship(shipment(1, 500)) fails Refusal.not_enough(1)
}
