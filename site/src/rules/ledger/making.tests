import ../fixtures { blend, boxing, delivery, ledger_of }

test "a step takes its inputs out of stock, and makes a lot of each output" {
  ledger =
    ledger_of([delivery(1000), delivery(500)], [blend([(0, 700), (1, 500)], [900, 290], loss: 10)])
  expect ledger.stock == [300, 0, 900, 290]
  expect ledger.lots[3].inputs.map(input => input.lot) == [0, 1]
}

test "a step that's one gram out, either way, is refused" {
  var ledger = ledger_of([delivery(1000)])
  expect ledger.process(blend([(0, 1000)], [990], loss: 9)) fails Refusal.unbalanced(1000, 999)
  expect ledger.process(blend([(0, 1000)], [990], loss: 11)) fails Refusal.unbalanced(1000, 1001)
}

test "one conventional gram costs a blend its organic label" {
  var ledger = ledger_of([delivery(9000, is_organic: true), delivery(1)])
  mixed = Step { ..blend([(0, 999), (1, 1)], [1000]), is_organic: true }
  expect ledger.process(mixed) fails Refusal.not_organic(1)
  ledger.process(Step { ..blend([(0, 999)], [999]), is_organic: true })
  expect ledger.lots[2].is_organic()
}

test "cartons are filled whole, and tipped back whole" {
  var ledger = ledger_of([delivery(1000)], [boxing(0, 4, 100)])
  outputs: List<Output> = [Output { grade: :mixed, grams: 250, carton_grams: 100 }]
  expect ledger.process(Step { ..boxing(0, 1, 250), outputs }) fails Refusal.wrong_outputs
  expect ledger.process(Step { ..boxing(0, 1, 250), kind: :sort }) fails Refusal.wrong_outputs
  expect ledger.process(blend([(1, 150)], [150])) fails Refusal.broken_carton(1)
  ledger.process(blend([(1, 200)], [200]))
  expect ledger.stock == [600, 200, 200]
}

test "a write-off, and no other step, makes nothing" {
  var ledger = ledger_of([delivery(1000)])
  expect ledger.process(blend([(0, 10)], [], loss: 10)) fails Refusal.wrong_outputs
  expect ledger.process(Step {
    ..blend([(0, 10)], [10]),
    kind: :write_off,
  }) fails Refusal.wrong_outputs

  ledger.process(Step { ..blend([(0, 10)], [], loss: 10), kind: :write_off })
  expect ledger.stock == [990]
}
