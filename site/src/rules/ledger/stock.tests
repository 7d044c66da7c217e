import ../fixtures { august, blend, delivery, ledger_of }

test "a step can only take fruit that's there" {
  var ledger = ledger_of([delivery(1000)])
  expect ledger.process(blend([], [5])) fails Refusal.no_lots
  expect ledger.process(blend([(1, 5)], [5])) fails Refusal.unknown_lot
  expect ledger.process(blend([(0, 1001)], [1001])) fails Refusal.not_enough(0)
  expect ledger.process(blend([(0, 600), (0, 600)], [1200])) fails Refusal.repeated_lot(0)
  expect ledger.process(Step { ..blend([(0, 5)], [5]), date: august(9) }) fails Refusal.before_lot(
    0
  )
}
