import ./fixtures { blend, delivery, late, ledger_of }

test "fruit that reaches a lot by two routes is counted on both" {
  steps = [blend([(0, 100), (1, 300)], [400]), blend([(0, 200), (2, 200)], [390], loss: 10)]
  ledger = ledger_of([delivery(1000), delivery(1000)], steps)
  expect of_source(ledger.lots, 0) == [1.0, none, 0.25, 0.625]
  expect within(ledger.lots, 3) == [0.625, 0.375, 0.5, 1.0]
}

test "a late tip back counts by its weight, even from a later lot, and for nothing if it has none" {
  var ledger = ledger_of(
    [delivery(1000), delivery(1000)],
    [blend([(0, 100)], [100]), blend([(2, 50)], [50]), blend([(1, 500)], [500])],
  )
  ledger.tip_back_late(late(4, 2))
  expect of_source(ledger.lots, 1) == [none, 1.0, none, none, 1.0]
  expect within(ledger.lots, 3) == [1.0, none, 1.0, 1.0, none]
  for grams in [100, 200] { ledger.tip_back_late(late(4, 2, grams: grams)) }
  expect of_source(ledger.lots, 1) == [none, 1.0, 0.75, 0.75, 1.0]
  expect within(ledger.lots, 3) == [0.25, 0.75, 1.0, 1.0, 0.75]
}

expect percent(none) == "a trace"
expect percent(0.0) == "under 0.1%"
expect percent(0.01048) == "1%"
expect percent(0.625) == "62.5%"
expect percent(0.99999) == "over 99.9%"
expect percent(1.0) == "100%"
