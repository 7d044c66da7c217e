import ./fixtures { blend, delivery, ledger_of }

test "fruit that reaches a lot by two routes is counted on both" {
  steps = [blend([(0, 100), (1, 300)], [400]), blend([(0, 200), (2, 200)], [390], loss: 10)]
  ledger = ledger_of([delivery(1000), delivery(1000)], steps)
  expect of_source(ledger.lots, 0) == [1.0, 0.0, 0.25, 0.625]
  expect within(ledger.lots, 3) == [0.625, 0.375, 0.5, 1.0]
}

expect percent(0.0) == "under 0.1%"
expect percent(0.01048) == "1%"
expect percent(0.625) == "62.5%"
expect percent(0.99999) == "over 99.9%"
expect percent(1.0) == "100%"
