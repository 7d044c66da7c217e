import ./fixtures { family }
import ./lots { Ingredient }

test "descendants include a lot that got a single gram" {
  expect flagged(descendants_of(family().lots, 0)) == [0, 3, 4, 5, 6, 7]
  expect flagged(descendants_of(family().lots, 9)) == [9]
}

test "ancestors leave out a lot's siblings and cousins" {
  expect flagged(ancestors_of(family().lots, 6)) == [0, 1, 3, 5, 6]
  expect flagged(ancestors_of(family().lots, 2)) == [2]
}

test "a path follows the input that leads to the ancestor" {
  ledger = family()
  expect path(ledger.lots, 0, 6) == [0, 3, 5, 6]
  expect path(ledger.lots, 1, 6) == [1, 5, 6]
  expect path(ledger.lots, 6, 6) == [6]
}

test "lines are followed by rank, even where that's against the order of the codes" {
  lots = family().lots.reversed().map(lot => Lot {
    ..lot,
    inputs: lot.inputs.map(input => Ingredient { ..input, lot: 9 - input.lot }),
  })

  expect in_order(lots) == [9, 8, 7, 6, 5, 4, 3, 2, 1, 0]
  expect flagged(descendants_of(lots, 9)) == [2, 3, 4, 5, 6, 9]
  expect flagged(ancestors_of(lots, 3)) == [3, 4, 6, 8, 9]
  expect path(lots, 9, 3) == [9, 6, 4, 3]
}
