import ./fixtures { family }

test "descendants include a lot that got a single gram" {
  expect marked(descendants_of(family().lots, 0)) == [0, 3, 4, 5, 6, 7]
  expect marked(descendants_of(family().lots, 9)) == [9]
}

test "ancestors leave out a lot's siblings and cousins" {
  expect marked(ancestors_of(family().lots, 6)) == [0, 1, 3, 5, 6]
  expect marked(ancestors_of(family().lots, 2)) == [2]
}

test "a path follows the input that leads to the ancestor" {
  ledger = family()
  expect path(ledger.lots, 0, 6) == [0, 3, 5, 6]
  expect path(ledger.lots, 1, 6) == [1, 5, 6]
  expect path(ledger.lots, 6, 6) == [6]
}
