import ../fixtures { august, blend, boxing, delivery, family, late, ledger_of, shipment }

test "a late tip back goes into each of the step's outputs, and its weight into that step's waste" {
  var ledger = family()
  ledger.tip_back_late(late(2, 4, grams: 50))
  expect lineage.flagged(lineage.descendants_of(ledger.lots, 2)) == [2, 3, 4, 5, 6, 7, 9]
  expect ledger.stock[2] == 550 and ledger.waste == [50, 0, 0, 0, 0, 0]
  expect ledger.lots.map(lot => lot.grams) == family().lots.map(lot => lot.grams)
}

test "a late tip back takes the next cartons, and one that wasn't weighed takes nothing" {
  var ledger = family()
  ledger.ship(shipment(9, 100))
  ledger.tip_back_late(late(9, 3, grams: 200))
  ledger.ship(shipment(9, 100))
  expect ledger.consignments.map(sent => sent.first_carton) == [1, 4]
  ledger.tip_back_late(late(9, 8))
  expect ledger.stock[9] == 0 and ledger.waste.sum() == 200
  expect lineage.path(ledger.lots, 2, 8) == [2, 9, 8]
}

test "a late tip back is refused if it couldn't have happened" {
  var ledger = family()
  ledger.receive(Delivery { ..delivery(5), date: august(11) })
  expect ledger.tip_back_late(late(11, 3)) fails Refusal.unknown_lot
  expect ledger.tip_back_late(late(3, 2)) fails Refusal.not_made(2)
  expect ledger.tip_back_late(late(10, 3)) fails Refusal.after_batch(10, 3)
  for source in 3..=7 {
    expect ledger.tip_back_late(late(source, 3)) fails Refusal.own_ancestor(source, 3)
  }

  expect ledger.tip_back_late(late(2, 3, grams: 601)) fails Refusal.not_enough(2)
  expect ledger.tip_back_late(late(9, 3, grams: 150)) fails Refusal.broken_carton(9)
  ledger.tip_back_late(late(9, 3))
  expect ledger.tip_back_late(late(7, 9)) fails Refusal.own_ancestor(7, 9)
}

test "a conventional source takes the label from all that it reaches, by any late tip back" {
  steps = [blend([(0, 10)], [5, 5]), boxing(2, 5, 1), blend([(0, 10)], [10]), blend([(0, 9)], [9])]
  var ledger = ledger_of([delivery(100, is_organic: true), delivery(100)], steps.map(step => Step {
    ..step,
    is_organic: true,
  }))

  ledger.tip_back_late(late(3, 5))
  expect ledger.lots[2..].all(lot => lot.is_organic())
  ledger.ship(shipment(4, 1))
  ledger.tip_back_late(late(1, 2))
  ledger.ship(shipment(4, 1))
  expect lineage.flagged(ledger.lots.map(lot => lot.is_organic())) == [0, 6]
  expect lineage.flagged(
    ledger.lots.map(lot => lot.label.last_change == some(:taken_by(late(1, 2))))
  ) == [2, 3, 4, 5]
  expect ledger.consignments.map(sent => sent.is_organic) == [true, false]
  expect ledger.process(Step {
    ..blend([(5, 1)], [1]),
    is_organic: true,
  }) fails Refusal.not_organic(5)
}
