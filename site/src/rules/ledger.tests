import ./fixtures {
  august, blend, boxing, delivery, family, late, ledger_of, marking, outdated_marking, shipment,
}

test "a step takes its inputs out of stock, and makes a lot of each output" {
  ledger =
    ledger_of([delivery(1000), delivery(500)], [blend([(0, 700), (1, 500)], [900, 290], loss: 10)])
  expect ledger.stock == [300, 0, 900, 290]
  expect ledger.lots[3].inputs.map(input => input.lot) == [0, 1]
}

test "a step that's one gram out, either way, is refused" {
  var ledger = ledger_of([delivery(1000)])
  expect ledger.process(blend([(0, 1000)], [990], loss: 9)) fails Refusal.unbalanced(1000, 999)
  expect ledger.process(blend([(0, 1000)], [990], loss: 11)) fails Refusal.unbalanced(1000, 1001)
}

test "one conventional gram costs a blend its organic label" {
  var ledger = ledger_of([delivery(9000, is_organic: true), delivery(1)])
  mixed = Step { ..blend([(0, 999), (1, 1)], [1000]), is_organic: true }
  expect ledger.process(mixed) fails Refusal.not_organic(1)
  ledger.process(Step { ..blend([(0, 999)], [999]), is_organic: true })
  expect ledger.lots[2].is_organic()
}

test "a step can only take fruit that's there" {
  var ledger = ledger_of([delivery(1000)])
  expect ledger.process(blend([], [5])) fails Refusal.no_lots
  expect ledger.process(blend([(1, 5)], [5])) fails Refusal.unknown_lot
  expect ledger.process(blend([(0, 1001)], [1001])) fails Refusal.not_enough(0)
  expect ledger.process(blend([(0, 600), (0, 600)], [1200])) fails Refusal.repeated_lot(0)
  expect ledger.process(Step { ..blend([(0, 5)], [5]), date: august(9) }) fails Refusal.before_lot(
    0
  )
}

test "cartons are filled whole, and tipped back whole" {
  var ledger = ledger_of([delivery(1000)], [boxing(0, 4, 100)])
  outputs: List<Output> = [Output { grade: :mixed, grams: 250, carton_grams: 100 }]
  expect ledger.process(Step { ..boxing(0, 1, 250), outputs }) fails Refusal.wrong_outputs
  expect ledger.process(Step { ..boxing(0, 1, 250), kind: :sort }) fails Refusal.wrong_outputs
  expect ledger.process(blend([(1, 150)], [150])) fails Refusal.broken_carton(1)
  ledger.process(blend([(1, 200)], [200]))
  expect ledger.stock == [600, 200, 200]
}

test "a write-off, and no other step, makes nothing" {
  var ledger = ledger_of([delivery(1000)])
  expect ledger.process(blend([(0, 10)], [], loss: 10)) fails Refusal.wrong_outputs
  expect ledger.process(Step {
    ..blend([(0, 10)], [10]),
    kind: :write_off,
  }) fails Refusal.wrong_outputs

  ledger.process(Step { ..blend([(0, 10)], [], loss: 10), kind: :write_off })
  expect ledger.stock == [990]
}

test "carton numbers run on from one shipment to the next, and skip those that were tipped back" {
  var ledger = ledger_of([delivery(1000)], [boxing(0, 10, 100)])
  ledger.ship(shipment(1, 300))
  ledger.process(blend([(1, 200)], [200]))
  ledger.ship(shipment(1, 500))
  expect ledger.consignments.map(sent => (sent.first_carton, sent.cartons)) == [(1, 3), (6, 5)]
  expect ledger.stock == [0, 0, 200]
}

test "only whole cartons that are in stock can be shipped" {
  var ledger = ledger_of([delivery(1000)], [boxing(0, 4, 100)])
  expect ledger.ship(shipment(0, 100)) fails Refusal.not_boxed(0)
  expect ledger.ship(shipment(1, 150)) fails Refusal.broken_carton(1)
  expect ledger.ship(shipment(1, 500)) fails Refusal.not_enough(1)
}

test "a late tip back goes into each of the step's outputs, and its weight into that step's waste" {
  var ledger = family()
  ledger.tip_back_late(late(2, 4, grams: 50))
  expect lineage.marked(lineage.descendants_of(ledger.lots, 2)) == [2, 3, 4, 5, 6, 7, 9]
  expect ledger.stock[2] == 550 and ledger.waste == [50, 0, 0, 0, 0, 0]
  expect ledger.lots.map(lot => lot.grams) == family().lots.map(lot => lot.grams)
}

test "a late tip back takes the next cartons, and one that wasn't weighed takes nothing" {
  var ledger = family()
  ledger.ship(shipment(9, 100))
  ledger.tip_back_late(late(9, 3, grams: 200))
  ledger.ship(shipment(9, 100))
  expect ledger.consignments.map(sent => sent.first_carton) == [1, 4]
  ledger.tip_back_late(late(9, 8))
  expect ledger.stock[9] == 0 and ledger.waste.sum() == 200
  expect lineage.path(ledger.lots, 2, 8) == [2, 9, 8]
}

test "a late tip back is refused if it couldn't have happened" {
  var ledger = family()
  ledger.receive(Delivery { ..delivery(5), date: august(11) })
  expect ledger.tip_back_late(late(11, 3)) fails Refusal.unknown_lot
  expect ledger.tip_back_late(late(3, 2)) fails Refusal.not_made(2)
  expect ledger.tip_back_late(late(10, 3)) fails Refusal.after_batch(10, 3)
  for source in 3..=7 {
    expect ledger.tip_back_late(late(source, 3)) fails Refusal.own_ancestor(source, 3)
  }

  expect ledger.tip_back_late(late(2, 3, grams: 601)) fails Refusal.not_enough(2)
  expect ledger.tip_back_late(late(9, 3, grams: 150)) fails Refusal.broken_carton(9)
  ledger.tip_back_late(late(9, 3))
  expect ledger.tip_back_late(late(7, 9)) fails Refusal.own_ancestor(7, 9)
}

test "a conventional source takes the label from all that it reaches, by any late tip back" {
  steps = [blend([(0, 10)], [5, 5]), boxing(2, 5, 1), blend([(0, 10)], [10]), blend([(0, 9)], [9])]
  var ledger = ledger_of([delivery(100, is_organic: true), delivery(100)], steps.map(step => Step {
    ..step,
    is_organic: true,
  }))

  ledger.tip_back_late(late(3, 5))
  expect ledger.lots[2..].all(lot => lot.is_organic())
  ledger.ship(shipment(4, 1))
  ledger.tip_back_late(late(1, 2))
  ledger.ship(shipment(4, 1))
  expect lineage.marked(ledger.lots.map(lot => lot.is_organic())) == [0, 6]
  expect lineage.marked(
    ledger.lots.map(lot => lot.label.last_change == some(:taken_by(late(1, 2))))
  ) == [2, 3, 4, 5]
  expect ledger.consignments.map(sent => sent.is_organic) == [true, false]
  expect ledger.process(Step {
    ..blend([(5, 1)], [1]),
    is_organic: true,
  }) fails Refusal.not_organic(5)
}

fn organic_lots(ledger: Ledger) -> List<LotId> {
  lineage.marked(ledger.lots.map(lot => lot.is_organic()))
}

test "a marking stops at a blend until its last conventional ingredient is marked too" {
  var ledger = family()
  ledger.mark_organic(marking(1))
  expect organic_lots(ledger) == [1, 8]
  expect ledger.labeled_by_marking(0) == [0, 3, 4, 5, 6, 7]
  ledger.mark_organic(marking(0))
  expect organic_lots(ledger) == [0, 1, 3, 4, 5, 6, 7, 8]
}

test "a marking follows a later lot into an earlier one, and stops at a trace of other fruit" {
  var ledger = family()
  ledger.tip_back_late(late(9, 8))
  ledger.mark_organic(marking(1))
  expect organic_lots(ledger) == [1]
  ledger.mark_organic(marking(2))
  expect organic_lots(ledger) == [1, 2, 8, 9]
}

// Lots 2 and 4 are left unlabeled. Delivery 1 is blended with 2 to make 3, and is tipped into 4.
fn with_unlabeled() -> Ledger {
  deliveries = [delivery(100, is_organic: true), delivery(100)]
  steps = [blend([(0, 10)], [10]), blend([(1, 5), (2, 5)], [10]), blend([(0, 10)], [10])]
  var ledger = ledger_of(deliveries, steps)
  ledger.tip_back_late(late(1, 4))
  ledger
}

test "a lot that was left unlabeled gets the label only by an outdated marking of what's in it" {
  var ledger = with_unlabeled(), earlier = with_unlabeled()
  ledger.mark_organic(marking(1))
  expect organic_lots(ledger) == [0, 1]
  earlier.mark_organic(outdated_marking(1))
  expect organic_lots(earlier) == [0, 1, 4]
}

test "what an outdated marking labeled doesn't pass the label on, or get it back, by a new one" {
  var ledger = with_unlabeled()
  ledger.mark_organic(outdated_marking(1))
  ledger.receive(delivery(100))
  ledger.process(blend([(4, 5), (5, 5)], [10]))
  if each(false, true) {
    ledger.mark_organic(marking(5))
    expect organic_lots(ledger) == [0, 1, 4, 5]
  } else {
    ledger.tip_back_late(late(5, 4))
    expect ledger.why_label_is_lost(4) == LabelLoss.tipped_back(late(5, 4))
    ledger.mark_organic(marking(5))
    expect organic_lots(ledger) == [0, 1, 5]
    expect ledger.why_label_is_lost(4) == LabelLoss.left_unlabeled(4)
  }
}

test "only a delivery that isn't organic can be marked" {
  var ledger = family()
  expect ledger.mark_organic(marking(10)) fails Refusal.unknown_lot
  expect ledger.mark_organic(marking(9)) fails Refusal.not_a_delivery(9)
  ledger.mark_organic(marking(2))
  expect ledger.mark_organic(marking(2)) fails Refusal.already_organic(2)
}

test "cartons keep the label that they left with, as their lot gains it, loses it and gets it back" {
  var ledger = family()
  ledger.ship(shipment(9, 100))
  ledger.mark_organic(marking(2))
  ledger.ship(shipment(9, 100))
  ledger.tip_back_late(late(1, 9))
  expect ledger.lots[9].label.last_change == some(:taken_by(late(1, 9)))
  ledger.ship(shipment(9, 100))
  ledger.mark_organic(marking(1))
  expect not ledger.lots[9].label.is_lost()
  ledger.ship(shipment(9, 100))
  expect ledger.consignments.map(sent => sent.is_organic) == [false, true, false, true]
}

test "a lost label is put down to the tip back that took it, while that source isn't organic" {
  var ledger = family()
  for lot in [1, 2] { ledger.mark_organic(marking(lot)) }
  ledger.tip_back_late(late(9, 8))
  expect ledger.why_label_is_lost(8) is none
  ledger.tip_back_late(late(0, 9))
  expect ledger.why_label_is_lost(8) == LabelLoss.tipped_back(late(0, 9))
}
