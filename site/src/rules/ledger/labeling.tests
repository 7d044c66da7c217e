import ../fixtures { blend, delivery, family, late, ledger_of, marking, outdated_marking, shipment }

fn organic_lots(ledger: Ledger) -> List<LotId> {
  lineage.flagged(ledger.lots.map(lot => lot.is_organic()))
}

test "a marking stops at a blend until its last conventional ingredient is marked too" {
  var ledger = family()
  ledger.mark_organic(marking(1))
  expect organic_lots(ledger) == [1, 8]
  expect ledger.labeled_by_marking(0) == [0, 3, 4, 5, 6, 7]
  ledger.mark_organic(marking(0))
  expect organic_lots(ledger) == [0, 1, 3, 4, 5, 6, 7, 8]
}

test "a marking follows a later lot into an earlier one, and stops at a trace of other fruit" {
  var ledger = family()
  ledger.tip_back_late(late(9, 8))
  ledger.mark_organic(marking(1))
  expect organic_lots(ledger) == [1]
  ledger.mark_organic(marking(2))
  expect organic_lots(ledger) == [1, 2, 8, 9]
}

// Lots 2 and 4 are left unlabeled. Delivery 1 is blended with 2 to make 3, and is tipped into 4.
fn with_unlabeled() -> Ledger {
  deliveries = [delivery(100, is_organic: true), delivery(100)]
  steps = [blend([(0, 10)], [10]), blend([(1, 5), (2, 5)], [10]), blend([(0, 10)], [10])]
  var ledger = ledger_of(deliveries, steps)
  ledger.tip_back_late(late(1, 4))
  ledger
}

test "a lot that was left unlabeled gets the label only by an outdated marking of what's in it" {
  var ledger = with_unlabeled(), earlier = with_unlabeled()
  ledger.mark_organic(marking(1))
  expect organic_lots(ledger) == [0, 1]
  earlier.mark_organic(outdated_marking(1))
  expect organic_lots(earlier) == [0, 1, 4]
}

test "what an outdated marking labeled doesn't pass the label on, or get it back, by a new one" {
  var ledger = with_unlabeled()
  ledger.mark_organic(outdated_marking(1))
  ledger.receive(delivery(100))
  ledger.process(blend([(4, 5), (5, 5)], [10]))
  if each(false, true) {
    ledger.mark_organic(marking(5))
    expect organic_lots(ledger) == [0, 1, 4, 5]
  } else {
    ledger.tip_back_late(late(5, 4))
    expect ledger.why_label_is_lost(4) == LabelLoss.tipped_back(late(5, 4))
    ledger.mark_organic(marking(5))
    expect organic_lots(ledger) == [0, 1, 5]
    expect ledger.why_label_is_lost(4) == LabelLoss.left_unlabeled(4)
  }
}

test "only a delivery that isn't organic can be marked" {
  var ledger = family()
  expect ledger.mark_organic(marking(10)) fails Refusal.unknown_lot
  expect ledger.mark_organic(marking(9)) fails Refusal.not_a_delivery(9)
  ledger.mark_organic(marking(2))
  expect ledger.mark_organic(marking(2)) fails Refusal.already_organic(2)
}

test "cartons keep the label that they left with, as their lot gains it, loses it and gets it back" {
  var ledger = family()
  ledger.ship(shipment(9, 100))
  ledger.mark_organic(marking(2))
  ledger.ship(shipment(9, 100))
  ledger.tip_back_late(late(1, 9))
  expect ledger.lots[9].label.last_change == some(:taken_by(late(1, 9)))
  ledger.ship(shipment(9, 100))
  ledger.mark_organic(marking(1))
  expect not ledger.lots[9].label.is_lost()
  ledger.ship(shipment(9, 100))
  expect ledger.consignments.map(sent => sent.is_organic) == [false, true, false, true]
}

test "a lost label is put down to the tip back that took it, while that source isn't organic" {
  var ledger = family()
  for lot in [1, 2] { ledger.mark_organic(marking(lot)) }
  ledger.tip_back_late(late(9, 8))
  expect ledger.why_label_is_lost(8) is none
  ledger.tip_back_late(late(0, 9))
  expect ledger.why_label_is_lost(8) == LabelLoss.tipped_back(late(0, 9))
}
