import ./fixtures { failed_test, family, late, reason, shipment }
import ./lab { LabTest, RuledOut }
import ./lineage { flagged }

fn inquiry_into(lot: LotId, ruled_out: [Int] = []) -> Inquiry {
  Inquiry {
    test: failed_test(lot),
    ruled_out: ruled_out.map(id => RuledOut { lot: id, reason: reason() }),
  }
}

fn held_lots(inquiry: Inquiry) -> List<Int> { flagged(held_by(family().lots, inquiry)) }

test "a failed blend holds its descendants, its sources and theirs" {
  expect held_lots(inquiry_into(5)) == [0, 1, 3, 4, 5, 6, 7, 8]
}

test "ruling out a source frees only what no other suspect reaches" {
  expect held_lots(inquiry_into(5, [1])) == [0, 3, 4, 5, 6, 7]
  expect held_lots(inquiry_into(5, [3])) == [0, 1, 3, 4, 5, 6, 7, 8]
  expect held_lots(inquiry_into(5, [0])) == [1, 3, 5, 6, 8]
  expect held_lots(inquiry_into(5, [0, 1, 3, 5])) == [5, 6]
}

test "a test that passed or was withdrawn holds nothing" {
  expect held_lots(Inquiry { test: LabTest { ..failed_test(5), has_failed: false } }) == []
  expect held_lots(Inquiry { test: failed_test(5), withdrawal: reason() }) == []
}

test "a recall lists each held consignment, by way of the nearest suspect" {
  var ledger = family()
  for lot in 6..=9 { ledger.ship(shipment(lot, 200)) }
  lines = recall(ledger.lots, ledger.consignments, inquiry_into(5))
  expect lines.map(line => line.trail) == [
    Trail { source: 5, to_tested: [5], to_held: [5, 6] },
    Trail { source: 0, to_tested: [0, 3, 5], to_held: [0, 4, 7] },
    Trail { source: 1, to_tested: [1, 5], to_held: [1, 8] },
  ]
  expect lines.map(line => line.is_direct()) == [true, false, false]
}

test "fruit of the tested lot is said to be that, even if one of its sources has a later code" {
  var ledger = family()
  ledger.ship(shipment(6, 200))
  ledger.tip_back_late(late(9, 5))
  lines = recall(ledger.lots, ledger.consignments, inquiry_into(5))
  expect lines.map(line => line.trail) == [Trail { source: 5, to_tested: [5], to_held: [5, 6] }]
}
