import ./fixtures { august, blend, delivery, failed_test, family_book, reason, shipment }
import ./lineage { marked }
import ./records { Shipment, Step }

test "held stock can't be shipped or blended, but other stock can" {
  var book = family_book()
  book.record(:lab_test(failed_test(0)))
  expect book.record(:shipment(shipment(6, 100))) fails Refusal.on_hold(6)
  expect book.record(:step(blend([(2, 9), (3, 1)], [10]))) fails Refusal.on_hold(3)
  book.record(:shipment(shipment(8, 100)))
  book.record(:shipment(Shipment { ..shipment(6, 100), despite_hold: true }))
  expect book.ledger.consignments.size == 2
}

test "held stock can be written off" {
  var book = family_book()
  book.record(:lab_test(failed_test(0)))
  book.record(:step(Step { ..blend([(6, 1000)], [], loss: 1000), kind: :write_off }))
  expect book.ledger.stock[6] == 0
}

test "a step that's written down after the test carries the hold to its outputs" {
  var book = family_book()
  book.record(:lab_test(failed_test(0)))
  book.record(:step(Step { ..blend([(2, 9), (3, 1)], [10]), despite_hold: true }))
  expect marked(book.held()) == [0, 3, 4, 5, 6, 7, 10]
}

test "a lot that two tests hold stays held when one is withdrawn" {
  var book = family_book()
  book.record(:lab_test(failed_test(0)))
  book.record(:lab_test(failed_test(1)))
  book.record(:withdraw(0, reason()))
  expect marked(book.held()) == [1, 5, 6, 8]
  expect book.record(:withdraw(0, reason())) fails Refusal.no_open_inquiry
}

test "a later pass doesn't lift a hold" {
  var book = family_book()
  book.record(:lab_test(failed_test(2)))
  book.record(:lab_test(LabTest { ..failed_test(2), has_failed: false }))
  expect marked(book.held()) == [2, 9]
}

test "only a possible source can be ruled out, for a reason, and it can be suspected again" {
  var book = family_book()
  book.record(:lab_test(failed_test(9)))
  expect book.record(:rule_out(0, 9, reason())) fails Refusal.not_a_source
  expect book.record(:rule_out(0, 1, reason())) fails Refusal.not_a_source
  expect book.record(:rule_out(0, 2, Reason { ..reason(), text: " " })) fails Refusal.blank_reason
  book.record(:rule_out(0, 2, reason()))
  expect marked(book.held()) == [9]
  book.record(:suspect_again(0, 2, august(22)))
  expect marked(book.held()) == [2, 9]
}

test "an entry has to fit what's in the book already" {
  var book = family_book()
  expect book.record(:delivery(delivery(5, is_organic: true))) fails Refusal.not_certified
  expect book.record(:delivery(Delivery { ..delivery(5), grower: 1 })) fails Refusal.unknown_party
  expect book.record(:shipment(shipment(6, 100, buyer: 1))) fails Refusal.unknown_party
  expect book.record(:amend_buyer(0, Buyer { name: " " })) fails Refusal.blank_name
  expect book.record(:lab_test(failed_test(10))) fails Refusal.unknown_lot
  early = LabTest { ..failed_test(0), date: august(9) }
  expect book.record(:lab_test(early)) fails Refusal.before_lot(0)
}

// The model gives each lot the set of all the lots that are in it, and holds any that overlaps the
// tested lot's.
test "holds match a plain model, however lots are blended" (pairs: List<(u8, u8)>, pick: u8) {
  var book = Book.replay([:grower(Grower { name: "Ayşe" })])
  var contents = List<List<Int>>()
  for id in 0..5 {
    book.record(:delivery(delivery(100)))
    contents.push([id])
  }

  for (first, second) in pairs {
    (a, b) = (Int(first) % contents.size, Int(second) % contents.size)
    if a == b or book.ledger.stock[a] == 0 or book.ledger.stock[b] == 0 { continue }
    book.record(:step(blend([(a, 1), (b, 1)], [2])))
    contents.push(
      contents[a] + contents[b].filter(id => not contents[a].has(id)) + [Int(contents.size)]
    )
  }

  tested = Int(pick) % contents.size
  book.record(:lab_test(failed_test(tested)))
  expect book.held() == contents.map(within => within.any(id => contents[tested].has(id)))
  expect Book.replay(book.entries) == book
}
