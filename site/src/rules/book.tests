import ./fixtures {
  august, blend, delivery, failed_test, family_book, late, marking, outdated_marking, reason,
  shipment,
}
import ./lineage { flagged }
import ./records { LateTipBack, Shipment, Step }
import ./seasons { Move, Round, certifying, entry_for, opening, with_markings }

test "held stock can't be shipped or blended, but other stock can" {
  var book = family_book()
  book.record(:lab_test(failed_test(0)))
  expect book.record(:shipment(shipment(6, 100))) fails Refusal.on_hold(6)
  expect book.record(:step(blend([(2, 9), (3, 1)], [10]))) fails Refusal.on_hold(3)
  book.record(:shipment(shipment(8, 100)))
  book.record(:shipment(Shipment { ..shipment(6, 100), despite_hold: true }))
  expect book.ledger.consignments.size == 2
}

test "held stock can be written off" {
  var book = family_book()
  book.record(:lab_test(failed_test(0)))
  book.record(:step(Step { ..blend([(6, 1000)], [], loss: 1000), kind: :write_off }))
  expect book.ledger.stock[6] == 0
}

test "a step that's written down after the test carries the hold to its outputs" {
  var book = family_book()
  book.record(:lab_test(failed_test(0)))
  book.record(:step(Step { ..blend([(2, 9), (3, 1)], [10]), despite_hold: true }))
  expect flagged(book.held()) == [0, 3, 4, 5, 6, 7, 10]
}

test "a lot that two tests hold stays held when one is withdrawn" {
  var book = family_book()
  book.record(:lab_test(failed_test(0)))
  book.record(:lab_test(failed_test(1)))
  book.record(:withdraw(0, reason()))
  expect flagged(book.held()) == [1, 5, 6, 8]
  expect book.record(:withdraw(0, reason())) fails Refusal.no_open_inquiry
}

test "a later pass doesn't lift a hold" {
  var book = family_book()
  book.record(:lab_test(failed_test(2)))
  book.record(:lab_test(LabTest { ..failed_test(2), has_failed: false }))
  expect flagged(book.held()) == [2, 9]
}

test "only a possible source can be ruled out, for a reason, and it can be suspected again" {
  var book = family_book()
  book.record(:lab_test(failed_test(9)))
  expect book.record(:rule_out(0, 9, reason())) fails Refusal.not_a_source
  expect book.record(:rule_out(0, 1, reason())) fails Refusal.not_a_source
  expect book.record(:rule_out(0, 2, Reason { ..reason(), text: " " })) fails Refusal.blank_reason
  book.record(:rule_out(0, 2, reason()))
  expect flagged(book.held()) == [9]
  book.record(:suspect_again(0, 2, august(22)))
  expect flagged(book.held()) == [2, 9]
}

test "an entry has to fit what's in the book already" {
  var book = family_book()
  expect book.record(:delivery(delivery(5, is_organic: true))) fails Refusal.not_certified
  expect book.record(:delivery(Delivery { ..delivery(5), grower: 1 })) fails Refusal.unknown_party
  expect book.record(:shipment(shipment(6, 100, buyer: 1))) fails Refusal.unknown_party
  expect book.record(:amend_buyer(0, Buyer { name: " " })) fails Refusal.blank_name
  expect book.record(:lab_test(failed_test(10))) fails Refusal.unknown_lot
  early = LabTest { ..failed_test(0), date: august(9) }
  expect book.record(:lab_test(early)) fails Refusal.before_lot(0)
}

// The model gives each lot the set of all the lots that are in it, and holds any that overlaps the
// tested lot's.
test "holds match a plain model, however lots are blended" (pairs: List<(u8, u8)>, pick: u8) {
  var book = Book.replay([:grower(Grower { name: "Ayşe" })])
  var contents = List<List<Int>>()
  for id in 0..5 {
    book.record(:delivery(delivery(100)))
    contents.push([id])
  }

  for (first, second) in pairs {
    (a, b) = (Int(first) % contents.size, Int(second) % contents.size)
    if a == b or book.ledger.stock[a] == 0 or book.ledger.stock[b] == 0 { continue }
    book.record(:step(blend([(a, 1), (b, 1)], [2])))
    contents.push(
      contents[a] + contents[b].filter(id => not contents[a].has(id)) + [Int(contents.size)]
    )
  }

  tested = Int(pick) % contents.size
  book.record(:lab_test(failed_test(tested)))
  expect book.held() == contents.map(within => within.any(id => contents[tested].has(id)))
  expect Book.replay(book.entries) == book
}

test "a late tip back widens a hold forward and back, and leaves what was ruled out" {
  var book = family_book()
  book.record(:lab_test(failed_test(7)))
  book.record(:rule_out(0, 0, reason()))
  expect flagged(book.held()) == [4, 7]
  book.record(:late_tip_back(late(7, 8, grams: 100)))
  expect flagged(book.held()) == [4, 7, 8]
  book.record(:late_tip_back(late(9, 7)))
  expect flagged(book.held()) == [2, 4, 7, 8, 9]
}

test "a late tip back needs a reason, and so does striking it out" {
  var book = family_book()
  unexplained = LateTipBack { ..late(2, 8), reason: Reason { ..reason(), text: "  " } }
  expect book.record(:late_tip_back(unexplained)) fails Refusal.blank_reason
  book.record(:late_tip_back(late(2, 8)))
  expect book.needs_reason_to_strike()
}

// The model has each lot's parents and siblings, and finds its ancestors by searching afresh.
data Kin { parents: List<Int>, siblings: List<Int> }

fn ancestry(family: [Kin], id: Int) -> Set<Int> {
  var found = Set.of([id]), waiting: List<Int> = [id]
  while waiting.pop() is some(next) {
    for parent in family[next].parents {
      if not found.has(parent) { waiting.push(parent) }
      found.add(parent)
    }
  }

  found
}

fn add_kin(edit family: List<Kin>, entry: Entry) {
  match entry {
    :delivery(_) => family.push(Kin { parents: [], siblings: [] })
    :step(step) => {
      siblings = List.filled_by(step.outputs.size, i => Int(family.size + i))
      for _ in siblings {
        family.push(Kin { parents: step.inputs.map(input => Int(input.lot)), siblings })
      }
    }
    :late_tip_back(tip) => for id in copy family[tip.batch].siblings {
      family[id].parents.push(tip.source)
    }
    else => {}
  }
}

test "holds and refused loops match a plain model, however much is tipped back late" (
  rounds: List<(Move, u8, u8)>,
) {
  var book = Book.replay(opening()), family = List<Kin>()
  for entry in book.entries { add_kin(edit family, entry) }
  for (move, source, batch) in rounds {
    if entry_for(book, move) is some(entry)
        and (Book.replay(book.entries + [entry]) catch _ { none }) is some(next) {
      book = next
      add_kin(edit family, entry)
    }

    tip = late(source % family.size, batch % family.size)
    (outputs, above) = (family[tip.batch].siblings, ancestry(family, tip.source))
    if outputs.is_empty() or outputs.any(output => above.has(output)) {
      expect book.record(:late_tip_back(tip)) fails _
    } else {
      book.record(:late_tip_back(tip))
      add_kin(edit family, :late_tip_back(tip))
    }
  }

  var suspects = List<Int>()
  for inquiry in book.inquiries.filter(inquiry => inquiry.is_open()) {
    suspects.append(
      ancestry(family, inquiry.test.lot)
        .keys()
        .filter(id => not inquiry.ruled_out.any(ruled => ruled.lot == id))
    )
  }

  expect book.held() == List.filled_by(
    family.size,
    id => ancestry(family, id).keys().any(source => suspects.has(source)),
  )
}

test "a marking needs its own grower's certificate, and a reason" {
  var book = family_book()
  book.record(:grower(Grower { name: "Zeynep", certificate: "ORG-2" }))
  for number in ["", "ORG-2"] {
    expect book.record(:marking(marking(2, certificate: number))) fails Refusal.not_certified
  }

  book.record(certifying())
  expect book.record(:marking(marking(2, certificate: "ORG-2"))) fails Refusal.wrong_certificate
  unexplained = Marking { ..marking(2), reason: Reason { ..reason(), text: "  " } }
  expect book.record(:marking(unexplained)) fails Refusal.blank_reason
  expect not book.ledger.lots.any(lot => lot.is_organic())
  book.record(:marking(marking(2)))
  expect not book.needs_reason_to_strike()
  book.record(:amend_grower(0, Grower { name: "Ayşe" }))
  expect flagged(Book.replay(book.entries).ledger.lots.map(lot => lot.is_organic())) == [2, 9]
}

test "an outdated marking is read from a saved book, but can't be recorded" {
  var book = family_book()
  book.record(certifying())
  expect book.record(:marking(outdated_marking(2))) fails Refusal.outdated_marking
  expect Book.replay(book.entries + [:marking(outdated_marking(2))]).ledger.lots[2].is_organic()
}

// The model goes over all the lots, giving or taking labels, as many times as there are lots.
// `left_unlabeled` has the batches that were left unlabeled by choice.
fn relabel(edit labels: List<Bool>, edit left_unlabeled: List<Int>, family: [Kin], entry: Entry) {
  if entry is :delivery(given) { labels.push(given.is_organic) }
  if entry is :step(step) {
    is_chosen = not step.is_organic and step.inputs.all(input => labels[input.lot])
    for _ in step.outputs {
      if is_chosen { left_unlabeled.push(labels.size) }
      labels.push(step.is_organic)
    }
  }

  reached = List.filled_by(family.size, id => {
    :marking(given) = entry else return false
    within = ancestry(family, id)
    within.has(given.lot)
      and not (given.spares_unlabeled and left_unlabeled.any(batch => within.has(batch)))
  })

  for _ in family {
    for id, kin in family {
      labels[id] = (labels[id] or reached[id]) and kin.parents.all(parent => labels[parent])
    }
  }
}

test "labels match a plain model, however markings and late tip backs are mixed" (
  rounds: List<Round>,
) {
  var book = Book(), family = List<Kin>(), labels = List<Bool>(), ever = Set<LotId>()
  var left_unlabeled = List<Int>()
  for entry in with_markings(rounds).entries {
    book.apply(entry)
    add_kin(edit family, entry)
    relabel(edit labels, edit left_unlabeled, family, entry)
    for id in flagged(labels) { ever.add(id) }
    expect book.ledger.lots.map(lot => lot.is_organic()) == labels
    expect book.ledger.lots.map(lot => lot.label.is_lost())
      == List.filled_by(labels.size, id => ever.has(id) and not labels[id])
  }

  // The reason that's given for a lost label is still true.
  for id in ever.keys().filter(id => not labels[id]) {
    within = ancestry(family, id)
    expect match book.ledger.why_label_is_lost(id) {
      some(:tipped_back(tip)) =>
        not labels[tip.source] and family[tip.batch].siblings.any(output => within.has(output))
      some(:left_unlabeled(batch)) => left_unlabeled.has(batch) and within.has(batch)
      none => false
    }
  }
}
