// What a failed test puts on hold. The fault may have come from any ancestor of the tested lot, so
// each is a suspect until it's ruled out, and all that descends from a suspect is held.
import ./lab { Inquiry }
import ./lineage { ancestors_of, are_in_order, descendants, descends, is_path }
import ./lots { Consignment, Lot }
import ./records { LotId }

pub spec fn is_suspect(lots: [Lot], inquiry: Inquiry, id: LotId) -> Bool {
  inquiry.is_open() and descends(lots, inquiry.test.lot, id) and not inquiry.has_ruled_out(id)
}

pub spec fn is_held_by(lots: [Lot], inquiry: Inquiry, id: Int) -> Bool {
  any source in 0..lots.size {
    is_suspect(lots, inquiry, source) and descends(lots, id, source)
  }
}

// A held lot stays held as more lots are made or tipped back, so long as no suspect is cleared.
pub proof fn stays_held(earlier: [Lot], later: [Lot], before: Inquiry, after: Inquiry, id: Int) {
  require lineage.keeps_inputs(earlier, later) and are_in_order(later)
  require before.test.lot < earlier.size and id < earlier.size
  require clears_nothing(before, after) and is_held_by(earlier, before, id)
  claim is_held_by(later, after, id)

  prove every source in 0..earlier.size {
    if is_suspect(earlier, before, source) and descends(earlier, id, source) {
      is_suspect(later, after, source) and descends(later, id, source)
    }
  } by {
    // The suspect is still an ancestor of the tested lot.
    lineage.descent_is_kept(earlier, later, before.test.lot, source)

    // It's still an ancestor of the held one too.
    lineage.descent_is_kept(earlier, later, id, source)
  }
}

// Making more lots doesn't change whether a test holds an earlier one.
pub proof fn is_settled(earlier: [Lot], later: [Lot], inquiry: Inquiry, id: Int) {
  require are_in_order(earlier) and earlier.is_prefix_of(later)
  require inquiry.test.lot < earlier.size and 0 <= id < earlier.size
  claim is_held_by(later, inquiry, id) == is_held_by(earlier, inquiry, id)

  prove every source in 0..later.size {
    (is_suspect(later, inquiry, source) and descends(later, id, source))
      == (source < earlier.size
        and is_suspect(earlier, inquiry, source)
        and descends(earlier, id, source))
  } by {
    // The tested lot has the same ancestors as before.
    lineage.descent_is_settled(earlier, later, inquiry.test.lot, source)

    // So has this one, and none of them is new.
    lineage.descent_is_settled(earlier, later, id, source)
    lineage.ancestor_comes_first(earlier, id, source)
  }
}

// A test holds the same lots so long as each has the same ingredients, whatever else changes.
pub proof fn goes_by_inputs(earlier: [Lot], later: [Lot], inquiry: Inquiry, id: Int) {
  require lineage.keeps_inputs(earlier, later) and lineage.keeps_inputs(later, earlier)
  require are_in_order(earlier) and are_in_order(later)
  require inquiry.test.lot < earlier.size and id < earlier.size
  claim is_held_by(later, inquiry, id) == is_held_by(earlier, inquiry, id)

  if is_held_by(earlier, inquiry, id) { stays_held(earlier, later, inquiry, inquiry, id) }

  // The same argument goes backward too.
  if is_held_by(later, inquiry, id) { stays_held(later, earlier, inquiry, inquiry, id) }
}

// A lot that has been made since a test is held by it just if one of its inputs is.
pub proof fn comes_by_an_input(earlier: [Lot], later: [Lot], inquiry: Inquiry, id: Int) {
  require are_in_order(earlier) and are_in_order(later) and earlier.is_prefix_of(later)
  require inquiry.test.lot < earlier.size <= id < later.size
  claim is_held_by(later, inquiry, id)
    == any input in later[id].inputs { is_held_by(later, inquiry, input.lot) }

  // It's no ancestor of the tested lot, so it's no suspect itself.
  lineage.descent_is_settled(earlier, later, inquiry.test.lot, id)
  lineage.ancestor_comes_first(earlier, inquiry.test.lot, id)
}

// Whether just the lots that the test holds are flagged.
pub spec fn flags_just_held(lots: [Lot], inquiry: Inquiry, flags: [Bool]) -> Bool {
  flags.size == lots.size
    and every id in 0..lots.size { flags[id] == is_held_by(lots, inquiry, id) }
}

pub spec fn clears_nothing(before: Inquiry, after: Inquiry) -> Bool {
  after.test == before.test
    and after.withdrawal == before.withdrawal
    and every ruled in after.ruled_out { before.ruled_out.has(ruled) }
}

pub fn suspects(lots: [Lot], inquiry: Inquiry) -> List<Bool> {
  proved require are_in_order(lots)
  require inquiry.test.lot < lots.size
  claim result.size == lots.size
  claim every id in 0..lots.size { result[id] == is_suspect(lots, inquiry, id) }

  ancestors = ancestors_of(lots, inquiry.test.lot)
  List.filled_by(
    lots.size,
    id => inquiry.is_open() and ancestors[id] and not inquiry.has_ruled_out(id),
  )
}

pub fn held_by(lots: [Lot], inquiry: Inquiry) -> List<Bool> {
  proved require are_in_order(lots)
  require inquiry.test.lot < lots.size
  claim result.size == lots.size
  claim every id in 0..lots.size { result[id] == is_held_by(lots, inquiry, id) }

  // While a failed test stands, nothing that has any of its lot in it is free.
  claim if inquiry.test.has_failed and inquiry.withdrawal is none {
    every id in 0..lots.size {
      if descends(lots, id, inquiry.test.lot) { result[id] }
    }
  }

  // A pass holds nothing, and nor does a result that's been withdrawn.
  claim if not inquiry.test.has_failed or inquiry.withdrawal is not none { not result.has(true) }

  // Held fruit can't be freed by blending it away.
  claim every id, lot in lots {
    every input in lot.inputs {
      if result[input.lot] { result[id] }
    }
  }

  descendants(lots, suspects(lots, inquiry))
}

// Carries what a test held among the `earlier` lots on to those that have been made since.
pub fn flag_new_lots(
  earlier: ProofOnly<List<Lot>>,
  lots: [Lot],
  inquiry: Inquiry,
  edit held: List<Bool>,
) {
  proved require are_in_order(earlier) and are_in_order(lots) and earlier.is_prefix_of(lots)
  proved require inquiry.test.lot < earlier.size and flags_just_held(earlier, inquiry, held)
  claim flags_just_held(lots, inquiry, held)

  prove every id in 0..held.size { held[id] == is_held_by(lots, inquiry, id) } by {
    is_settled(earlier, lots, inquiry, id)
  }

  for id in held.size..lots.size {
    invariant held.size == id
      and every done in 0..id { held[done] == is_held_by(lots, inquiry, done) }

    proof comes_by_an_input(earlier, lots, inquiry, id)
    held.push(lots[id].inputs.any(input => held[input.lot]))
  }
}

// Why a lot is held. Both paths begin at the suspect `source`. One goes down to the tested lot, and
// the other to the held one.
pub data Trail { source: LotId, to_tested: List<LotId>, to_held: List<LotId> }

pub spec fn explains(lots: [Lot], inquiry: Inquiry, trail: Trail, id: Int) -> Bool {
  is_suspect(lots, inquiry, trail.source)
    and is_path(lots, trail.to_tested, trail.source, inquiry.test.lot)
    and is_path(lots, trail.to_held, trail.source, id)
}

// Of the suspects that a lot descends from, this takes the last by rank. That's the tested lot if
// it's one of them, and the two paths then have only their first lot in common.
pub fn trail(lots: [Lot], inquiry: Inquiry, id: LotId) -> Trail {
  proved require are_in_order(lots) and is_held_by(lots, inquiry, id)
  require inquiry.test.lot < lots.size and id < lots.size
  claim explains(lots, inquiry, result, id)

  // A lot that has the tested one in it is never passed off as only sharing a source with it.
  claim (result.source == inquiry.test.lot) == descends(lots, id, inquiry.test.lot)

  (suspected, ancestors) = (suspects(lots, inquiry), ancestors_of(lots, id))
  order = lineage.in_order(lots)
  for rank in reverse 0..lots.size {
    // No suspect of a higher rank is an ancestor, and the tested lot has the highest of them all.
    invariant every other in 0..lots.size {
      if lots[other].rank >= rank { not (suspected[other] and ancestors[other]) }
    }

    source = order[rank]
    if suspected[source] and ancestors[source] {
      proof lineage.ancestor_comes_first(lots, inquiry.test.lot, source)
      prove is_suspect(lots, inquiry, inquiry.test.lot)
      to_tested = lineage.path(lots, source, inquiry.test.lot)
      return Trail { source, to_tested, to_held: lineage.path(lots, source, id) }
    }
  }

  // A held lot descends from a suspect, so the loop has returned.
  prove false
  panic("a held lot descends from a suspect")
}

pub data RecallLine { sent: Consignment, trail: Trail }

// Whether the cartons have fruit from the tested lot itself, and don't just share a source with it.
pub fn RecallLine.is_direct(self) -> Bool { @trail.to_tested.size == 1 }

pub fn recall(lots: [Lot], consignments: [Consignment], inquiry: Inquiry) -> List<RecallLine> {
  proved require are_in_order(lots)
  require inquiry.test.lot < lots.size
  claim result.map(line => line.sent)
    == consignments.filter(sent => is_held_by(lots, inquiry, sent.lot))
  claim every line in result { explains(lots, inquiry, line.trail, line.sent.lot) }

  held = held_by(lots, inquiry)
  var lines = List<RecallLine>()
  for sent in consignments {
    if held[sent.lot] {
      lines.push(RecallLine { sent, trail: trail(lots, inquiry, sent.lot) })
    }
  }

  lines
}
