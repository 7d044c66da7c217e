// The words for the proof that a late tip back keeps the ledger's rules.
part of ledger

// Whether the step's outputs are marked, and so is each lot that has a marked input.
spec fn is_reach_of(lots: [Lot], step: Size, marks: [Bool]) -> Bool {
  marks.size == lots.size and every id, lot in lots {
    (marks[id] or not lot.is_output_of(step)) and every input in lot.inputs {
      input.lot < lots.size and (marks[id] or not marks[input.lot])
    }
  }
}

// Whether this is what the late tip back makes of the lot, leaving its rank aside.
spec fn is_mixed(before: Lot, after: Lot, tip: LateTipBack, step: Size, is_tainted: Bool) -> Bool {
  added = Ingredient { lot: tip.source, grams: tip.grams else 0, is_late: true }
  after.inputs == (if before.is_output_of(step) { before.inputs + [added] } else { before.inputs })
    and after.is_organic == (before.is_organic and not is_tainted)
    and after.label_lost_to
      == (if before.is_organic and is_tainted { some(tip) } else { before.label_lost_to })
    and after.date == before.date
    and after.origin == before.origin
    and after.grade == before.grade
    and after.grams == before.grams
    and after.carton_grams == before.carton_grams
}
