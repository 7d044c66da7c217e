// The words for the proof that a late tip back and a marking keep the ledger's rules.
part of ledger

// Whether the step's outputs are flagged, and so is each lot that has a flagged input.
spec fn is_reach_of(lots: [Lot], step: Size, flags: [Bool]) -> Bool {
  flags.size == lots.size and every id, lot in lots {
    (flags[id] or not lot.is_output_of(step)) and every input in lot.inputs {
      input.lot < lots.size and (flags[id] or not flags[input.lot])
    }
  }
}

// Whether this is what the late tip back makes of the lot, leaving its rank aside.
spec fn is_mixed(before: Lot, after: Lot, tip: LateTipBack, step: Size, is_tainted: Bool) -> Bool {
  added = Ingredient { lot: tip.source, grams: tip.grams else 0, is_late: true }
  after.inputs == (if before.is_output_of(step) { before.inputs + [added] } else { before.inputs })
    and after.label.entered == before.label.entered
    and after.label.last_change
      == (if before.is_organic() and is_tainted {
        some(:taken_by(tip))
      } else {
        before.label.last_change
      })
    and after == Lot { ..before, rank: after.rank, inputs: after.inputs, label: after.label }
}

// Whether the late tip back put fruit that isn't organic into the lot.
spec fn keeps_label_from(lots: [Lot], tip: LateTipBack, id: Int) -> Bool {
  lots.get(tip.source) is some(source)
    and not source.is_organic()
    and is_downstream(lots, id, tip.batch)
}

// Going back by ingredients that have lost their labels too always ends at a late one, or at a
// batch that was left unlabeled.
proof fn loss_has_a_cause(ledger: Ledger, id: Int) {
  require 0 <= id < ledger.lots.size and ledger.lots[id].label.is_lost()
  claim contains_left_unlabeled(ledger.lots, id)
    or any tip in ledger.late_tip_backs { keeps_label_from(ledger.lots, tip, id) }
  decreases ledger.lots[id].rank

  if ledger.lots[id].inputs.first_where(each => not ledger.lots[each.lot].is_organic())
        is some(input)
      and not input.is_late {
    loss_has_a_cause(ledger, input.lot)
  }
}

// Whether this is what a marking makes of a lot that it reaches.
spec fn is_given_label(before: Lot, after: Lot) -> Bool {
  after.label.entered == before.label.entered
    and after.label.last_change == some(:given)
    and after == Lot { ..before, label: after.label }
}

proof fn markings_still_reach(earlier: [Lot], later: [Lot], markings: [Marking]) {
  require lineage.keeps_inputs(earlier, later) and lineage.are_in_order(later)
  claim every id in 0..earlier.size {
    every marking in markings {
      if lineage.descends(earlier, id, marking.lot) { lineage.descends(later, id, marking.lot) }
    }
  } by {
    lineage.descent_is_kept(earlier, later, id, marking.lot)
  }
}

proof fn still_contain_left_unlabeled(earlier: [Lot], later: [Lot]) {
  require lineage.keeps_inputs(earlier, later) and lineage.are_in_order(later)
  require every id, lot in earlier { later[id].label.entered == lot.label.entered }
  claim every id in 0..earlier.size {
    if contains_left_unlabeled(earlier, id) { contains_left_unlabeled(later, id) }
  }

  prove every id in 0..earlier.size {
    every batch in 0..earlier.size {
      if lineage.descends(earlier, id, batch) { lineage.descends(later, id, batch) }
    }
  } by {
    lineage.descent_is_kept(earlier, later, id, batch)
  }
}
