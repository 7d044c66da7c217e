// Which lots a marking labels, and why a lot has lost its label. labels.stet says what a label can
// be.
part of ledger

// Whether the lots are the same, leaving aside what has happened to their labels since their
// entries.
pub spec fn differ_only_in_labels(earlier: [Lot], later: [Lot]) -> Bool {
  earlier.size == later.size and every id, lot in earlier {
    later[id] == Lot { ..lot, label: later[id].label }
      and later[id].label.entered == lot.label.entered
  }
}

// Whether the lot was left unlabeled by choice, or was made from one that was.
pub spec fn contains_left_unlabeled(lots: [Lot], id: Int) -> Bool {
  any batch in 0..lots.size {
    lots[batch].label.entered == :left_unlabeled and lineage.descends(lots, id, batch)
  }
}

// No organic lot has any conventional fruit in it, however many steps back that went in.
pub proof fn organic_all_the_way_back(ledger: Ledger, id: Int, ancestor: Int) {
  require 0 <= id < ledger.lots.size and ledger.lots[id].is_organic()
  require lineage.descends(ledger.lots, id, ancestor)
  claim 0 <= ancestor < ledger.lots.size and ledger.lots[ancestor].is_organic()
  decreases ledger.lots[id].rank

  if id != ancestor {
    organic_all_the_way_back(ledger, lineage.parent_toward(ledger.lots, id, ancestor), ancestor)
  }
}

pub fn Ledger.mark_organic(edit self, marking: Marking) {
  claim succeeds == can_mark(old self, marking.lot)
  claim if fails { identical(self, old self) } else { @markings == old @markings + [marking] }

  // The delivery becomes organic, and so does each descendant whose every ingredient then is,
  // unless it contains a batch that was left unlabeled. An outdated marking doesn't stop at those.
  // No other lot becomes organic, and none stops being so.
  claim if succeeds { @lots[marking.lot].is_organic() }
  claim @lots.size == old @lots.size
  claim if succeeds {
    every id, before in old @lots {
      is_pure = every input in before.inputs { @lots[input.lot].is_organic() }
      may_gain = not (marking.spares_unlabeled and contains_left_unlabeled(old @lots, id))
      gains = lineage.descends(old @lots, id, marking.lot) and is_pure and may_gain
      @lots[id].is_organic() == (before.is_organic() or gains)
    }
  }

  // Those are the lots that the clerk is told of first.
  claim if succeeds {
    every id, before in old @lots {
      (old self).labeled_by_marking(marking.lot, is_outdated: not marking.spares_unlabeled).has(id)
        == (@lots[id].is_organic() and not before.is_organic())
    }
  }

  // A lot that gets its label back no longer counts as having lost it, and the others stay as they
  // were.
  claim every id, before in old @lots {
    if @lots[id].is_organic() {
      not @lots[id].label.is_lost()
    } else {
      @lots[id].label == before.label
    }
  }

  // Only labels change, and not those of the cartons that have gone.
  claim differ_only_in_labels(old @lots, @lots)
  claim @lots.map(as_made) == (old @lots).map(as_made)
  claim @stock == old @stock and @waste == old @waste and @consignments == old @consignments
  claim @deliveries == old @deliveries and @steps == old @steps
  claim @late_tip_backs == old @late_tip_backs

  _ = @grower_to_certify(marking.lot)
  labeled = @labeled_by_marking(marking.lot, is_outdated: marking.is_outdated())

  // Nothing with this delivery in it is organic yet.
  prove every id in labeled { not @lots[id].is_organic() } by {
    if @lots[id].is_organic() { organic_all_the_way_back(self, id, marking.lot) }
  }

  give_labels(edit @lots, labeled)
  @markings.push(marking)
  proof still_contain_left_unlabeled(old @lots, @lots)
}

fn give_labels(edit lots: List<Lot>, ids: [LotId]) {
  proved require every id in ids { id < lots.size }
  claim lots.size == old lots.size
  claim every id, before in old lots {
    if ids.has(id) { is_given_label(before, lots[id]) } else { lots[id] == before }
  }

  for at, id in ids {
    invariant lots.size == old lots.size and every other, before in old lots {
      if ids[..at].has(other) { is_given_label(before, lots[other]) } else { lots[other] == before }
    }

    lots[id].label.give()
  }
}

// Returns the lots that become organic if this delivery is marked, each after its ingredients.
pub fn Ledger.labeled_by_marking(self, delivery: LotId, is_outdated: Bool = false) -> List<LotId> {
  require delivery < @lots.size
  claim every id in result { id < @lots.size }
  claim every id, lot in @lots {
    is_pure = every input in lot.inputs { @lots[input.lot].is_organic() or result.has(input.lot) }
    may_gain = is_outdated or not contains_left_unlabeled(@lots, id)
    result.has(id) == (lineage.descends(@lots, id, delivery) and is_pure and may_gain)
  }

  (below, unlabeled) = (lineage.descendants_of(@lots, delivery), @containing_left_unlabeled())
  reached = List.filled_by(@lots.size, id => below[id] and (is_outdated or not unlabeled[id]))
  order = lineage.in_order(@lots)
  var gains = List.filled(@lots.size, false)
  for rank, id in order {
    invariant gains.size == @lots.size and every other, lot in @lots {
      is_pure = every input in lot.inputs { @lots[input.lot].is_organic() or gains[input.lot] }
      gains[other] == (lot.rank < rank and reached[other] and is_pure)
    }

    gains[id] = reached[id]
      and @lots[id].inputs.all(input => @lots[input.lot].is_organic() or gains[input.lot])
  }

  order.filter(id => gains[id])
}

// Flags each batch that was left unlabeled by choice, and all that was made from one.
pub fn Ledger.containing_left_unlabeled(self) -> List<Bool> {
  claim result.size == @lots.size
  claim every id in 0..@lots.size { result[id] == contains_left_unlabeled(@lots, id) }

  lineage.descendants(@lots, @lots.map(lot => lot.label.was_left_unlabeled()))
}

// Returns the batches that were left unlabeled by choice, and are in one of the flagged lots.
pub fn Ledger.left_unlabeled_in(self, flags: [Bool]) -> List<LotId> {
  require flags.size == @lots.size
  claim every batch in result { batch < @lots.size }
  claim every batch, lot in @lots {
    is_in_one = any id in 0..flags.size { flags[id] and lineage.descends(@lots, id, batch) }
    result.has(batch) == (lot.label.entered == :left_unlabeled and is_in_one)
  }

  lineage.flagged(lineage.ancestors(@lots, flags))
    .filter(id => @lots[id].label.was_left_unlabeled())
}

// Returns whose certificate it takes to mark this lot. Fails unless it's a delivery with no label.
pub fn Ledger.grower_to_certify(self, id: LotId) -> GrowerId {
  lot = @lots.get(id) else fail Refusal.unknown_lot
  :delivered(grower, _) = lot.origin else fail Refusal.not_a_delivery(id)
  if lot.is_organic() { fail Refusal.already_organic(id) }
  grower
}

// Returns the cartons of a lot and of its descendants that were labeled organic when they left.
pub fn Ledger.left_as_organic(self, id: LotId) -> List<Consignment> {
  require id < @lots.size
  claim result
    == @consignments.filter(sent => sent.is_organic and lineage.descends(@lots, sent.lot, id))

  below = lineage.descendants_of(@lots, id)
  @consignments.filter(sent => sent.is_organic and below[sent.lot])
}

pub type LabelLoss = tipped_back(LateTipBack) | left_unlabeled(batch: LotId)

// Returns what keeps the label from a lot that has lost it. That's the late tip back that took it,
// unless a marking has since made that source organic.
pub fn Ledger.why_label_is_lost(self, id: LotId) -> LabelLoss? {
  require id < @lots.size
  claim (result is not none) == @lots[id].label.is_lost()
  claim if result is some(:tipped_back(tip)) {
    @late_tip_backs.has(tip) and keeps_label_from(@lots, tip, id)
  }

  claim if result is some(:left_unlabeled(batch)) {
    @lots.get(batch) is some(lot)
      and lot.label.entered == :left_unlabeled
      and lineage.descends(@lots, id, batch)
      and every tip in @late_tip_backs { not keeps_label_from(@lots, tip, id) }
  }

  some(:taken_by(taker)) = @lots[id].label.last_change else return none
  above = lineage.flagged(lineage.ancestors_of(@lots, id))
  causes = @late_tip_backs.filter(
    tip => not @lots[tip.source].is_organic() and @has_output_among(tip.batch, above)
  )
  prove every tip in @late_tip_backs { causes.has(tip) == keeps_label_from(@lots, tip, id) }
  proof loss_has_a_cause(self, id)
  if causes.has(taker) { return :tipped_back(taker) }
  if causes.first() is some(other) { return :tipped_back(other) }

  // It had its label from an earlier release's marking, which no new one gives back.
  :left_unlabeled(try above.first_where(batch => @lots[batch].label.was_left_unlabeled()))
}

// Whether one of these lots came out of the step that made the batch.
fn Ledger.has_output_among(self, batch: LotId, ids: [LotId]) -> Bool {
  :made(_, step) = @lots[batch].origin else return false
  ids.any(id => @lots[id].is_output_of(step))
}
