// The account of all the fruit: each lot, how it was made, and how much of it is left.
import time { Date }
import ./labels { Label }
import ./acceptance {
  can_mark, can_process, can_ship, can_take, can_tip_back, is_downstream, is_made_with,
}
import ./cartons { comes_before, has_left, is_next, is_whole }
import ./lineage
import ./lots { Consignment, Ingredient, Lot }
import ./postings { as_ingredients, as_made, as_shipped, made_by, on_time, shipped_by }
import ./records {
  Delivery, GrowerId, LateTipBack, LotId, Marking, Output, Portion, Shipment, Step,
}
import ./refusals { Refusal }

part proofs/ledger

// `stock` has the grams that are left of each lot. `steps` are as they were written, and `waste`
// has the grams that each one lost, with its late tip backs counted.
pub type Ledger {
  pub readonly lots: List<Lot> = [],
  pub readonly stock: List<Int> = [],
  pub readonly deliveries: List<Delivery> = [],
  pub readonly steps: List<Step> = [],
  pub readonly waste: List<Int> = [],
  pub readonly late_tip_backs: List<LateTipBack> = [],
  pub readonly markings: List<Marking> = [],
  pub readonly consignments: List<Consignment> = [],
}
  // Each step's inputs equal its outputs plus its recorded loss.
  claim every step in @steps { is_balanced(step) }
  // Each lot ranks above all that went into it, so none is its own ancestor.
  claim lineage.are_in_order(@lots)
  // A lot is organic only if every one that it was made from is.
  claim every lot in @lots {
    every input in lot.inputs {
      input.lot < @lots.size and (not lot.is_organic() or @lots[input.lot].is_organic())
    }
  }
  // Nothing went into a delivery, and no step left it unlabeled.
  claim every lot in @lots {
    lot.origin is :made(_, _) or (lot.inputs.is_empty() and lot.label.entered != :left_unlabeled)
  }
  // A lot has a label that its own entry didn't give it only if a marked delivery is in it.
  claim every id, lot in @lots {
    if lot.label.entered != :organic and lot.label.has_been_organic() {
      any marking in @markings { lineage.descends(@lots, id, marking.lot) }
    }
  }
  // A batch that was left unlabeled has never had the label, unless from an earlier release.
  claim every lot in @lots {
    if lot.label.entered == :left_unlabeled and lot.label.has_been_organic() {
      any marking in @markings { not marking.spares_unlabeled }
    }
  }
  // A lot has lost its label only for as long as one of its ingredients isn't organic, unless it
  // should never have had it.
  claim every id, lot in @lots {
    if lot.label.is_lost() {
      is_impure = any input in lot.inputs { not @lots[input.lot].is_organic() }
      not lot.is_organic() and (is_impure or contains_left_unlabeled(@lots, id))
    }
  }
  // If a lot has had the label, so has all that went into it on time.
  claim every lot in @lots {
    every input in lot.inputs {
      if lot.label.has_been_organic() and not input.is_late {
        @lots[input.lot].label.has_been_organic()
      }
    }
  }
  // Each late ingredient has its late tip back.
  claim every id, lot in @lots {
    every input in lot.inputs {
      if input.is_late {
        any tip in @late_tip_backs {
          tip.source == input.lot and is_made_with(@lots, id, tip.batch)
        }
      }
    }
  }
  // A lot that wasn't delivered names a step that has its inputs, of which there's at least one.
  // That step still balances with the late ones counted.
  claim @waste.size == @steps.size
  claim every lot in @lots {
    if lot.origin is :made(kind, number) {
      @steps.get(number) is some(step)
        and step.kind == kind
        and as_ingredients(step.inputs) == on_time(lot.inputs)
        and step.inputs.size > 0
        and lot.inputs.sum(input => input.grams)
          == step.outputs.sum(output => output.grams) + @waste[number]
    }
  }
  // No lot gives more than it had.
  claim @stock.size == @lots.size
  claim every id, lot in @lots { 0 <= @stock[id] <= lot.grams }
  claim every sent in @consignments { sent.lot < @lots.size }
  claim every step in @steps {
    every input in step.inputs { input.lot < @lots.size }
  }
  // No late tip back is ever forgotten by its batch.
  claim every tip in @late_tip_backs {
    max(tip.source, tip.batch) < @lots.size and @lots[tip.batch].inputs.has(Ingredient {
      lot: tip.source,
      grams: tip.grams else 0,
      is_late: true,
    })
  }
  // Every gram of each lot is still in stock, or was shipped, or went into a step.
  claim every id, lot in @lots {
    lot.grams
      == @stock[id]
        + shipped_from(@consignments, id)
        + @steps.sum(step => taken_from(step.inputs, id))
        + tipped_from(@late_tip_backs, id)
  }
  // Every gram that was delivered is in stock, shipped or recorded as lost.
  claim @deliveries.sum(delivery => delivery.grams)
    == @stock.sum() + @consignments.sum(sent => sent.grams) + @waste.sum()
  // A boxed lot only ever has whole cartons.
  claim every id, lot in @lots { is_whole(lot, lot.grams) and is_whole(lot, @stock[id]) }
  claim every sent in @consignments { has_left(sent, @lots[sent.lot], @stock[sent.lot]) }
  // No carton number of a lot is ever shipped twice.
  claim every later, sent in @consignments {
    every earlier in 0..later { comes_before(@consignments[earlier], sent) }
  }

pub spec fn is_balanced(step: Step) -> Bool {
  step.inputs.sum(input => input.grams) == step.outputs.sum(output => output.grams) + step.loss
}

pub spec fn shipped_from(consignments: [Consignment], id: Int) -> Int {
  consignments.sum(sent => if sent.lot == id { sent.grams } else { 0 })
}

pub spec fn taken_from(portions: [Portion], id: Int) -> Int {
  portions.sum(portion => if portion.lot == id { portion.grams } else { 0 })
}

pub spec fn tipped_from(tips: [LateTipBack], id: Int) -> Int {
  tips.sum(tip => if tip.source == id { tip.grams else 0 } else { 0 })
}

// Whether each portion has come out of its own lot's stock.
pub spec fn is_drawn(before: [Int], after: [Int], portions: [Portion]) -> Bool {
  every portion in portions {
    portion.lot < min(before.size, after.size)
      and after[portion.lot] == before[portion.lot] - portion.grams
  }
}

// Whether the lots are the same, leaving aside what has happened to their labels since their
// entries.
pub spec fn differ_only_in_labels(earlier: [Lot], later: [Lot]) -> Bool {
  earlier.size == later.size and every id, lot in earlier {
    later[id] == Lot { ..lot, label: later[id].label }
      and later[id].label.entered == lot.label.entered
  }
}

// Whether the lot was left unlabeled by choice, or was made from one that was.
pub spec fn contains_left_unlabeled(lots: [Lot], id: Int) -> Bool {
  any batch in 0..lots.size {
    lots[batch].label.entered == :left_unlabeled and lineage.descends(lots, id, batch)
  }
}

pub fn Ledger.new() -> Ledger { Ledger {} }

// No organic lot has any conventional fruit in it, however many steps back that went in.
pub proof fn organic_all_the_way_back(ledger: Ledger, id: Int, ancestor: Int) {
  require 0 <= id < ledger.lots.size and ledger.lots[id].is_organic()
  require lineage.descends(ledger.lots, id, ancestor)
  claim 0 <= ancestor < ledger.lots.size and ledger.lots[ancestor].is_organic()
  decreases ledger.lots[id].rank

  if id != ancestor {
    organic_all_the_way_back(ledger, lineage.parent_toward(ledger.lots, id, ancestor), ancestor)
  }
}

// No lot is ever its own ancestor: no line of one step or more leads from a lot back to itself.
pub proof fn has_no_loop(ledger: Ledger, way: [LotId], id: Int) {
  claim if lineage.is_path(ledger.lots, way, id, id) { way.size == 1 }

  if lineage.is_path(ledger.lots, way, id, id) and way.size > 1 {
    lineage.path_rises(ledger.lots, way, id, id, way.size - 1)
  }
}

pub fn Ledger.receive(edit self, delivery: Delivery) {
  // It makes one lot, which has its grower, its label and its weight, and is all in stock.
  claim @lots.size == old @lots.size + 1 and @lots[..old @lots.size] == old @lots
  claim @lots.last() is some(lot)
    and lot.origin == :delivered(delivery.grower, delivery.note)
    and lot.is_organic() == delivery.is_organic
    and lot.grams == delivery.grams
  claim @stock == old @stock + [delivery.grams]
  claim @lots.map(as_made) == (old @lots).map(as_made) + made_by(:delivery(delivery))
  claim @deliveries == old @deliveries + [delivery]
  claim @steps == old @steps and @consignments == old @consignments
  claim @waste == old @waste and @late_tip_backs == old @late_tip_backs
  claim @markings == old @markings

  @lots.push(Lot {
    rank: @lots.size,
    date: delivery.date,
    origin: :delivered(delivery.grower, delivery.note),
    inputs: [],
    grade: :unsorted,
    label: Label.of_delivery(delivery.is_organic),
    grams: delivery.grams,
    carton_grams: none,
  })

  @stock.push(delivery.grams)
  @deliveries.push(delivery)
  proof still_contain_left_unlabeled(old @lots, @lots)
}

pub fn Ledger.process(edit self, step: Step) {
  claim succeeds == can_process(old self, step)
  claim if fails { identical(self, old self) } else { @steps == old @steps + [step] }

  claim if succeeds and step.kind == :write_off { step.outputs.is_empty() }

  claim if succeeds { is_drawn(old @stock, @stock, step.inputs) }

  // Each output becomes a lot of that weight, which remembers every input. No other lot changes.
  claim @lots[..old @lots.size] == old @lots
  claim if succeeds {
    @lots.size == old @lots.size + step.outputs.size and every i, output in step.outputs {
      lot = @lots[old @lots.size + i]
      lot.grams == output.grams
        and lot.inputs == as_ingredients(step.inputs)
        and lot.is_organic() == step.is_organic
        and (lot.label.entered == :left_unlabeled)
          == (not step.is_organic
            and every input in step.inputs { (old @lots)[input.lot].is_organic() })
    }
  }

  claim if succeeds {
    @lots.map(as_made) == (old @lots).map(as_made) + made_by(:step(step))
  }

  claim if succeeds { @waste == old @waste + [step.loss] }
  claim @deliveries == old @deliveries and @consignments == old @consignments
  claim @late_tip_backs == old @late_tip_backs and @markings == old @markings

  @check_available(step.inputs, step.date)
  if not has_fitting_outputs(step) { fail Refusal.wrong_outputs }
  accounted = step.grams_out() + step.loss
  if step.grams_in() != accounted { fail Refusal.unbalanced(step.grams_in(), accounted) }
  conventional = step.inputs.first_where(input => not @lots[input.lot].is_organic())?.lot
  if step.is_organic and conventional is some(id) { fail Refusal.not_organic(id) }
  label = Label.of_output(step.is_organic, conventional is none)

  draw(edit @stock, step.inputs)
  (number, first) = (@steps.size, @lots.size)
  @lots.append(
    List.filled_by(
      step.outputs.size,
      i => lot_from(step, number, step.outputs[i], label, first + i),
    )
  )
  @stock.append(step.outputs.map(output => Int(output.grams)))
  @waste.push(step.loss)
  @steps.push(step)

  // No step, shipment or late tip back has taken from the new lots.
  prove every id in first..@lots.size {
    shipped_from(@consignments, id) == 0
      and tipped_from(@late_tip_backs, id) == 0
      and @steps.sum(done => taken_from(done.inputs, id)) == 0
  }

  proof markings_still_reach(old @lots, @lots, @markings)
  proof still_contain_left_unlabeled(old @lots, @lots)
}

pub fn Ledger.tip_back_late(edit self, tip: LateTipBack) {
  claim succeeds == can_tip_back(old self, tip)
  claim if fails {
    identical(self, old self)
  } else {
    @late_tip_backs == old @late_tip_backs + [tip]
  }

  // The source becomes an ingredient of each of the step's outputs, and of no other lot.
  claim @lots.size == old @lots.size
  claim if succeeds {
    added = Ingredient { lot: tip.source, grams: tip.grams else 0, is_late: true }
    every id, before in old @lots {
      @lots[id].inputs
        == if is_made_with(old @lots, id, tip.batch) {
          before.inputs + [added]
        } else {
          before.inputs
        }
    }
  }

  // A source that isn't organic takes the label from all that it reaches, and from nothing else.
  claim if succeeds {
    every id, before in old @lots {
      is_lost = before.is_organic()
        and not (old @lots)[tip.source].is_organic()
        and is_downstream(old @lots, id, tip.batch)
      @lots[id].is_organic() == (before.is_organic() and not is_lost)
        and @lots[id].label.last_change
          == if is_lost { some(:taken_by(tip)) } else { before.label.last_change }
    }
  }

  // What was weighed goes from the source's stock to that step's waste.
  claim if succeeds {
    grams = tip.grams else 0
    @stock == (old @stock).with_item_at(tip.source, (old @stock)[tip.source] - grams)
      and @lots[tip.batch].origin is :made(_, step)
      and @waste == (old @waste).with_item_at(step, (old @waste)[step] + grams)
  }

  // No lot's code or weight changes, and nor does any shipped carton's number.
  claim every id, before in old @lots { @lots[id].origin == before.origin }
  claim every id, before in old @lots { @lots[id].label.entered == before.label.entered }
  claim @lots.map(as_made) == (old @lots).map(as_made)
  claim @deliveries == old @deliveries and @steps == old @steps
  claim @consignments == old @consignments and @markings == old @markings

  if max(tip.batch, tip.source) >= @lots.size { fail Refusal.unknown_lot }
  :made(_, step) = @lots[tip.batch].origin else fail Refusal.not_made(tip.batch)
  date = @lots[tip.batch].date
  if @lots[tip.source].date > date { fail Refusal.after_batch(tip.source, tip.batch) }
  reached = lineage.descendants(@lots, @lots.map(lot => lot.is_output_of(step)))
  if reached[tip.source] { fail Refusal.own_ancestor(tip.source, tip.batch) }
  if tip.grams is some(grams) { @check_available([Portion { lot: tip.source, grams }], date) }

  prove every id in 0..@lots.size { reached[id] == is_downstream(@lots, id, tip.batch) }
  mix_in(edit @lots, tip, step, reached)
  prove every id, before in old @lots { as_made(@lots[id]) == as_made(before) }
  @stock[tip.source] -= tip.weighed_grams()
  @waste[step] += tip.weighed_grams()
  @late_tip_backs.push(tip)
  proof markings_still_reach(old @lots, @lots, @markings)
  proof still_contain_left_unlabeled(old @lots, @lots)
}

// `reached` marks the step's outputs and their descendants, which now have to follow the source.
fn mix_in(edit lots: List<Lot>, tip: LateTipBack, step: Size, reached: [Bool]) {
  proved require lineage.are_in_order(lots) and is_reach_of(lots, step, reached)
  proved require tip.source < lots.size and not reached[tip.source]
  claim lineage.are_in_order(lots) and lots.size == old lots.size
  claim every id, before in old lots {
    is_mixed(before, lots[id], tip, step, reached[id] and not (old lots)[tip.source].is_organic())
  }

  ranks = lineage.ranks_with_last(lots, reached)
  is_conventional = not lots[tip.source].is_organic()
  for id in 0..lots.size {
    invariant every later in id..lots.size { lots[later] == (old lots)[later] }
    invariant every done in 0..id {
      lots[done].rank == ranks[done]
        and is_mixed((old lots)[done], lots[done], tip, step, reached[done] and is_conventional)
    }

    edit lot = lots[id]
    lot.rank = ranks[id]
    if lot.is_output_of(step) {
      lot.inputs.push(Ingredient { lot: tip.source, grams: tip.weighed_grams(), is_late: true })
    }

    if reached[id] and is_conventional { lot.label.lose_to(tip) }
  }
}

pub fn Ledger.mark_organic(edit self, marking: Marking) {
  claim succeeds == can_mark(old self, marking.lot)
  claim if fails { identical(self, old self) } else { @markings == old @markings + [marking] }

  // The delivery becomes organic, and so does each descendant whose every ingredient then is,
  // unless it contains a batch that was left unlabeled. An outdated marking doesn't stop at those.
  // No other lot becomes organic, and none stops being so.
  claim if succeeds { @lots[marking.lot].is_organic() }
  claim @lots.size == old @lots.size
  claim if succeeds {
    every id, before in old @lots {
      is_pure = every input in before.inputs { @lots[input.lot].is_organic() }
      may_gain = not (marking.spares_unlabeled and contains_left_unlabeled(old @lots, id))
      gains = lineage.descends(old @lots, id, marking.lot) and is_pure and may_gain
      @lots[id].is_organic() == (before.is_organic() or gains)
    }
  }

  // Those are the lots that the clerk is told of first.
  claim if succeeds {
    every id, before in old @lots {
      (old self).labeled_by_marking(marking.lot, is_outdated: not marking.spares_unlabeled).has(id)
        == (@lots[id].is_organic() and not before.is_organic())
    }
  }

  // A lot that gets its label back no longer counts as having lost it, and the others stay as they
  // were.
  claim every id, before in old @lots {
    if @lots[id].is_organic() {
      not @lots[id].label.is_lost()
    } else {
      @lots[id].label == before.label
    }
  }

  // Only labels change, and not those of the cartons that have gone.
  claim differ_only_in_labels(old @lots, @lots)
  claim @lots.map(as_made) == (old @lots).map(as_made)
  claim @stock == old @stock and @waste == old @waste and @consignments == old @consignments
  claim @deliveries == old @deliveries and @steps == old @steps
  claim @late_tip_backs == old @late_tip_backs

  _ = @grower_to_certify(marking.lot)
  labeled = @labeled_by_marking(marking.lot, is_outdated: marking.is_outdated())

  // Nothing with this delivery in it is organic yet.
  prove every id in labeled { not @lots[id].is_organic() } by {
    if @lots[id].is_organic() { organic_all_the_way_back(self, id, marking.lot) }
  }

  give_labels(edit @lots, labeled)
  @markings.push(marking)
  proof still_contain_left_unlabeled(old @lots, @lots)
}

fn give_labels(edit lots: List<Lot>, ids: [LotId]) {
  proved require every id in ids { id < lots.size }
  claim lots.size == old lots.size
  claim every id, before in old lots {
    if ids.has(id) { is_given_label(before, lots[id]) } else { lots[id] == before }
  }

  for at, id in ids {
    invariant lots.size == old lots.size and every other, before in old lots {
      if ids[..at].has(other) { is_given_label(before, lots[other]) } else { lots[other] == before }
    }

    lots[id].label.give()
  }
}

// Returns the lots that become organic if this delivery is marked, each after its ingredients.
pub fn Ledger.labeled_by_marking(self, delivery: LotId, is_outdated: Bool = false) -> List<LotId> {
  require delivery < @lots.size
  claim every id in result { id < @lots.size }
  claim every id, lot in @lots {
    is_pure = every input in lot.inputs { @lots[input.lot].is_organic() or result.has(input.lot) }
    may_gain = is_outdated or not contains_left_unlabeled(@lots, id)
    result.has(id) == (lineage.descends(@lots, id, delivery) and is_pure and may_gain)
  }

  (below, unlabeled) = (lineage.descendants_of(@lots, delivery), @containing_left_unlabeled())
  reached = List.filled_by(@lots.size, id => below[id] and (is_outdated or not unlabeled[id]))
  order = lineage.in_order(@lots)
  var gains = List.filled(@lots.size, false)
  for rank, id in order {
    invariant gains.size == @lots.size and every other, lot in @lots {
      is_pure = every input in lot.inputs { @lots[input.lot].is_organic() or gains[input.lot] }
      gains[other] == (lot.rank < rank and reached[other] and is_pure)
    }

    gains[id] = reached[id]
      and @lots[id].inputs.all(input => @lots[input.lot].is_organic() or gains[input.lot])
  }

  order.filter(id => gains[id])
}

// Marks each batch that was left unlabeled by choice, and all that was made from one.
pub fn Ledger.containing_left_unlabeled(self) -> List<Bool> {
  claim result.size == @lots.size
  claim every id in 0..@lots.size { result[id] == contains_left_unlabeled(@lots, id) }

  lineage.descendants(@lots, @lots.map(lot => lot.label.was_left_unlabeled()))
}

// Returns the batches that were left unlabeled by choice, and are in one of the marked lots.
pub fn Ledger.left_unlabeled_in(self, marks: [Bool]) -> List<LotId> {
  require marks.size == @lots.size
  claim every batch in result { batch < @lots.size }
  claim every batch, lot in @lots {
    is_in_one = any id in 0..marks.size { marks[id] and lineage.descends(@lots, id, batch) }
    result.has(batch) == (lot.label.entered == :left_unlabeled and is_in_one)
  }

  lineage.marked(lineage.ancestors(@lots, marks)).filter(id => @lots[id].label.was_left_unlabeled())
}

// Returns whose certificate it takes to mark this lot. Fails unless it's a delivery with no label.
pub fn Ledger.grower_to_certify(self, id: LotId) -> GrowerId {
  lot = @lots.get(id) else fail Refusal.unknown_lot
  :delivered(grower, _) = lot.origin else fail Refusal.not_a_delivery(id)
  if lot.is_organic() { fail Refusal.already_organic(id) }
  grower
}

pub fn Ledger.ship(edit self, shipment: Shipment) {
  claim succeeds == can_ship(old self, shipment)
  claim if fails { identical(self, old self) }
  claim @lots == old @lots and @deliveries == old @deliveries and @steps == old @steps
  claim @waste == old @waste and @late_tip_backs == old @late_tip_backs
  claim @markings == old @markings

  claim if succeeds { is_drawn(old @stock, @stock, shipment.portions) }

  // Each portion is written down against its buyer, and no earlier consignment changes.
  claim @consignments[..old @consignments.size] == old @consignments
  claim if succeeds {
    @consignments.size == old @consignments.size + shipment.portions.size
      and every i, portion in shipment.portions {
        sent = @consignments[old @consignments.size + i]
        sent.buyer == shipment.buyer and sent.lot == portion.lot and sent.grams == portion.grams
      }
  }

  claim if succeeds {
    @consignments.map(as_shipped)
      == (old @consignments).map(as_shipped) + shipped_by(:shipment(shipment))
  }

  // It leaves with the label that its lot has now.
  claim every sent in @consignments[old @consignments.size..] {
    sent.is_organic == @lots[sent.lot].is_organic()
  }

  // Its carton numbers run on from the last that left the lot, whether to a buyer or into a step.
  claim every sent in @consignments[old @consignments.size..] {
    is_next(sent, @lots[sent.lot], (old @stock)[sent.lot])
  }

  @check_available(shipment.portions, shipment.date)
  leaving = shipment.portions.map(portion => @consignment_of(shipment, portion))
  draw(edit @stock, shipment.portions)
  @consignments.append(leaving)
}

pub fn Ledger.in_stock(self) -> List<LotId> {
  claim every id: LotId { result.has(id) == (id < @stock.size and @stock[id] > 0) }

  lineage.marked(@stock.map(grams => grams > 0))
}

pub fn Ledger.outputs_of(self, step: Size) -> List<LotId> {
  lineage.marked(@lots.map(lot => lot.is_output_of(step)))
}

// Returns the cartons of a lot and of its descendants that were labeled organic when they left.
pub fn Ledger.left_as_organic(self, id: LotId) -> List<Consignment> {
  require id < @lots.size
  claim result
    == @consignments.filter(sent => sent.is_organic and lineage.descends(@lots, sent.lot, id))

  below = lineage.descendants_of(@lots, id)
  @consignments.filter(sent => sent.is_organic and below[sent.lot])
}

pub type LabelLoss = tipped_back(LateTipBack) | left_unlabeled(batch: LotId)

// Returns what keeps the label from a lot that has lost it. That's the late tip back that took it,
// unless a marking has since made that source organic.
pub fn Ledger.why_label_is_lost(self, id: LotId) -> LabelLoss? {
  require id < @lots.size
  claim (result is not none) == @lots[id].label.is_lost()
  claim if result is some(:tipped_back(tip)) {
    @late_tip_backs.has(tip) and keeps_label_from(@lots, tip, id)
  }

  claim if result is some(:left_unlabeled(batch)) {
    @lots.get(batch) is some(lot)
      and lot.label.entered == :left_unlabeled
      and lineage.descends(@lots, id, batch)
      and every tip in @late_tip_backs { not keeps_label_from(@lots, tip, id) }
  }

  some(:taken_by(taker)) = @lots[id].label.last_change else return none
  above = lineage.marked(lineage.ancestors_of(@lots, id))
  causes = @late_tip_backs.filter(
    tip => not @lots[tip.source].is_organic() and @has_output_among(tip.batch, above)
  )
  prove every tip in @late_tip_backs { causes.has(tip) == keeps_label_from(@lots, tip, id) }
  proof loss_has_a_cause(self, id)
  if causes.has(taker) { return :tipped_back(taker) }
  if causes.first() is some(other) { return :tipped_back(other) }

  // It had its label from an earlier release's marking, which no new one gives back.
  :left_unlabeled(try above.first_where(batch => @lots[batch].label.was_left_unlabeled()))
}

// Whether one of these lots came out of the step that made the batch.
fn Ledger.has_output_among(self, batch: LotId, ids: [LotId]) -> Bool {
  :made(_, step) = @lots[batch].origin else return false
  ids.any(id => @lots[id].is_output_of(step))
}

// Returns the grams that are left of the marked lots.
pub fn Ledger.stock_of(self, marks: [Bool]) -> Int {
  claim if marks.size == @stock.size {
    result == range_list(0, marks.size).filter(id => marks[id]).sum(id => @stock[id])
  }

  lineage.marked(marks).sum(id => @stock[id])
}

// Cartons leave a lot in order, whether they're shipped or tipped back. Returns the number of the
// next to go, or none for loose fruit.
pub fn Ledger.next_carton(self, id: LotId) -> Int? {
  (@lots[id].grams - @stock[id]) / (try @lots[id].carton_grams) + 1
}

fn Ledger.consignment_of(self, shipment: Shipment, portion: Portion) -> Consignment {
  claim if succeeds and is_whole(@lots[portion.lot], portion.grams) {
    is_next(result, @lots[portion.lot], @stock[portion.lot])
  }

  Consignment {
    date: shipment.date,
    buyer: shipment.buyer,
    reference: shipment.reference,
    lot: portion.lot,
    grams: portion.grams,
    first_carton: @next_carton(portion.lot) else fail Refusal.not_boxed(portion.lot),
    cartons: @lots[portion.lot].cartons_in(portion.grams) else fail Refusal.not_boxed(portion.lot),
    is_organic: @lots[portion.lot].is_organic(),
  }
}

// Fails unless each portion could be taken from its lot on that day.
fn Ledger.check_available(self, portions: [Portion], date: Date) {
  claim succeeds == can_take(self, portions, date)
  claim if succeeds { are_in_stock(@stock, portions) }
  claim if succeeds {
    every portion in portions {
      is_whole(@lots[portion.lot], portion.grams)
        and is_whole(@lots[portion.lot], @stock[portion.lot] - portion.grams)
    }
  }

  if portions.is_empty() { fail Refusal.no_lots }
  for at, portion in portions {
    id = portion.lot
    lot = @lots.get(id) else fail Refusal.unknown_lot
    if portions[..at].any(earlier => earlier.lot == id) { fail Refusal.repeated_lot(id) }
    if portion.grams > @stock[id] { fail Refusal.not_enough(id) }
    if date < lot.date { fail Refusal.before_lot(id) }
    if lot.carton_grams is some(each) and portion.grams % each != 0 {
      fail Refusal.broken_carton(id)
    }
  }
}

spec fn are_in_stock(stock: [Int], portions: [Portion]) -> Bool {
  every at, portion in portions {
    portion.lot < stock.size
      and portion.grams <= stock[portion.lot]
      and every earlier in 0..at { portions[earlier].lot != portion.lot }
  }
}

fn draw(edit stock: List<Int>, portions: [Portion]) {
  proved require are_in_stock(stock, portions)
  claim stock.size == old stock.size
  claim stock.sum() == (old stock).sum() - portions.sum(portion => portion.grams)
  claim every portion in portions {
    stock[portion.lot] == (old stock)[portion.lot] - portion.grams
  }

  claim every id in 0..stock.size {
    stock[id] == (old stock)[id] or portions.any(portion => portion.lot == id)
  }

  claim every id in 0..stock.size { stock[id] == (old stock)[id] - taken_from(portions, id) }

  for portion in portions { stock[portion.lot] -= portion.grams }
}

// Only boxing fills cartons, and it fills whole ones. Only a write-off makes nothing.
fn has_fitting_outputs(step: Step) -> Bool {
  if step.outputs.is_empty() { return step.kind == :write_off }
  match step.kind {
    :sort | :blend | :tip_back => step.outputs.all(output => output.carton_grams is none)
    :box =>
      step.outputs.all(output => output.carton_grams is some(each) and output.grams % each == 0)
    :write_off => false
  }
}

fn lot_from(step: Step, number: Size, output: Output, label: Label, rank: Size) -> Lot {
  Lot {
    rank,
    date: step.date,
    origin: :made(step.kind, number),
    inputs: step.inputs.map(input => Ingredient { lot: input.lot, grams: input.grams }),
    grade: output.grade,
    label,
    grams: output.grams,
    carton_grams: output.carton_grams,
  }
}
