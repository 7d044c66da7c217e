// Fruit that turns out to have gone into a batch that's already in the ledger.
part of ledger

pub spec fn tipped_from(tips: [LateTipBack], id: Int) -> Int {
  tips.sum(tip => if tip.source == id { tip.grams else 0 } else { 0 })
}

pub fn Ledger.tip_back_late(edit self, tip: LateTipBack) {
  claim succeeds == can_tip_back(old self, tip)
  claim if fails {
    identical(self, old self)
  } else {
    @late_tip_backs == old @late_tip_backs + [tip]
  }

  // The source becomes an ingredient of each of the step's outputs, and of no other lot.
  claim @lots.size == old @lots.size
  claim if succeeds {
    added = Ingredient { lot: tip.source, grams: tip.grams else 0, is_late: true }
    every id, before in old @lots {
      @lots[id].inputs
        == if is_made_with(old @lots, id, tip.batch) {
          before.inputs + [added]
        } else {
          before.inputs
        }
    }
  }

  // A source that isn't organic takes the label from all that it reaches, and from nothing else.
  claim if succeeds {
    every id, before in old @lots {
      is_lost = before.is_organic()
        and not (old @lots)[tip.source].is_organic()
        and is_downstream(old @lots, id, tip.batch)
      @lots[id].is_organic() == (before.is_organic() and not is_lost)
        and @lots[id].label.last_change
          == if is_lost { some(:taken_by(tip)) } else { before.label.last_change }
    }
  }

  // What was weighed goes from the source's stock to that step's waste.
  claim if succeeds {
    grams = tip.grams else 0
    @stock == (old @stock).with_item_at(tip.source, (old @stock)[tip.source] - grams)
      and @lots[tip.batch].origin is :made(_, step)
      and @waste == (old @waste).with_item_at(step, (old @waste)[step] + grams)
  }

  // No lot's code or weight changes, and nor does any shipped carton's number.
  claim every id, before in old @lots { @lots[id].origin == before.origin }
  claim every id, before in old @lots { @lots[id].label.entered == before.label.entered }
  claim @lots.map(as_made) == (old @lots).map(as_made)
  claim @deliveries == old @deliveries and @steps == old @steps
  claim @consignments == old @consignments and @markings == old @markings

  if max(tip.batch, tip.source) >= @lots.size { fail Refusal.unknown_lot }
  :made(_, step) = @lots[tip.batch].origin else fail Refusal.not_made(tip.batch)
  date = @lots[tip.batch].date
  if @lots[tip.source].date > date { fail Refusal.after_batch(tip.source, tip.batch) }
  reached = lineage.descendants(@lots, @lots.map(lot => lot.is_output_of(step)))
  if reached[tip.source] { fail Refusal.own_ancestor(tip.source, tip.batch) }
  if tip.grams is some(grams) { @check_available([Portion { lot: tip.source, grams }], date) }

  prove every id in 0..@lots.size { reached[id] == is_downstream(@lots, id, tip.batch) }
  mix_in(edit @lots, tip, step, reached)
  prove every id, before in old @lots { as_made(@lots[id]) == as_made(before) }
  @stock[tip.source] -= tip.weighed_grams()
  @waste[step] += tip.weighed_grams()
  @late_tip_backs.push(tip)
  proof markings_still_reach(old @lots, @lots, @markings)
  proof still_contain_left_unlabeled(old @lots, @lots)
}

// `reached` flags the step's outputs and their descendants, which now have to follow the source.
fn mix_in(edit lots: List<Lot>, tip: LateTipBack, step: Size, reached: [Bool]) {
  proved require lineage.are_in_order(lots) and is_reach_of(lots, step, reached)
  proved require tip.source < lots.size and not reached[tip.source]
  claim lineage.are_in_order(lots) and lots.size == old lots.size
  claim every id, before in old lots {
    is_mixed(before, lots[id], tip, step, reached[id] and not (old lots)[tip.source].is_organic())
  }

  ranks = lineage.ranks_with_last(lots, reached)
  is_conventional = not lots[tip.source].is_organic()
  for id in 0..lots.size {
    invariant every later in id..lots.size { lots[later] == (old lots)[later] }
    invariant every done in 0..id {
      lots[done].rank == ranks[done]
        and is_mixed((old lots)[done], lots[done], tip, step, reached[done] and is_conventional)
    }

    edit lot = lots[id]
    lot.rank = ranks[id]
    if lot.is_output_of(step) {
      lot.inputs.push(Ingredient { lot: tip.source, grams: tip.weighed_grams(), is_late: true })
    }

    if reached[id] and is_conventional { lot.label.lose_to(tip) }
  }
}
