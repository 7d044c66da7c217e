// The account of all the fruit: each lot, how it was made, and how much of it is left. The claims
// here go by subject, and each subject has its code in ledger/.
import time { Date }
import ./acceptance {
  can_mark, can_process, can_ship, can_take, can_tip_back, is_downstream, is_made_with,
}
import ./cartons { comes_before, has_left, is_next, is_whole }
import ./labels { Label }
import ./lineage
import ./lots { Consignment, Ingredient, Lot }
import ./postings { as_ingredients, as_made, as_shipped, made_by, on_time, shipped_by }
import ./records {
  Delivery, GrowerId, LateTipBack, LotId, Marking, Output, Portion, Shipment, Step,
}
import ./refusals { Refusal }

part ledger/making, ledger/stock, ledger/shipping, ledger/late_tip_backs, ledger/labeling
part proofs/ledger

// `stock` has the grams that are left of each lot. `steps` are as they were written, and `waste`
// has the grams that each one lost, with its late tip backs counted.
pub type Ledger {
  pub readonly lots: List<Lot> = [],
  pub readonly stock: List<Int> = [],
  pub readonly deliveries: List<Delivery> = [],
  pub readonly steps: List<Step> = [],
  pub readonly waste: List<Int> = [],
  pub readonly late_tip_backs: List<LateTipBack> = [],
  pub readonly markings: List<Marking> = [],
  pub readonly consignments: List<Consignment> = [],
}
  // Deliveries and steps
  //
  // Each step's inputs equal its outputs plus its recorded loss.
  claim every step in @steps { is_balanced(step) }
  // Each lot ranks above all that went into it, so none is its own ancestor.
  claim lineage.are_in_order(@lots)
  // A lot that wasn't delivered names a step that has its inputs, of which there's at least one.
  // That step still balances with the late ones counted.
  claim @waste.size == @steps.size
  claim every lot in @lots {
    if lot.origin is :made(kind, number) {
      @steps.get(number) is some(step)
        and step.kind == kind
        and as_ingredients(step.inputs) == on_time(lot.inputs)
        and step.inputs.size > 0
        and lot.inputs.sum(input => input.grams)
          == step.outputs.sum(output => output.grams) + @waste[number]
    }
  }
  claim every step in @steps {
    every input in step.inputs { input.lot < @lots.size }
  }

  // Stock
  //
  // No lot gives more than it had.
  claim @stock.size == @lots.size
  claim every id, lot in @lots { 0 <= @stock[id] <= lot.grams }
  // Every gram of each lot is still in stock, or was shipped, or went into a step.
  claim every id, lot in @lots {
    lot.grams
      == @stock[id]
        + shipped_from(@consignments, id)
        + @steps.sum(step => taken_from(step.inputs, id))
        + tipped_from(@late_tip_backs, id)
  }
  // Every gram that was delivered is in stock, shipped or recorded as lost.
  claim @deliveries.sum(delivery => delivery.grams)
    == @stock.sum() + @consignments.sum(sent => sent.grams) + @waste.sum()
  // A boxed lot only ever has whole cartons.
  claim every id, lot in @lots { is_whole(lot, lot.grams) and is_whole(lot, @stock[id]) }

  // Shipping
  //
  // Each consignment is of cartons that have left its lot.
  claim every sent in @consignments { sent.lot < @lots.size }
  claim every sent in @consignments { has_left(sent, @lots[sent.lot], @stock[sent.lot]) }
  // No carton number of a lot is ever shipped twice.
  claim every later, sent in @consignments {
    every earlier in 0..later { comes_before(@consignments[earlier], sent) }
  }

  // Late tip backs
  //
  // Each late ingredient has its late tip back.
  claim every id, lot in @lots {
    every input in lot.inputs {
      if input.is_late {
        any tip in @late_tip_backs {
          tip.source == input.lot and is_made_with(@lots, id, tip.batch)
        }
      }
    }
  }
  // No late tip back is ever forgotten by its batch.
  claim every tip in @late_tip_backs {
    max(tip.source, tip.batch) < @lots.size and @lots[tip.batch].inputs.has(Ingredient {
      lot: tip.source,
      grams: tip.grams else 0,
      is_late: true,
    })
  }

  // Labels
  //
  // A lot is organic only if every one that it was made from is.
  claim every lot in @lots {
    every input in lot.inputs {
      input.lot < @lots.size and (not lot.is_organic() or @lots[input.lot].is_organic())
    }
  }
  // Nothing went into a delivery, and no step left it unlabeled.
  claim every lot in @lots {
    lot.origin is :made(_, _) or (lot.inputs.is_empty() and lot.label.entered != :left_unlabeled)
  }
  // A lot has a label that its own entry didn't give it only if a marked delivery is in it.
  claim every id, lot in @lots {
    if lot.label.entered != :organic and lot.label.has_been_organic() {
      any marking in @markings { lineage.descends(@lots, id, marking.lot) }
    }
  }
  // A batch that was left unlabeled has never had the label, unless from an earlier release.
  claim every lot in @lots {
    if lot.label.entered == :left_unlabeled and lot.label.has_been_organic() {
      any marking in @markings { not marking.spares_unlabeled }
    }
  }
  // A lot has lost its label only for as long as one of its ingredients isn't organic, unless it
  // should never have had it.
  claim every id, lot in @lots {
    if lot.label.is_lost() {
      is_impure = any input in lot.inputs { not @lots[input.lot].is_organic() }
      not lot.is_organic() and (is_impure or contains_left_unlabeled(@lots, id))
    }
  }
  // If a lot has had the label, so has all that went into it on time.
  claim every lot in @lots {
    every input in lot.inputs {
      if lot.label.has_been_organic() and not input.is_late {
        @lots[input.lot].label.has_been_organic()
      }
    }
  }

pub fn Ledger.new() -> Ledger { Ledger {} }
