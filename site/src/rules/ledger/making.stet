// Deliveries and steps, which make the lots.
part of ledger

pub spec fn is_balanced(step: Step) -> Bool {
  step.inputs.sum(input => input.grams) == step.outputs.sum(output => output.grams) + step.loss
}

// No lot is ever its own ancestor: no line of one step or more leads from a lot back to itself.
pub proof fn has_no_loop(ledger: Ledger, way: [LotId], id: Int) {
  claim if lineage.is_path(ledger.lots, way, id, id) { way.size == 1 }

  if lineage.is_path(ledger.lots, way, id, id) and way.size > 1 {
    lineage.path_rises(ledger.lots, way, id, id, way.size - 1)
  }
}

pub fn Ledger.receive(edit self, delivery: Delivery) {
  // It makes one lot, which has its grower, its label and its weight, and is all in stock.
  claim @lots.size == old @lots.size + 1 and @lots[..old @lots.size] == old @lots
  claim @lots.last() is some(lot)
    and lot.origin == :delivered(delivery.grower, delivery.note)
    and lot.is_organic() == delivery.is_organic
    and lot.grams == delivery.grams
  claim @stock == old @stock + [delivery.grams]
  claim @lots.map(as_made) == (old @lots).map(as_made) + made_by(:delivery(delivery))
  claim @deliveries == old @deliveries + [delivery]
  claim @steps == old @steps and @consignments == old @consignments
  claim @waste == old @waste and @late_tip_backs == old @late_tip_backs
  claim @markings == old @markings

  @lots.push(Lot {
    rank: @lots.size,
    date: delivery.date,
    origin: :delivered(delivery.grower, delivery.note),
    inputs: [],
    grade: :unsorted,
    label: Label.of_delivery(delivery.is_organic),
    grams: delivery.grams,
    carton_grams: none,
  })

  @stock.push(delivery.grams)
  @deliveries.push(delivery)
  proof still_contain_left_unlabeled(old @lots, @lots)
}

pub fn Ledger.process(edit self, step: Step) {
  claim succeeds == can_process(old self, step)
  claim if fails { identical(self, old self) } else { @steps == old @steps + [step] }

  claim if succeeds and step.kind == :write_off { step.outputs.is_empty() }

  claim if succeeds { is_drawn(old @stock, @stock, step.inputs) }

  // Each output becomes a lot of that weight, which remembers every input. No other lot changes.
  claim @lots[..old @lots.size] == old @lots
  claim if succeeds {
    @lots.size == old @lots.size + step.outputs.size and every i, output in step.outputs {
      lot = @lots[old @lots.size + i]
      lot.grams == output.grams
        and lot.inputs == as_ingredients(step.inputs)
        and lot.is_organic() == step.is_organic
        and (lot.label.entered == :left_unlabeled)
          == (not step.is_organic
            and every input in step.inputs { (old @lots)[input.lot].is_organic() })
    }
  }

  claim if succeeds {
    @lots.map(as_made) == (old @lots).map(as_made) + made_by(:step(step))
  }

  claim if succeeds { @waste == old @waste + [step.loss] }
  claim @deliveries == old @deliveries and @consignments == old @consignments
  claim @late_tip_backs == old @late_tip_backs and @markings == old @markings

  @check_available(step.inputs, step.date)
  if not has_fitting_outputs(step) { fail Refusal.wrong_outputs }
  accounted = step.grams_out() + step.loss
  if step.grams_in() != accounted { fail Refusal.unbalanced(step.grams_in(), accounted) }
  conventional = step.inputs.first_where(input => not @lots[input.lot].is_organic())?.lot
  if step.is_organic and conventional is some(id) { fail Refusal.not_organic(id) }
  label = Label.of_output(step.is_organic, conventional is none)

  draw(edit @stock, step.inputs)
  (number, first) = (@steps.size, @lots.size)
  @lots.append(
    List.filled_by(
      step.outputs.size,
      i => lot_from(step, number, step.outputs[i], label, first + i),
    )
  )
  @stock.append(step.outputs.map(output => Int(output.grams)))
  @waste.push(step.loss)
  @steps.push(step)

  // No step, shipment or late tip back has taken from the new lots.
  prove every id in first..@lots.size {
    shipped_from(@consignments, id) == 0
      and tipped_from(@late_tip_backs, id) == 0
      and @steps.sum(done => taken_from(done.inputs, id)) == 0
  }

  proof markings_still_reach(old @lots, @lots, @markings)
  proof still_contain_left_unlabeled(old @lots, @lots)
}

pub fn Ledger.outputs_of(self, step: Size) -> List<LotId> {
  lineage.flagged(@lots.map(lot => lot.is_output_of(step)))
}

// Only boxing fills cartons, and it fills whole ones. Only a write-off makes nothing.
fn has_fitting_outputs(step: Step) -> Bool {
  if step.outputs.is_empty() { return step.kind == :write_off }
  match step.kind {
    :sort | :blend | :tip_back => step.outputs.all(output => output.carton_grams is none)
    :box =>
      step.outputs.all(output => output.carton_grams is some(each) and output.grams % each == 0)
    :write_off => false
  }
}

fn lot_from(step: Step, number: Size, output: Output, label: Label, rank: Size) -> Lot {
  Lot {
    rank,
    date: step.date,
    origin: :made(step.kind, number),
    inputs: step.inputs.map(input => Ingredient { lot: input.lot, grams: input.grams }),
    grade: output.grade,
    label,
    grams: output.grams,
    carton_grams: output.carton_grams,
  }
}
