// What each entry of the journal has to put in the book. This is only for the claims, and shares
// nothing with the code that they check.
import time { Date }
import ./entries { Entry }
import ./lab { Inquiry, LabTest, RuledOut }
import ./lots { Consignment, Ingredient, Lot }
import ./records {
  Buyer, BuyerId, Delivery, Grower, GrowerId, LateTipBack, Marking, Output, Portion, Step,
}

// A lot as its own entry has it, which is without any late tip back or marking. Only a delivery has
// a `grower`.
pub spec data Made {
  date: Date,
  grower: GrowerId?,
  inputs: List<Ingredient>,
  is_organic: Bool,
  output: Output,
}

// A consignment as the journal has it, which is without its carton numbers.
pub spec data Shipped { date: Date, buyer: BuyerId, reference: Text, portion: Portion }

pub spec fn as_made(lot: Lot) -> Made {
  Made {
    date: lot.date,
    grower: if lot.origin is :delivered(grower, _) { grower } else { none },
    inputs: on_time(lot.inputs),
    is_organic: lot.label.entered == :organic,
    output: Output { grade: lot.grade, grams: lot.grams, carton_grams: lot.carton_grams },
  }
}

pub spec fn on_time(inputs: [Ingredient]) -> [Ingredient] {
  inputs.filter(input => not input.is_late)
}

pub spec fn as_ingredients(portions: [Portion]) -> [Ingredient] {
  portions.map(portion => Ingredient { lot: portion.lot, grams: portion.grams, is_late: false })
}

pub spec fn as_shipped(sent: Consignment) -> Shipped {
  portion = Portion { lot: sent.lot, grams: sent.grams }
  Shipped { date: sent.date, buyer: sent.buyer, reference: sent.reference, portion }
}

pub spec fn made_by(entry: Entry) -> [Made] {
  match entry {
    :delivery(Delivery { date, grower, grams, is_organic, .. }) => [
      Made { date, grower, inputs: [], is_organic, output: Output { grade: :unsorted, grams } },
    ]
    :step(Step { date, inputs, outputs, is_organic, .. }) => outputs.map(output => Made {
      date,
      grower: none,
      inputs: as_ingredients(inputs),
      is_organic,
      output,
    })
    else => []
  }
}

pub spec fn shipped_by(entry: Entry) -> [Shipped] {
  :shipment(shipment) = entry else return []
  (date, buyer, reference) = (shipment.date, shipment.buyer, shipment.reference)
  shipment.portions.map(portion => Shipped { date, buyer, reference, portion })
}

pub spec fn deliveries_in(entry: Entry) -> [Delivery] {
  if entry is :delivery(delivery) { [delivery] } else { [] }
}

pub spec fn steps_in(entry: Entry) -> [Step] {
  if entry is :step(step) { [step] } else { [] }
}

pub spec fn late_tip_backs_in(entry: Entry) -> [LateTipBack] {
  if entry is :late_tip_back(tip) { [tip] } else { [] }
}

pub spec fn markings_in(entry: Entry) -> [Marking] {
  if entry is :marking(marking) { [marking] } else { [] }
}

pub spec fn tests_in(entry: Entry) -> [LabTest] {
  if entry is :lab_test(lab_test) { [lab_test] } else { [] }
}

// Whether the entry has done just what it says to the inquiry with this id. That's nothing, unless
// it names that one.
pub spec fn is_posted_to(id: Int, entry: Entry, before: Inquiry, after: Inquiry) -> Bool {
  match entry {
    :rule_out(named, lot, reason) if named == id => {
      is_added = after.ruled_out == before.ruled_out + [RuledOut { lot, reason }]
      is_added and after == Inquiry { ..before, ruled_out: after.ruled_out }
    }
    :suspect_again(named, lot, _) if named == id => {
      others = before.ruled_out.filter(ruled => ruled.lot != lot)
      after == Inquiry { ..before, ruled_out: others }
    }
    :tell(named, _, _) if named == id => after == Inquiry { ..before, told: after.told }
    :withdraw(named, reason) if named == id => after == Inquiry { ..before, withdrawal: reason }
    else => after == before
  }
}

// Whether the entry rules out a source of the test with this id, or withdraws its result.
pub spec fn narrows(entry: Entry, id: Int) -> Bool {
  match entry {
    :rule_out(named, _, _) | :withdraw(named, _) => named == id
    else => false
  }
}

pub spec fn growers_after(entry: Entry, growers: [Grower]) -> [Grower] {
  match entry {
    :grower(grower) => growers + [grower]
    :amend_grower(id, grower) if id < growers.size => growers.with_item_at(id, grower)
    else => growers
  }
}

pub spec fn buyers_after(entry: Entry, buyers: [Buyer]) -> [Buyer] {
  match entry {
    :buyer(buyer) => buyers + [buyer]
    :amend_buyer(id, buyer) if id < buyers.size => buyers.with_item_at(id, buyer)
    else => buyers
  }
}
