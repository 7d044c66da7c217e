import time { Date }
import ./labels { Label }
import ./records { BuyerId, Grade, GrowerId, LotId, StepKind }
import ./weights { Grams, GramsOrZero }

pub type Origin = delivered(grower: GrowerId, note: Text) | made(kind: StepKind, step: Size)

// One of a step's inputs, or a late tip back into it. Only one that wasn't weighed has no grams.
pub data Ingredient { lot: LotId, grams: GramsOrZero, is_late: Bool = false }

// `inputs` is all that went into the step that made the lot, and is empty for a delivery. Nobody
// can tell which apricot went where, so each output of a step descends from each of its inputs.
// `rank` is the lot's place in an order that has each lot after all that went into it.
pub data Lot {
  rank: Size,
  date: Date,
  origin: Origin,
  inputs: List<Ingredient>,
  grade: Grade,
  label: Label,
  grams: Grams,
  carton_grams: Grams?,
}

pub fn Lot.is_output_of(self, step: Size) -> Bool { @origin is :made(_, number) and number == step }

pub fn Lot.is_organic(self) -> Bool { @label.is_organic() }

// Returns how many of the lot's cartons this weight fills, or none for loose fruit.
pub fn Lot.cartons_in(self, grams: Int) -> Int? { grams / (try @carton_grams) }

// The cartons of one lot that left in one shipment. A lot's cartons are numbered from 1.
// `is_organic` is the label that they left with.
pub data Consignment {
  date: Date,
  buyer: BuyerId,
  reference: Text,
  lot: LotId,
  grams: Grams,
  first_carton: Int,
  cartons: Int,
  is_organic: Bool,
}

// Returns the code that's written on the lot's crates or cartons, such as "B-017".
pub fn code(lots: [Lot], id: LotId) -> Text {
  letter = match lots[id].origin {
    :delivered(_, _) => "D"
    :made(kind, _) => kind.letter
  }

  "{letter}-{(id + 1).zero_pad(3)}"
}
