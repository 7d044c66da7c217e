// What the clerk writes down about growers, buyers and fruit.
import time { Date }
import ./lab { Reason }
import ./weights { Grams, GramsOrZero }

// Lots, growers and buyers are only ever added, so each is known by its place in its list.
pub type LotId = Size
pub type GrowerId = Size
pub type BuyerId = Size

// `certificate` is the number of the grower's organic certificate, or "" if they have none.
pub data Grower { name: Text, village: Text = "", certificate: Text = "" }

pub fn Grower.is_certified(self) -> Bool { not @certificate.is_empty() }

pub data Buyer { name: Text, place: Text = "", contact: Text = "" }

// Size 1 is the largest fruit.
pub table Grade | label: Str {
  unsorted      | "Unsorted"
  size_1        | "Size 1"
  size_2        | "Size 2"
  size_3        | "Size 3"
  size_4        | "Size 4"
  size_5        | "Size 5"
  size_6        | "Size 6"
  size_7        | "Size 7"
  size_8        | "Size 8"
  mixed         | "Mixed sizes"
  industrial    | "Industrial"
}

// `letter` begins the code of each lot that the step makes.
pub table StepKind | label: Str  | done: Str     | letter: Str {
  sort             | "Sort"      | "Sorted"      | "S"
  blend            | "Blend"     | "Blended"     | "B"
  box              | "Box"       | "Boxed"       | "C"
  tip_back         | "Tip back"  | "Tipped back" | "T"
  write_off        | "Write off" | "Written off" | "W"
}

pub data Delivery { date: Date, grower: GrowerId, grams: Grams, is_organic: Bool, note: Text = "" }

pub data Portion { lot: LotId, grams: Grams }

// `carton_grams` is what each carton holds, and is none for loose fruit.
pub data Output { grade: Grade, grams: Grams, carton_grams: Grams? = none }

// `is_organic` is the label on all of the step's outputs. `despite_hold` says that the step has
// already used held fruit, and is being written down so that the hold can follow that fruit.
pub data Step {
  date: Date,
  kind: StepKind,
  inputs: List<Portion>,
  outputs: List<Output>,
  loss: GramsOrZero,
  is_organic: Bool = false,
  note: Text = "",
  despite_hold: Bool = false,
}

pub fn Step.grams_in(self) -> Int { @inputs.sum(input => input.grams) }

pub fn Step.grams_out(self) -> Int { @outputs.sum(output => output.grams) }

// Some of `source` went into the step that made `batch`, and wasn't written down with that step.
// `grams` is none if it wasn't weighed.
pub data LateTipBack { batch: LotId, source: LotId, grams: Grams?, reason: Reason }

pub fn LateTipBack.weighed_grams(self) -> GramsOrZero { @grams else 0 }

// A delivery's lot is marked as organic after it was entered. `certificate` is the number that its
// grower had then. `spares_unlabeled` is true of every new marking.
pub data Marking { lot: LotId, certificate: Text, reason: Reason, spares_unlabeled: Bool = false }

// Whether an earlier release saved it. Such a marking goes on labeling what was left unlabeled by
// choice, since later steps and shipments may rely on that.
pub fn Marking.is_outdated(self) -> Bool { not @spares_unlabeled }

// Each portion is a whole number of cartons. `reference` is an invoice's or a container's number.
// `despite_hold` is as for a step.
pub data Shipment {
  date: Date,
  buyer: BuyerId,
  portions: List<Portion>,
  reference: Text = "",
  despite_hold: Bool = false,
}
