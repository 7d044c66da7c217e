// Lab tests, and what the clerk finds out after one fails.
import time { Date }
import ./lots { Consignment }
import ./records { LotId }

pub table Hazard | label: Str          | noun: Str {
  aflatoxin      | "Aflatoxin"         | "aflatoxin"
  ochratoxin     | "Ochratoxin A"      | "ochratoxin A"
  sulfur_dioxide | "Sulfur dioxide"    | "sulfur dioxide"
  pesticide      | "Pesticide residue" | "pesticide residue"
  salmonella     | "Salmonella"        | "Salmonella"
  foreign_matter | "Foreign matter"    | "foreign matter"
  other          | "Another hazard"    | "an unlisted hazard"
}

pub data LabTest { date: Date, lot: LotId, hazard: Hazard, has_failed: Bool, finding: Text = "" }

// Whatever releases stock has to say when and why.
pub data Reason { date: Date, text: Text }

pub data RuledOut { lot: LotId, reason: Reason }

// A test, and all that has been done about it since. `told` has the consignments whose buyers have
// been told. It isn't a list of buyers, since more of their cartons may come to light later.
pub data Inquiry {
  test: LabTest,
  ruled_out: List<RuledOut> = [],
  told: List<Consignment> = [],
  withdrawal: Reason? = none,
}

pub type InquiryId = Size

// An open inquiry is one that holds stock.
pub fn Inquiry.is_open(self) -> Bool { @test.has_failed and @withdrawal is none }

// The lot that failed stays under suspicion, whatever has been ruled out.
pub fn Inquiry.has_ruled_out(self, id: LotId) -> Bool {
  id != @test.lot and @ruled_out.any(ruled => ruled.lot == id)
}
