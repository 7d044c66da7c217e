// Short ways to write records in the tests of the rules.
import time { Date }
import ./book { Book }
import ./lab { LabTest, Reason }
import ./ledger { Ledger }
import ./records {
  Buyer, Delivery, Grower, LateTipBack, LotId, Marking, Output, Portion, Shipment, Step,
}
import ./weights { Grams }

pub fn august(day: Int) -> Date { Date.of(2026, 8, day) else panic("August has 31 days") }

pub fn delivery(grams: Int, is_organic: Bool = false) -> Delivery {
  Delivery { date: august(10), grower: 0, grams, is_organic }
}

// Each input is a lot and the grams that are taken from it.
pub fn blend(inputs: [(Int, Int)], outputs: [Int], loss: Int = 0) -> Step {
  Step {
    date: august(10),
    kind: :blend,
    inputs: inputs.map(((lot, grams)) => Portion { lot, grams }),
    outputs: outputs.map(grams => Output { grade: :mixed, grams }),
    loss,
  }
}

pub fn boxing(lot: LotId, cartons: Int, carton_grams: Int) -> Step {
  grams = cartons * carton_grams
  outputs: List<Output> = [Output { grade: :mixed, grams, carton_grams }]
  Step { ..blend([(lot, grams)], []), kind: :box, outputs }
}

pub fn shipment(lot: LotId, grams: Int, buyer: Int = 0) -> Shipment {
  Shipment { date: august(10), buyer, portions: [Portion { lot, grams }] }
}

// With no `grams`, it wasn't weighed.
pub fn late(source: LotId, batch: LotId, grams: Grams? = none) -> LateTipBack {
  LateTipBack { batch, source, grams, reason: Reason { date: august(25), text: "Ali remembered" } }
}

pub fn marking(lot: LotId, certificate: Str = "ORG-1") -> Marking {
  reason = Reason { date: august(26), text: "It came by post" }
  Marking { lot, certificate, reason, spares_unlabeled: true }
}

// A marking as an earlier release saved it.
pub fn outdated_marking(lot: LotId) -> Marking {
  Marking { ..marking(lot), spares_unlabeled: false }
}

pub fn ledger_of(deliveries: [Delivery], steps: [Step] = []) -> Ledger {
  var ledger = Ledger()
  for delivered in deliveries { ledger.receive(delivered) }
  for step in steps { ledger.process(step) }
  ledger
}

// Lot 0 is sorted into 3 and 4. One gram of 3 is blended with 1 to make 5, which is boxed as 6.
// Lot 4 is boxed as 7, the rest of 1 as 8, and 2, which meets no other lot, as 9.
fn family_steps() -> List<Step> {
  [
    blend([(0, 1000)], [600, 400]),
    blend([(1, 999), (3, 1)], [1000]),
    boxing(5, 10, 100),
    boxing(4, 4, 100),
    boxing(1, 4, 100),
    boxing(2, 4, 100),
  ]
}

pub fn family_book() -> Book {
  var book = Book.replay([:grower(Grower { name: "Ayşe" }), :buyer(Buyer { name: "Nordfrucht" })])
  for delivered in [delivery(1000), delivery(2000), delivery(1000)] {
    book.record(:delivery(delivered))
  }

  for step in family_steps() { book.record(:step(step)) }
  book
}

pub fn family() -> Ledger { family_book().ledger }

pub fn failed_test(lot: LotId) -> LabTest {
  LabTest { date: august(20), lot, hazard: :aflatoxin, has_failed: true }
}

pub fn reason() -> Reason {
  Reason { date: august(21), text: "The kept sample was clean." }
}
