// An invented season, for a first visit. Its point is the one carton of C-016 that was tipped back
// into a later batch, and so carries a failed test to 52 more cartons.
import time { Date }
import ./rules/entries { Entry }
import ./rules/lab { Hazard, LabTest }
import ./rules/records { Buyer, Delivery, Grade, Grower, Output, Portion, Shipment, Step, StepKind }

// Lots are given here by the numbers in their codes, which count from 1.
pub fn season() -> List<Entry> { parties() + first_harvest() + second_harvest() }

fn parties() -> List<Entry> {
  [
    :grower(Grower { name: "Ayşe Demir", village: "Akçadağ", certificate: "ORG-2291" }),
    :grower(Grower { name: "Mehmet Kaya", village: "Darende" }),
    :grower(Grower { name: "Hüseyin Aydın", village: "Hekimhan" }),
    :grower(Grower { name: "Zeynep Şahin", village: "Battalgazi", certificate: "ORG-3047" }),
    :grower(Grower { name: "Ali Yıldırım", village: "Yazıhan" }),
    :grower(Grower { name: "Fatma Çelik", village: "Kale" }),
    :buyer(Buyer { name: "Elbkai Früchte", place: "Hamburg", contact: "qs@elbkai.example" }),
    :buyer(Buyer { name: "Maison Soleil", place: "Lyon", contact: "qualite@soleil.example" }),
    :buyer(Buyer { name: "Harrow Foods", place: "Bristol", contact: "technical@harrow.example" }),
    :buyer(Buyer { name: "Kuzey Gıda", place: "İstanbul", contact: "kalite@kuzey.example" }),
    :buyer(Buyer { name: "Anzu Trading", place: "Kobe", contact: "import@anzu.example" }),
  ]
}

fn first_harvest() -> List<Entry> {
  [
    deliver(day(8, 3), 0, 820_000, is_organic: true),
    deliver(day(8, 4), 1, 1_240_000),
    deliver(day(8, 6), 2, 960_000, note: "Dried after the rain of late July"),
    deliver(day(8, 7), 3, 640_000, is_organic: true),
    :step(organic(sort(day(8, 10), (1, 820_000), (510_000, 296_400), 13_600))),
    :step(sort(day(8, 11), (2, 1_240_000), (700_000, 515_500), 24_500)),
    :step(sort(day(8, 12), (3, 960_000), (560_000, 381_250), 18_750)),
    :step(organic(sort(day(8, 13), (4, 640_000), (400_000, 231_000), 9_000))),
    :step(organic(blend(day(8, 17), [(5, 510_000), (11, 400_000)], :size_2, 908_000, 2_000))),
    :step(organic(box(day(8, 18), (13, 908_000), :size_2, (180, 5_000), 8_000))),
    :step(blend(day(8, 20), [(7, 700_000), (9, 560_000)], :size_2, 1_257_500, 2_500)),
    :step(box(day(8, 21), (15, 1_257_500), :size_2, (100, 12_500), 7_500)),
    ship(day(8, 26), 0, (16, 60 * 12_500), "INV-101"),
    ship(day(8, 28), 1, (14, 100 * 5_000), "INV-102"),
    ship(day(9, 1), 4, (16, 24 * 12_500), "INV-103"),
    :step(blend(day(9, 3), [(10, 381_250), (6, 296_400)], :size_4, 676_000, 1_650)),
    :step(box(day(9, 4), (17, 676_000), :size_4, (67, 10_000), 6_000)),
    ship(day(9, 8), 3, (18, 40 * 10_000), "INV-104"),
    ship(day(9, 9), 2, (14, 50 * 5_000), "INV-105"),
  ]
}

fn second_harvest() -> List<Entry> {
  tipping = blend(day(9, 17), [(20, 1_180_000), (16, 12_500)], :size_2, 1_190_000, 2_500)
  [
    deliver(day(9, 14), 4, 1_500_000),
    :step(sort(day(9, 15), (19, 1_500_000), (1_180_000, 290_000), 30_000)),
    :step(Step { ..tipping, kind: :tip_back, note: "One carton split on the pallet" }),
    :step(box(day(9, 18), (22, 1_002_000), :size_2, (80, 12_500), 2_000)),
    ship(day(9, 23), 2, (23, 32 * 12_500), "INV-106"),
    ship(day(9, 25), 0, (23, 20 * 12_500), "INV-107"),
    deliver(day(9, 28), 5, 710_000),
    lab_result(day(9, 30), 14, :pesticide, false, "None detected"),
    lab_result(day(10, 2), 15, :aflatoxin, true, "B1 at 9.4 µg/kg in the kept sample"),
  ]
}

fn day(month: Int, number: Int) -> Date {
  Date.of(2026, month, number) else panic("the sample's dates are real ones")
}

fn deliver(date: Date, grower: Int, grams: Int, is_organic: Bool = false, note: Str = "") -> Entry {
  :delivery(Delivery { date, grower, grams, is_organic, note })
}

fn portion(numbered: (Int, Int)) -> Portion { Portion { lot: numbered.0 - 1, grams: numbered.1 } }

fn step(date: Date, kind: StepKind, inputs: [(Int, Int)], outputs: [Output], loss: Int) -> Step {
  Step { date, kind, inputs: inputs.map(portion), outputs, loss }
}

fn organic(plain: Step) -> Step { Step { ..plain, is_organic: true } }

fn sort(date: Date, input: (Int, Int), large_and_small: (Int, Int), loss: Int) -> Step {
  (large, small) = large_and_small
  outputs = [Output { grade: :size_2, grams: large }, Output { grade: :size_4, grams: small }]
  step(date, :sort, [input], outputs, loss)
}

fn blend(date: Date, inputs: [(Int, Int)], grade: Grade, grams: Int, loss: Int) -> Step {
  step(date, :blend, inputs, [Output { grade, grams }], loss)
}

fn box(date: Date, input: (Int, Int), grade: Grade, cartons: (Int, Int), loss: Int) -> Step {
  (count, carton_grams) = cartons
  step(date, :box, [input], [Output { grade, grams: count * carton_grams, carton_grams }], loss)
}

fn ship(date: Date, buyer: Int, cartons: (Int, Int), reference: Str) -> Entry {
  :shipment(Shipment { date, buyer, portions: [portion(cartons)], reference })
}

fn lab_result(date: Date, number: Int, hazard: Hazard, has_failed: Bool, finding: Str) -> Entry {
  :lab_test(LabTest { date, lot: number - 1, hazard, has_failed, finding })
}
