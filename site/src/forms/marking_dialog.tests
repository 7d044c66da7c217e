import json
import test_tabs { BrowserTab, css, open_tab, wait }
import ../browsers { last_saved, save_text, saved_text }
import ../clerk {
  ask_to_strike, certify, deliver, erases, fail_lot, journal_rows, mark_as_organic,
  pass_through_backup, restore, ship, shown, totals,
}
import ../sample
import ../saved { Saved }

with test_tabs

const reason = "Certificate came by post"
const packed: List<Text> = ["D-024", "S-025", "S-026", "C-027"]

// It's said in a badge, and again in a heading.
const lost: List<Text> = ["No longer organic", "No longer organic"]

fn badges(tab: BrowserTab, number: Int) -> List<Text> {
  shown(tab, "/lots/{number}", "hgroup .badge, #lost-label h2")
}

fn expect_packed(tab: BrowserTab, expected: [Text]) {
  for number in 24..=27 { expect badges(tab, number) == expected }
}

// D-024 is sorted into S-025 and S-026. S-025 is boxed as C-027, of which ten cartons are shipped.
// Then its grower gets a certificate.
fn after_packing() -> BrowserTab {
  tab = open_tab("/record/step?lot=24")
  tab.type("kg of output 1", "400")
  tab.click("Add an output")
  tab.type("kg of output 2", "300")
  tab.type("Waste in kg", "10")
  tab.type("Date", "2026-09-29")
  tab.click("Record the step")
  tab.visit("/record/step?lot=25&kind=box")
  tab.type("Cartons of output 1", "40")
  tab.type("kg in each of output 1", "10")
  tab.type("Date", "2026-09-29")
  tab.click("Record the step")
  ship(tab, "C-027", "Anzu Trading, Kobe", cartons: 10, date: "2026-09-29")
  certify(tab, "ORG-4410")
  tab
}

fn ask(tab: BrowserTab, number: Int) {
  tab.visit("/lots/{number}")
  tab.click("Mark as organic")
}

fn refusal(tab: BrowserTab, given: Str) -> List<Text> {
  stored = saved_text(tab)
  tab.type("Reason", given)
  tab.click("Mark it as organic")
  expect saved_text(tab) == stored
  tab.texts(css("dialog [role=alert]"))
}

test "a marking is refused until there's a certificate and a reason, and is offered only once" {
  set_time_limit(240s)
  tab = open_tab("/lots")
  ask(tab, 24)
  expect tab.is_visible("Enter Fatma Çelik's certificate number under Growers first.")
  expect refusal(tab, reason) == ["That grower has no organic certificate in the book."]
  certify(tab, "ORG-4410")
  expect badges(tab, 24) == []
  ask(tab, 24)
  for blank in ["", "   ", " \u{a0} "] {
    expect refusal(tab, blank) == ["Give the reason. It stays in the book."]
  }

  expect mark_as_organic(tab, 24, reason)
    == ["D-024 will become organic, under certificate ORG-4410."]
  expect tab.texts(css("hgroup .badge")) == ["Organic"] and not tab.is_visible("Mark as organic")
  for number in [24, 1, 21] { expect shown(tab, "/lots/{number}", ".actions button") == [] }
  expect shown(tab, "/lots/19", ".actions button") == ["Mark as organic"]
}

test "the label carries forward to the lots that were named, and nothing else changes" {
  set_time_limit(360s)
  tab = after_packing()
  (stored, earlier) = (saved_text(tab), journal_rows(tab))
  expect totals(tab) == ["5,870 kg", "2,950 kg", "1,271 kg", "1,511 kg", "138 kg"]
  ask(tab, 24)
  tab.type("Reason", reason)
  tab.click("Cancel")
  expect tab.count(css("dialog")) == 0 and saved_text(tab) == stored
  expect tab.texts(css(".node:has(g) .code")) == []

  expect mark_as_organic(tab, 24, reason)
    == ["D-024, S-025, S-026 and C-027 will become organic, under certificate ORG-4410."]
  expect tab.texts(css(".node:has(g) .code")).sorted() == packed.sorted()
  expect_packed(tab, ["Organic"])
  for (address, labeled) in [("/lots", "tr:has(.success) .lot-tag"), ("/", ".node:has(g) .code")] {
    listed = shown(tab, address, labeled)
    expect packed.all(code => listed.has(code)) and not listed.has("S-021")
  }

  expect totals(tab) == ["5,870 kg", "2,950 kg", "1,271 kg", "1,511 kg", "138 kg"]
  rows = journal_rows(tab)
  expect rows[0] == "44 2027-03-01 Marked D-024 as organic, under certificate ORG-4410. {reason}"
  expect rows[1..] == earlier[..rows.size - 1]

  tab.visit("/record/step?lot=26&kind=box")
  tab.type("Cartons of output 1", "24")
  tab.click("Record the step")
  expect tab.texts(css("hgroup :is(h1, .badge)")) == ["Lot C-028", "Organic"]
}

test "a blend gets the label only with the last of its deliveries" {
  set_time_limit(240s)
  tab = open_tab("/lots")
  certify(tab, "ORG-1", grower: "Mehmet Kaya")
  certify(tab, "ORG-2", grower: "Hüseyin Aydın")
  expect mark_as_organic(tab, 2, reason) == [
    "D-002, S-007 and S-008 will become organic, under certificate ORG-1.",
    "4 lots made from it won't, because of other fruit that isn't organic.",
  ]
  expect not badges(tab, 15).has("Organic")
  expect mark_as_organic(tab, 3, reason) == [
    "D-003, S-009, S-010, B-015, C-016, B-017 and C-018 will become organic, under certificate ORG-2.",
    "2 lots made from it won't, because of other fruit that isn't organic.",
  ]
  expect badges(tab, 15).has("Organic") and not badges(tab, 22).has("Organic")
}

test "a marking is dated the day of the yes" {
  set_time_limit(120s)
  tab = open_tab("/lots")
  certify(tab, "ORG-4410")
  ask(tab, 24)
  tab.type("Reason", reason)
  wait(24h)
  tab.click("Mark it as organic")
  expect last_saved(tab) is some(:marking(marking)) and "{marking.reason.date}" == "2027-03-02"
}

test "an open dialog follows what another tab does, and closes if that marks the delivery" {
  set_time_limit(240s)
  (tab, other) = (open_tab("/lots"), open_tab("/lots"))
  certify(other, "ORG-4410")
  ask(tab, 24)
  certify(other, "")
  expect refusal(tab, reason) == ["That grower has no organic certificate in the book."]
  certify(other, "ORG-5000")
  expect tab.is_visible("D-024 will become organic, under certificate ORG-5000.")
  mark_as_organic(other, 24, reason)
  expect tab.count(css("dialog")) == 0 and tab.texts(css("hgroup .badge")) == ["Organic"]
}

fn strike_with_no_reason(tab: BrowserTab) {
  ask_to_strike(tab)
  expect tab.value("Reason, if any") == ""
  tab.click("Strike it out")
}

test "a marking lasts through a reload and a backup, until it's struck out" {
  set_time_limit(360s)
  tab = after_packing()
  mark_as_organic(tab, 24, reason)
  tab.reload()
  pass_through_backup(tab)
  expect_packed(tab, ["Organic"])

  strike_with_no_reason(tab)
  expect_packed(tab, [])
  expect shown(tab, "/journal", "tbody s")
    == ["Marked D-024 as organic, under certificate ORG-4410."]
}

test "taking the certificate out later unmarks nothing" {
  set_time_limit(240s)
  tab = after_packing()
  mark_as_organic(tab, 24, reason)
  certify(tab, "")
  tab.reload()
  expect_packed(tab, ["Organic"])
  expect journal_rows(tab)[..2] == [
    "45 Amended the grower Fatma Çelik.",
    "44 2027-03-01 Marked D-024 as organic, under certificate ORG-4410. {reason}",
  ]
}

fn tip_back_late(tab: BrowserTab, kilograms: Str, source: Str, batch: Int) {
  tab.visit("/record/late?lot={batch}")
  tab.type("Source lot", source)
  tab.type("kg", kilograms)
  tab.type("Reason", "Ali remembered")
  tab.click("Record the tip back")
}

fn to_tell(tab: BrowserTab) -> List<Text> { tab.texts(css("#lost-label tbody tr:has(a)")) }

test "only the cartons that were shipped after the marking left as organic" {
  set_time_limit(240s)
  tab = after_packing()
  mark_as_organic(tab, 24, reason)
  ship(tab, "C-027", "Kuzey Gıda, İstanbul", cartons: 5, date: "2026-09-29")
  tip_back_late(tab, "1", "S-021", 25)
  expect badges(tab, 27) == lost
  expect to_tell(tab) == ["Kuzey Gıda C-027 11–15 5 50 kg 2026-09-29"]
  expect badges(tab, 24) == ["Organic"]
}

test "a held delivery can be marked, and its hold and its recall stay as they were" {
  set_time_limit(240s)
  tab = after_packing()
  fail_lot(tab, 24)
  recall = shown(tab, "/tests/3", ".stats dd, .recalled, #held-stock")
  expect recall[..3] == ["1", "10", "600 kg"]
  mark_as_organic(tab, 24, reason)
  expect_packed(tab, ["Organic", "On hold"])
  expect shown(tab, "/tests/3", ".stats dd, .recalled, #held-stock") == recall
  expect journal_rows(tab)[0]
    == "45 2027-03-01 Marked D-024 as organic, under certificate ORG-4410. {reason}"
}

test "marking a late tip back's source gives the label back, until the marking is struck out" {
  set_time_limit(360s)
  tab = open_tab("/lots")
  deliver(tab, "20", grower: "Fatma Çelik of Kale", date: "2026-08-15")
  tip_back_late(tab, "20", "D-025", 13)
  for number in [13, 14] { expect badges(tab, number) == lost }
  certify(tab, "ORG-4410")
  expect mark_as_organic(tab, 25, reason)
    == ["D-025, B-013 and C-014 will become organic, under certificate ORG-4410."]
  for number in [25, 13, 14] {
    expect badges(tab, number) == ["Organic"] and to_tell(tab) == []
  }

  expect badges(tab, 24) == []

  strike_with_no_reason(tab)
  for number in [13, 14] {
    expect badges(tab, number) == lost
    expect to_tell(tab) == [
      "Maison Soleil C-014 1–100 100 500 kg 2026-08-28 INV-102",
      "Harrow Foods C-014 101–150 50 250 kg 2026-09-09 INV-105",
    ]
  }
}

test "random clicks and typing from the dialog break nothing" {
  set_time_limit(120s)
  tab = open_tab("/lots")
  certify(tab, "ORG-4410")
  ask(tab, 24)
  tab.run_random_steps(40)
}

// Organic fruit of S-012 is blended as B-025 and left unlabeled, as it would be if it were
// sulfured, and is boxed as C-026. Then D-027 is delivered, and its grower gets a certificate.
fn after_sulfuring() -> BrowserTab {
  tab = open_tab("/record/step?lot=12&kind=blend")
  tab.type("kg of lot 1", "20")
  tab.type("kg of output 1", "20")
  tab.click("Label as organic")
  tab.type("Date", "2026-09-29")
  tab.click("Record the step")
  box(tab, 25, cartons: 2)
  deliver(tab, "20", grower: "Fatma Çelik of Kale", date: "2026-08-01")
  certify(tab, "ORG-4410")
  tab
}

fn box(tab: BrowserTab, number: Int, cartons: Int = 1) {
  tab.visit("/record/step?lot={number}&kind=box")
  tab.type("kg of lot 1", "{cartons * 10}")
  tab.type("Cartons of output 1", "{cartons}")
  tab.type("kg in each of output 1", "10")
  tab.type("Date", "2026-09-29")
  tab.click("Record the step")
}

fn organic_lots(tab: BrowserTab) -> List<Text> {
  tab.visit("/lots")
  tab.type("Rows per page", "50")
  tab.texts(css("tr:has(.success) .lot-tag")).sorted_by(code => code[2..])
}

const always_organic: List<Text> = ["D-001", "D-004", "S-005", "S-006"]
const not_sulfured: List<Text> = ["S-011", "S-012", "B-013", "C-014"]

test "a marking doesn't label a blend that was left unlabeled by choice, or its cartons" {
  set_time_limit(360s)
  tab = after_sulfuring()
  tip_back_late(tab, "5", "D-027", 12)
  box(tab, 12, cartons: 3)
  expect organic_lots(tab) == always_organic
  expect mark_as_organic(tab, 27, reason) == [
    "D-027, S-011, S-012, B-013, C-014 and C-028 will become organic, under certificate ORG-4410.",
    "2 lots made from it won't, because B-025 was left unlabeled by choice.",
  ]
  labeled = always_organic + not_sulfured + ["D-027", "C-028"]
  expect organic_lots(tab) == labeled

  pass_through_backup(tab)
  expect organic_lots(tab) == labeled
  for number in [25, 26] { expect badges(tab, number) == [] }
}

test "nor does it when the delivery was tipped into that blend itself" {
  set_time_limit(240s)
  tab = after_sulfuring()
  tab.visit("/record/late?lot=25")
  tab.type("Source lot", "D-027")
  tab.click("Not weighed")
  tab.type("Reason", "Ali remembered")
  tab.click("Record the tip back")
  expect mark_as_organic(tab, 27, reason) == [
    "D-027 will become organic, under certificate ORG-4410.",
    "2 lots made from it won't, because B-025 was left unlabeled by choice.",
  ]
  expect organic_lots(tab) == always_organic + not_sulfured + ["D-027"]
}

// What an earlier release saved after the sample season. Its marking labeled B-025 and C-026, and
// the last step relies on that.
const saved_earlier: List<Text> = [
  `{"step":{"date":"2026-09-29","kind":"blend","inputs":[{"lot":11,"grams":20000}],"outputs":[{"grade":"size_4","grams":20000}],"loss":0,"is_organic":false,"note":"","despite_hold":false}}`,
  `{"step":{"date":"2026-09-29","kind":"box","inputs":[{"lot":24,"grams":20000}],"outputs":[{"grade":"size_4","grams":20000,"carton_grams":10000}],"loss":0,"is_organic":false,"note":"","despite_hold":false}}`,
  `{"delivery":{"date":"2026-08-01","grower":5,"grams":20000,"is_organic":false,"note":""}}`,
  `{"amend_grower":[5,{"name":"Fatma Çelik","village":"Kale","certificate":"ORG-4410"}]}`,
  `{"late_tip_back":{"batch":11,"source":26,"grams":5000,"reason":{"date":"2027-03-01","text":"Ali remembered"}}}`,
  `{"step":{"date":"2026-09-29","kind":"box","inputs":[{"lot":11,"grams":30000}],"outputs":[{"grade":"size_4","grams":30000,"carton_grams":10000}],"loss":0,"is_organic":false,"note":"","despite_hold":false}}`,
  `{"marking":{"lot":26,"certificate":"ORG-4410","reason":{"date":"2027-03-01","text":"Certificate came by post"}}}`,
  `{"step":{"date":"2027-03-01","kind":"tip_back","inputs":[{"lot":25,"grams":20000}],"outputs":[{"grade":"size_4","grams":20000}],"loss":0,"is_organic":true,"note":"","despite_hold":false}}`,
]

fn earlier_book() -> Text {
  text = json.encode(Saved { entries: sample.season() })
  text.replace(`],"struck"`, "," + saved_earlier.join(",") + `],"struck"`)
}

test "a marking that's already in a backup or a saved book keeps its effect" {
  set_time_limit(120s)
  tab = open_tab("/journal")
  if each(true, false) {
    expect restore(tab, earlier_book()) == [erases("39 entries")]
  } else {
    save_text(tab, earlier_book())
  }

  labeled = always_organic + not_sulfured + ["B-025", "C-026", "D-027", "C-028", "T-029"]
  expect organic_lots(tab) == labeled

  // It still does once this release has saved the book.
  certify(tab, "ORG-1", grower: "Mehmet Kaya")
  expect organic_lots(tab) == labeled
}

test "a new marking doesn't give back the label that an earlier one gave, and the page says why" {
  set_time_limit(240s)
  tab = open_tab("/lots")
  save_text(tab, earlier_book())
  tip_back_late(tab, "5", "D-024", 25)
  expect mark_as_organic(tab, 24, reason) == [
    "D-024 will become organic, under certificate ORG-4410.",
    "3 lots made from it won't, because B-025 was left unlabeled by choice.",
  ]
  expect badges(tab, 26) == lost
  expect tab.texts(css("#lost-label p"))[0]
    == "B-025 was left unlabeled by choice. This lot has fruit from it. A late tip back took the label that an earlier marking gave, and no marking gives it back."
}

test "the dialog names an unlabeled batch that the delivery was only blended with" {
  set_time_limit(240s)
  tab = after_sulfuring()
  for other in ["C-026", "S-021"] {
    tab.visit("/record/step?lot=27&kind=tip_back")
    tab.type("kg of lot 1", "5")
    tab.click("Add a lot")
    tab.type("Lot 2", other)
    if other == "C-026" { tab.type("Cartons of lot 2", "1") } else { tab.type("kg of lot 2", "10") }
    tab.type("kg of output 1", "15")
    tab.click("Record the step")
  }

  expect mark_as_organic(tab, 27, reason) == [
    "D-027 will become organic, under certificate ORG-4410.",
    "1 lot made from it won't, because B-025 was left unlabeled by choice.",
    "1 lot made from it won't, because of other fruit that isn't organic.",
  ]
}
