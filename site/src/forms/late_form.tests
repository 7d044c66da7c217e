import test_tabs { BrowserTab, css, open_tab }
import ../browsers { last_saved, open_in, saved_text }
import ../clerk {
  deliver, fail_lot, journal_rows, pass_through_backup, rule_out, sample_recall, ship, shown,
  strike_out, totals,
}

with test_tabs

type HowMuch = in_kg(Text) | in_cartons(Int) | not_weighed

fn fill_in(
  tab: BrowserTab,
  amount: HowMuch,
  source: Str,
  batch: Str,
  reason: Str = "Ali remembered",
) {
  tab.visit("/record/late")
  tab.type("Batch", batch)
  tab.type("Source lot", source)
  tab.type("Reason", reason)
  match amount {
    :in_kg(weight) => tab.type("kg", weight)
    :in_cartons(count) => tab.type("Cartons", "{count}")
    :not_weighed => tab.click("Not weighed")
  }
}

// Records the late tip back, and returns what the form said of it first.
fn enter(tab: BrowserTab, amount: HowMuch, source: Str, batch: Str) -> List<Text> {
  fill_in(tab, amount, source, batch)
  said = tab.texts(css("form .alert"))
  tab.click("Record the tip back")
  expect tab.texts(css("h1")) == ["Lot {batch}"]
  said
}

fn will(stock: Str, cartons: Str, lots: Str) -> List<Text> {
  [
    "{stock} of stock will be newly held, {cartons} will be newly recalled, and {lots} will lose the organic label.",
  ]
}

test "held cartons that went into a shipped batch bring its buyer into the recall" {
  set_time_limit(240s)
  tab = open_tab("/tests/2")
  rule_out(tab, "D-003")
  expect sample_recall(tab)[..3] == ["3", "136", "1,241 kg"]
  earlier = journal_rows(tab)
  expect earlier.any(row => row.contains("into B-017"))
    and earlier.any(row => row.contains("to Kuzey Gıda"))

  expect enter(tab, :in_cartons(2), "C-016", "B-017") == will("270 kg", "40 cartons", "no lot")
  expect tab.texts(css(".stats dd"))[0] == "676 kg"
  expect tab.texts(css("#ancestors p"))[0]
    == "Blended S-010 (381.25 kg), S-006 (296.4 kg) and C-016 (2 cartons, 25 kg, recorded late) into B-017 (676 kg), with 26.65 kg of waste."
  expect sample_recall(tab)[..3] == ["4", "176", "1,486 kg"]
    and tab.is_visible("Suspect D-003 again")
  expect tab.texts(css(".recalled :is(h3, strong, .trail, .why small)"))
    .join("; ")
    .contains(
      "Kuzey Gıda, İstanbul; 40 cartons of C-018, no. 1–40; B-015 → C-016 → B-017 → C-018; Contains B-015: 3.6% of its fruit"
    )
  expect tab.texts(css("#held-stock .amount")).has("13 cartons, 162.5 kg no. 88–100")
  expect totals(tab) == ["5,870 kg", "2,850 kg", "1,381 kg", "1,486 kg", "153 kg"]
  rows = journal_rows(tab)
  expect rows[0]
    == "41 2027-03-01 Tipped back C-016 (2 cartons, 25 kg) into B-017, recorded late. Recorded under a hold Ali remembered"
  expect rows[1..] == earlier[..rows.size - 1]
}

test "a free source that went into the tested lot becomes a possible source" {
  set_time_limit(240s)
  tab = open_tab("/lots")
  expect enter(tab, :in_kg("31"), "S-012", "B-015") == will("350 kg", "150 cartons", "no lot")
  expect sample_recall(tab) == ["5", "326", "1,861 kg", "6"]
  sources = tab.texts(css("#sources li"))
  expect sources.has("D-004 Zeynep Şahin 2.4% of B-015 Rule out")
  expect sources.has("S-012 Size 4, sorted 2.4% of B-015 Rule out")
  expect shown(tab, "/lots/14", "hgroup .badge") == ["Organic", "On hold"]
  expect journal_rows(tab)[0]
    == "40 2027-03-01 Tipped back S-012 (31 kg) into B-015, recorded late. Ali remembered"
  expect totals(tab) == ["5,870 kg", "2,850 kg", "1,000 kg", "1,861 kg", "159 kg"]
}

test "what wasn't weighed holds each output of the step, as a trace" {
  set_time_limit(240s)
  tab = open_tab("/lots")
  expect enter(tab, :not_weighed, "B-015", "S-020") == will("290 kg", "0 cartons", "no lot")
  expect shown(tab, "/lots/21", "hgroup .badge") == ["On hold"]
  expect tab.texts(css("#ancestors li")).has("B-015 Size 2, blended a trace of this lot")
  expect sample_recall(tab)[1..3] == ["176", "1,801 kg"]
  expect tab.texts(css(".why small")).count(why => why == "Contains B-015: 1% of its fruit") == 2
  expect totals(tab) == ["5,870 kg", "2,850 kg", "1,091 kg", "1,801 kg", "128 kg"]
}

fn refusal(
  tab: BrowserTab,
  amount: HowMuch,
  source: Str,
  batch: Str,
  reason: Str = "Ali remembered",
) -> Text {
  stored = saved_text(tab)
  fill_in(tab, amount, source, batch, reason: reason)
  tab.click("Record the tip back")
  expect saved_text(tab) == stored
  said = tab.texts(css("form .alert")).join(" ")
  tab.click("Cancel")
  tab.click("Discard it")
  said
}

test "each refusal says why, and changes nothing" {
  set_time_limit(240s)
  tab = open_tab("/lots")
  expect refusal(tab, :in_kg("1"), "S-008", "D-019")
    == "D-019 is a delivery, so no step made it that fruit could have gone into."
  expect refusal(tab, :in_kg("1"), "S-021", "B-015")
    == "S-021 didn't exist until 2026-09-15, and B-015 was made on 2026-08-20."
  expect refusal(tab, :in_kg("1"), "S-021", "S-020")
    == "S-021 has fruit from the step that made S-020, so it can't have gone into that step."
  expect refusal(tab, :in_kg("1"), "T-022", "T-022") == "T-022 can't have gone into itself."
  expect refusal(tab, :in_cartons(16), "C-016", "B-017")
    == "C-016 has only 15 cartons, 187.5 kg left."
  expect refusal(tab, :in_cartons(1), "C-016", "B-017", reason: " \u{a0} ")
    == "Give the reason. It stays in the book."
  expect refusal(tab, :in_kg("0"), "S-008", "B-017")
    == "Give the weight taken from S-008, from 0.001 kg to 1,000,000 kg."
  expect refusal(tab, :in_kg(""), "S-008", "B-017") == "Give the weight taken from S-008."
}

test "a source of the same day that was entered later is taken, and then can't be the batch" {
  set_time_limit(240s)
  tab = open_tab("/lots")
  for _ in 0..2 {
    tab.visit("/record/step?lot=24")
    for field in ["kg of lot 1", "kg of output 1"] { tab.type(field, "100") }
    tab.type("Date", "2026-09-29")
    tab.click("Record the step")
  }

  expect enter(tab, :in_kg("1"), "S-026", "S-025") == will("0 kg", "0 cartons", "no lot")
  expect tab.texts(css(".node .code")) == ["D-024", "S-026", "S-025"]
  for amount in [HowMuch.in_kg("1"), HowMuch.not_weighed] {
    expect refusal(tab, amount, "S-025", "S-026")
      == "S-025 has fruit from the step that made S-026, so it can't have gone into that step."
  }
}

test "it's reached from Record and from a lot that a step made, and says which cartons it takes" {
  set_time_limit(120s)
  tab = open_tab("/lots/19")
  expect not tab.texts(css(".actions a")).has("A late tip back")
  tab.click("Record")
  tab.click(css("[role=menuitem]", text: "A late tip back"))
  expect tab.value("Batch") == ""
  tab.visit("/lots/17")
  tab.click(css(".actions a", text: "A late tip back"))
  expect tab.value("Batch") == "B-017 · Size 4, blended"
  tab.type("Source lot", "C-016")
  tab.type("Cartons", "2")
  expect tab.is_visible("15 cartons, 187.5 kg in stock. This takes no. 86–87.")
  tab.type("Cartons", "16")
  expect tab.texts(css("form .alert")) == ["C-016 has only 15 cartons, 187.5 kg left."]
}

test "a weight with a decimal comma is read, and is dropped if it's then said not to be weighed" {
  set_time_limit(120s)
  tab = open_in("tr-TR", "/lots")
  fill_in(tab, :in_kg("15,5"), "S-008", "B-013")
  is_unweighed = each(false, true)
  if is_unweighed { tab.click("Not weighed") }
  tab.click("Record the tip back")
  expect last_saved(tab) is some(:late_tip_back(tip))
    and tip.grams == if is_unweighed { none } else { 15_500 }
}

const left_as_organic: List<Text> = [
  "Maison Soleil C-014 1–100 100 500 kg 2026-08-28 INV-102",
  "Harrow Foods C-014 101–150 50 250 kg 2026-09-09 INV-105",
]

fn expect_labels_lost(tab: BrowserTab) {
  for lot in ["/lots/13", "/lots/14"] {
    expect shown(tab, lot, "hgroup .badge") == ["No longer organic", "On hold"]
    expect tab.texts(css("#lost-label tbody tr:has(a)")) == left_as_organic
  }

  expect tab.texts(css("#lost-label p"))[0]
    == "S-008 isn't organic, and went into the step that made B-013. This lot has fruit from that step. It was recorded on 2027-03-01: Ali remembered"
  for lot in ["/lots/5", "/lots/11"] { expect shown(tab, lot, "hgroup .badge") == ["Organic"] }
  expect sample_recall(tab)[..3] == ["5", "326", "1,645.5 kg"]
    and tab.is_visible("Mark Harrow Foods as told")
  expect totals(tab) == ["5,870 kg", "2,850 kg", "1,231 kg", "1,645.5 kg", "143.5 kg"]
}

test "a conventional source costs the label, through a reload and a backup, until it's struck out" {
  set_time_limit(360s)
  tab = open_tab("/tests/2")
  tab.click("Mark Harrow Foods as told")
  expect enter(tab, :in_kg("15.5"), "S-008", "B-013") == will("150 kg", "150 cartons", "2 lots")
  expect_labels_lost(tab)

  tab.reload()
  pass_through_backup(tab)
  expect_labels_lost(tab)

  strike_out(tab)
  expect tab.texts(css("dialog [role=alert]")) == ["Give the reason. It stays in the book."]
  tab.type("Reason", "It was another batch")
  tab.click("Strike it out")
  expect tab.texts(css("tbody s")) == ["Tipped back S-008 (15.5 kg) into B-013, recorded late."]
  for lot in ["/lots/13", "/lots/14"] {
    expect shown(tab, lot, "hgroup .badge, #lost-label") == ["Organic"]
  }

  expect shown(tab, "/lots/8", ".stats dd").last() == "515.5 kg"
  expect sample_recall(tab)[..3] == ["3", "176", "1,511 kg"]
}

test "a delivery that was entered later is traced forward, and later cartons don't leave as organic" {
  set_time_limit(240s)
  tab = open_tab("/lots")
  deliver(tab, "20", grower: "Fatma Çelik of Kale", date: "2026-08-15")
  expect enter(tab, :in_kg("20"), "D-025", "B-013") == will("0 kg", "0 cartons", "2 lots")
  fail_lot(tab, 25)
  expect tab.texts(css(".stats dd"))[..3] == ["2", "150", "150 kg"]
  expect tab.texts(css(".recalled :is(.trail, .why small)"))
      .chunks(2)
      .all(line => line == ["D-025 → B-013 → C-014", "Contains D-025: 2.2% of its fruit"])
    and tab.count(css(".trail")) == 2

  ship(tab, "C-014", "Anzu Trading, Kobe", cartons: 1, has_happened: true)
  expect tab.texts(css("tbody tr:has(a)")).last() == "Anzu Trading C-014 151 1 5 kg 2027-03-01"
  expect tab.texts(css("#lost-label tbody tr:has(a)")) == left_as_organic
}
