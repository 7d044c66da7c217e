import json
import test_tabs { BrowserTab, css, open_tab }
import ../browsers { open_in, save_text, saved_text }
import ../clerk {
  ask_to_strike, deliver, download_backup, journal_rows, restore, rule_out, sample_recall, ship,
  start_empty, strike_out, totals, withdraw, write_off,
}
import ../rules/fixtures { failed_test, family_book, reason, shipment }
import ../rules/records { Grower }
import ../saved { Saved }

with test_tabs

test "the journal tells the latest entries first" {
  tab = open_tab("/journal")
  expect tab.texts(css("tbody tr"))[1..6] == [
    "38 2026-09-30 C-014 passed a test for pesticide residue. None detected",
    "37 2026-09-28 Received 710 kg from Fatma Çelik as D-024.",
    "36 2026-09-25 Shipped C-023 (20 cartons, 250 kg) to Elbkai Früchte. INV-107",
    "35 2026-09-23 Shipped C-023 (32 cartons, 400 kg) to Harrow Foods. INV-106",
    "34 2026-09-18 Boxed T-022 (1,002 kg) into C-023 (80 cartons, 1,000 kg), with 2 kg of waste.",
  ]
}

test "the journal tells each thing that's done about a recall" {
  set_time_limit(120s)
  tab = open_tab("/tests/2")
  tab.click("Mark Kuzey Gıda as told")
  rule_out(tab, "D-003")
  tab.click("Suspect D-003 again")
  write_off(tab, 22)
  tab.visit("/tests/2")
  withdraw(tab)
  expect journal_rows(tab)[..5].reversed() == [
    "40 2027-03-01 Told Kuzey Gıda about the recall of B-015.",
    "41 2027-03-01 Ruled out D-003 as the source of the fault in B-015. It tested clean",
    "42 2027-03-01 D-003 is again a possible source of the fault in B-015.",
    "43 2027-03-01 Wrote off T-022 (188 kg).",
    "44 2027-03-01 Withdrew the failed test on B-015. It tested clean",
  ]
  expect totals(tab)[2..] == ["2,704 kg", "0 kg", "316 kg"]
}

test "two tabs that strike out the same entry remove just that one" {
  (first, second) = (open_tab("/journal"), open_tab("/journal"))
  ask_to_strike(first)
  ask_to_strike(second)
  first.type("Reason", "Entered on the wrong lot")
  second.type("Reason", "Entered twice")
  first.click("Strike it out")
  second.click("Strike it out")
  expect second.is_visible("The book has changed, so nothing was struck out.")
  expect first.texts(css("tbody s")) == ["B-015 failed a test for aflatoxin."]
  expect first.texts(css("tbody tr:not(:has(s))"))[0].starts_with("38 ")
}

test "a form starts over if its lot is struck out in another tab" {
  (form, other) = (open_tab("/record/step?lot=24"), open_tab("/journal"))
  expect form.value("Lot 1") == "D-024 · Fatma Çelik"
  for _ in 0..3 { strike_out(other, reason: "Entered by mistake") }
  expect form.value("Lot 1") == ""
}

// Tries with no reason, and then with one of only spaces.
fn expect_reason_needed(tab: BrowserTab) {
  stored = saved_text(tab)
  strike_out(tab)
  expect tab.texts(css("dialog [role=alert]")) == ["Give the reason. It stays in the book."]
  tab.type(css("dialog input"), " \u{a0} ")
  tab.click("Strike it out")
  expect tab.texts(css("dialog [role=alert]")) == ["Give the reason. It stays in the book."]
  tab.click("Cancel")
  expect saved_text(tab) == stored
}

test "a failed test is struck out only for a reason, and struck lines stay in the journal" {
  set_time_limit(120s)
  tab = open_tab("/journal")
  expect_reason_needed(tab)
  expect totals(tab)[2..4] == ["1,381 kg", "1,511 kg"]
  strike_out(tab, reason: "Entered on the wrong lot")
  expect totals(tab)[2..4] == ["2,892 kg", "0 kg"]
  for _ in 0..2 { strike_out(tab) }
  expect totals(tab)[0] == "5,160 kg"

  deliver(tab, "100")
  rows: List<Text> = [
    "40 2027-03-01 Received 100 kg from Mehmet Kaya as D-024.",
    "39 2026-10-02 B-015 failed a test for aflatoxin. B1 at 9.4 µg/kg in the kept sample Struck out on 2027-03-01: Entered on the wrong lot",
    "38 2026-09-30 C-014 passed a test for pesticide residue. None detected Struck out on 2027-03-01",
    "37 2026-09-28 Received 710 kg from Fatma Çelik as D-024. Struck out on 2027-03-01",
    "36 2026-09-25 Shipped C-023 (20 cartons, 250 kg) to Elbkai Früchte. INV-107",
  ]
  expect journal_rows(tab)[..5] == rows
  tab.reload()
  expect tab.texts(css("tbody tr"))[..5] == rows

  backup = download_backup(tab)
  start_empty(tab)
  tab.click("Journal")
  expect tab.is_visible("Nothing has been written yet.")
  restore(tab, backup)
  expect journal_rows(tab)[..5] == rows
}

test "striking out that a source is suspected again needs a reason" {
  set_time_limit(120s)
  tab = open_tab("/tests/2")
  rule_out(tab, "D-003")
  tab.click("Suspect D-003 again")
  expect_reason_needed(tab)
  strike_out(tab, reason: "Pressed by mistake")
  expect sample_recall(tab)[1..3] == ["136", "1,241 kg"]
}

test "striking out a shipment that was recorded under a hold needs a reason" {
  set_time_limit(120s)
  tab = open_tab("/lots")
  ship(tab, "C-016", "Anzu Trading, Kobe", cartons: 1, has_happened: true)
  expect sample_recall(tab)[1] == "177"
  expect_reason_needed(tab)
  strike_out(tab, reason: "It never left")
  expect sample_recall(tab)[1] == "176"
}

test "so does striking out one that a backup didn't mark, which keeps its mark" {
  entries = family_book().entries + [:lab_test(failed_test(6)), :shipment(shipment(6, 100))]
  tab = open_in("en", "/journal", entries: entries)
  expect_reason_needed(tab)
  strike_out(tab, reason: "It never left")
  expect tab.texts(css("tbody .badge")) == ["Recorded under a hold", "Struck out"]
}

test "nothing is struck out if the question is dismissed or left" {
  tab = open_tab("/lots")
  ask_to_strike(tab)
  tab.type("Reason", "Entered on the wrong lot")
  match each("Cancel", "escape", "back") {
    "Cancel" => tab.click("Cancel")
    "escape" => tab.press("escape")
    else => tab.back()
  }

  expect tab.count(css("dialog")) == 0 and saved_text(tab) is none
  ask_to_strike(tab)
  expect tab.value("Reason") == ""
}

test "a stray Enter strikes nothing out" {
  tab = open_in("en", "/journal", entries: family_book().entries)
  ask_to_strike(tab)
  tab.press("enter")
  expect tab.count(css("dialog")) == 0 and tab.count(css("tbody s")) == 0
  strike_out(tab)
  expect tab.count(css("tbody s")) == 1
}

test "a book of only struck lines isn't replaced without a yes that counts them" {
  set_time_limit(120s)
  tab = open_in("en", "/", entries: [])
  expect tab.is_visible("Show the sample season")

  // Another tab writes a line and strikes it out, and this one hasn't heard yet.
  var changed = Saved { entries: [:grower(Grower { name: "Ayşe" })] }
  expect changed.strike_last(copy changed.entries, reason())
  save_text(tab, json.encode(changed), is_heard: false)
  tab.click("Show the sample season")
  expect tab.is_visible("The book is open") and not tab.is_visible("Show the sample season")
  tab.click("Journal")
  expect tab.texts(css("tbody s")) == ["Added the grower Ayşe."]
  expect tab.is_disabled("Strike out the last entry")
  tab.click("Start an empty book")
  expect tab.has_text(css("dialog p"), "with its 0 entries and 1 struck out.")
}

test "a struck line has the weights of the browser that shows it, and can be searched for" {
  tab = open_in("tr-TR", "/journal", entries: family_book().entries)
  strike_out(tab, reason: "Entered twice")
  english = open_in("en-US", "/journal")
  save_text(english, saved_text(tab))
  expect tab.texts(css("tbody s"))
    == ["Boxed D-003 (0,4 kg) into C-010 (4 cartons, 0,4 kg), with no waste."]
  expect english.texts(css("tbody s"))
    == ["Boxed D-003 (0.4 kg) into C-010 (4 cartons, 0.4 kg), with no waste."]
  for words in ["struck", "twice"] {
    english.type("Search", words)
    expect english.count(css("tbody tr")) == 1 and english.count(css("tbody s")) == 1
  }
}
