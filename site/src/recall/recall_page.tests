import test_tabs { BrowserTab, css, open_tab }
import time { Date }
import ../browsers { last_saved, open_in }
import ../clerk { fail_lot, figures, rule_out, shown, withdraw, write_off }
import ../rules/entries { Entry }
import ../rules/fixtures { failed_test, family_book, shipment }
import ../rules/lab { Reason }
import ../rules/records { Buyer }

with test_tabs

test "a failed test lists each buyer's cartons, with the path that implicates them" {
  tab = open_tab("/tests/2")
  expect tab.texts(css(".stats dd")) == ["4", "176", "1,511 kg", "4"]
  expect tab.texts(css(".recalled :is(h3, strong, .trail, .why small)")) == [
    "Elbkai Früchte, Hamburg",
    "60 cartons of C-016, no. 1–60",
    "B-015 → C-016",
    "Contains B-015: 100% of its fruit",
    "20 cartons of C-023, no. 33–52",
    "B-015 → C-016 → T-022 → C-023",
    "Contains B-015: 1% of its fruit",
    "Anzu Trading, Kobe",
    "24 cartons of C-016, no. 61–84",
    "B-015 → C-016",
    "Contains B-015: 100% of its fruit",
    "Harrow Foods, Bristol",
    "32 cartons of C-023, no. 1–32",
    "B-015 → C-016 → T-022 → C-023",
    "Contains B-015: 1% of its fruit",
    "Kuzey Gıda, İstanbul",
    "40 cartons of C-018, no. 1–40",
    "B-015 ← S-009 ← D-003 → S-010 → B-017 → C-018",
    "Shares the possible source D-003 with B-015",
  ]
}

test "a failed test lists its possible sources, and the stock to set aside" {
  tab = open_tab("/tests/2")
  expect tab.texts(css("#sources li > div")) == [
    "Mehmet Kaya 55.6% of B-015",
    "Hüseyin Aydın 44.4% of B-015",
    "Size 2, sorted 55.6% of B-015",
    "Size 2, sorted 44.4% of B-015",
  ]
  expect tab.texts(css("#held-stock li")) == [
    "S-008 Size 4, sorted A possible source, or shares one 515.5 kg",
    "C-016 Size 2, boxed Contains the failed lot 15 cartons, 187.5 kg no. 86–100",
    "C-018 Size 4, boxed A possible source, or shares one 27 cartons, 270 kg no. 41–67",
    "T-022 Size 2, tipped back Contains the failed lot 188 kg",
    "C-023 Size 2, boxed Contains the failed lot 28 cartons, 350 kg no. 53–80",
  ]
}

test "a recall's chart counts only the cartons that are recalled" {
  tab = open_tab("/tests/2")
  expect tab.texts(css(".buyer .figure"))
    == ["80 cartons", "24 cartons", "40 cartons", "32 cartons"]
  expect tab.count(css(".node .code")) == 12
}

test "a test that passed has no recall" {
  tab = open_tab("/tests/1")
  expect tab.is_visible("C-014 passed a test for pesticide residue")
  expect tab.count(css(".stats dd")) == 0
}

test "an address with no test says so" {
  expect open_tab("/tests/3").is_visible("The book has no such lab test")
}

test "a failed delivery that went nowhere is announced until it's written off" {
  set_time_limit(120s)
  tab = open_tab("/lots")
  fail_lot(tab, 24, hazard: "Another hazard")
  verdict = "D-024 failed a test for an unlisted hazard"
  expect tab.texts(css("h1")) == [verdict] and figures(tab) == ["0", "0", "710 kg", "0"]
  expect tab.is_visible("None of the held fruit has been shipped.")
  expect tab.is_visible(
    "D-024 came straight from Fatma Çelik, so there's no earlier lot to suspect."
  )
  expect shown(tab, "/", ".recall-alert strong")
    == ["B-015 failed a test for aflatoxin.", "{verdict}."]

  write_off(tab, 24)
  expect shown(tab, "/tests/3", "#held-stock p") == ["None of the held fruit is still in stock."]
  expect shown(tab, "/", ".recall-alert strong") == ["B-015 failed a test for aflatoxin."]
}

test "a printed recall has every buyer, carton and path, and no buttons" {
  tab = open_tab("/tests/2")
  listed = tab.texts(css(".recalled :is(h3, p, strong, small, .lot-tag)"))
  tab.set_printing(true)
  printed = tab.screen().cut_text("Forward: buyers to tell").1 else ""
  expect listed.size > 20 and listed.all(text => printed.contains(text))
  expect not printed.contains("Mark as told") and not printed.contains("Rule out")
}

test "a printed recall has no Record or zoom button, and no button to unfold the sample's paths" {
  tab = open_tab("/tests/2")
  buttons = ["Record", "Zoom in", "Zoom out", "Show all"]
  expect buttons.all(button => tab.is_visible(button)) and tab.count(css(".trail button")) == 0
  tab.set_printing(true)
  expect not buttons.any(button => tab.is_visible(button))
}

test "a phone doesn't cut off why a lot is held, or why its cartons are recalled" {
  set_time_limit(120s)
  tab = open_tab("/tests/2")
  tab.resize(390, 800)
  expect tab.texts(css("#held-stock li:nth-child(3) .lot-tag + div small"))
    == ["A possible source, or shares one"]
  for row in 1..=5 {
    expect not tab.overflows_horizontally(
      css("#held-stock li:nth-child({row}) .lot-tag + div small")
    )
  }

  expect not tab.overflows_horizontally(css(".recalled:last-child .why small"))
}

test "with two recalls open, working on the earlier one leaves the later alone" {
  set_time_limit(120s)
  later = open_tab("/lots")
  fail_lot(later, 4)
  untouched: List<Text> = ["2", "150", "381 kg", "0"]
  tab = open_tab("/tests/2")
  tab.click("Mark Harrow Foods as told")
  expect figures(tab)[0] == "3" and figures(later) == untouched
  for code in ["D-003", "D-002"] { rule_out(tab, code) }
  expect figures(tab)[2] == "725.5 kg" and figures(later) == untouched
  tab.click("Suspect D-002 again")
  expect figures(tab)[1..3] == ["136", "1,241 kg"] and figures(later) == untouched
  withdraw(tab)
  tab.click("Overview")
  expect tab.texts(css(".stats div"))[3] == "On hold 381 kg" and figures(later) == untouched
}

// The three recalls are alike, so the book would take a wrong test, lot or buyer without a word.
test "each button of each recall records its own test, and its own lot or buyer" {
  set_time_limit(240s)
  var entries =
    family_book().entries + [:buyer(Buyer { name: "Anzu" }), :buyer(Buyer { name: "Kuzey" })]
  for buyer in 0..3 { entries.push(:shipment(shipment(6, 100, buyer: buyer))) }
  for _ in 0..3 { entries.push(:lab_test(failed_test(6))) }
  sources: List<(Size, Text)> = [(0, "D-001"), (1, "D-002"), (3, "B-004")]
  tab = open_in("en", "/lots", entries: entries)
  today = Date.of(2027, 3, 1) else panic("March has a first")
  given = Reason { date: today, text: "It tested clean" }
  for id in [1, 0, 2] {
    tab.visit("/tests/{id + 1}")
    for (buyer, name) in [(1, "Anzu"), (2, "Kuzey"), (0, "Nordfrucht")] {
      tab.click("Mark {name} as told")
      expect last_saved(tab) == Entry.tell(id, buyer, today)
    }

    for (lot, code) in sources {
      rule_out(tab, code)
      expect last_saved(tab) == Entry.rule_out(id, lot, given)
    }

    for (lot, code) in [sources[1], sources[2], sources[0]] {
      tab.click("Suspect {code} again")
      expect last_saved(tab) == Entry.suspect_again(id, lot, today)
    }

    withdraw(tab)
    expect last_saved(tab) == Entry.withdraw(id, given)
  }
}
