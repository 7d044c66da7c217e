import json
import test_tabs { css, open_tab }
import ./browsers { save_text, screens }
import ./clerk { figures, rule_out }
import ./rules/entries { Entry }
import ./rules/fixtures { blend, boxing, delivery, failed_test, shipment }
import ./rules/records { Buyer, Grower }
import ./saved { Saved }

with test_tabs

test "README.md's example runs as it's shown" {
  tab = open_tab("/")
  expect tab.texts(css(".recall-alert p")) == [
    "B-015 failed a test for aflatoxin. It reaches 1,511 kg of stock and 176 cartons with 4 buyers.",
  ]
  tab.click("Open the recall")
  expect tab.texts(css("#sources .lot-tag")) == ["D-002", "D-003", "S-007", "S-009"]
  expect tab.is_visible("Forward: buyers to tell")
  expect tab.texts(css(".recalled :is(h3, strong, .trail)")) == [
    "Elbkai Früchte, Hamburg",
    "60 cartons of C-016, no. 1–60",
    "B-015 → C-016",
    "20 cartons of C-023, no. 33–52",
    "B-015 → C-016 → T-022 → C-023",
    "Anzu Trading, Kobe",
    "24 cartons of C-016, no. 61–84",
    "B-015 → C-016",
    "Harrow Foods, Bristol",
    "32 cartons of C-023, no. 1–32",
    "B-015 → C-016 → T-022 → C-023",
    "Kuzey Gıda, İstanbul",
    "40 cartons of C-018, no. 1–40",
    "B-015 ← S-009 ← D-003 → S-010 → B-017 → C-018",
  ]
  rule_out(tab, "D-003")
  expect figures(tab)[..3] == ["3", "136", "1,241 kg"]
    and not tab.is_visible("Kuzey Gıda, İstanbul")
  tab.click("Copy a notice for Harrow Foods")
  expect (tab.copied() else "").starts_with("To Harrow Foods:")
  tab.click("Mark Harrow Foods as told")
  expect figures(tab)[0] == "2"
}

test "every screen fits a phone" {
  set_time_limit(120s)
  tab = open_tab("/")
  tab.resize(375, 800)
  for screen in screens {
    tab.visit(screen)
    expect not tab.overflows_horizontally(css("html"))
  }
}

test "every screen opens on an empty book" {
  set_time_limit(120s)
  tab = open_tab("/lots")
  save_text(tab, json.encode(Saved { entries: [] }))
  for screen in screens {
    tab.visit(screen)
    expect tab.count(css("h1")) == 1
  }
}

// Each of 500 batches gets one gram of the batch before it, so the first delivery's share of the
// last is too small even for a float.
test "a hold reaches the end of a long season of tipping back" {
  set_time_limit(120s)
  var season: List<Entry> = [
    :grower(Grower { name: "Ayşe" }),
    :buyer(Buyer { name: "Anzu" }),
    :delivery(delivery(1000)),
  ]
  for batch in 0..500 {
    season.push(:delivery(delivery(999)))
    season.push(:step(blend([(2 * batch, 1), (2 * batch + 1, 999)], [1000])))
  }

  season.extend([
    :step(boxing(1000, 10, 100)), :shipment(shipment(1001, 700)), :lab_test(failed_test(0)),
  ])
  tab = open_tab("/lots")
  save_text(tab, json.encode(Saved { entries: season }))
  tab.visit("/tests/1")
  expect tab.texts(css(".recalled :is(strong, .why small)"))
    == ["7 cartons of C-1002, no. 1–7", "Contains D-001: under 0.1% of its fruit"]
  expect tab.has_text(css(".alert"), "This reaches 502 lots, which is too many to draw.")
}

test "random clicks and typing from a form break nothing" {
  set_time_limit(120s)
  open_tab("/record/step?lot=23").run_random_steps(60)
}

test "random clicks and typing from a recall break nothing" {
  set_time_limit(120s)
  open_tab("/tests/2").run_random_steps(60)
}

test "random clicks and typing from the journal break nothing" {
  set_time_limit(120s)
  open_tab("/journal").run_random_steps(60)
}

test "random clicks and typing from a late tip back's form break nothing" {
  set_time_limit(120s)
  open_tab("/record/late?lot=17").run_random_steps(60)
}
