import json
import test_tabs { css, open_tab }
import ./browsers { save_text, screens }
import ./rules/entries { Entry }
import ./rules/fixtures { blend, boxing, delivery, failed_test, shipment }
import ./rules/records { Buyer, Grower }
import ./saved { Saved }

with test_tabs

test "every screen fits a phone" {
  set_time_limit(120s)
  tab = open_tab("/")
  tab.resize(375, 800)
  for screen in screens {
    tab.visit(screen)
    expect not tab.overflows_horizontally(css("html"))
  }
}

test "every screen opens on an empty book" {
  set_time_limit(120s)
  tab = open_tab("/lots")
  save_text(tab, json.encode(Saved { entries: [] }))
  for screen in screens {
    tab.visit(screen)
    expect tab.count(css("h1")) == 1
  }
}

// Each of 500 batches gets one gram of the batch before it, so the first delivery's share of the
// last is too small even for a float.
test "a hold reaches the end of a long season of tipping back" {
  set_time_limit(120s)
  var season: List<Entry> = [
    :grower(Grower { name: "Ayşe" }),
    :buyer(Buyer { name: "Anzu" }),
    :delivery(delivery(1000)),
  ]
  for batch in 0..500 {
    season.push(:delivery(delivery(999)))
    season.push(:step(blend([(2 * batch, 1), (2 * batch + 1, 999)], [1000])))
  }

  season.extend([
    :step(boxing(1000, 10, 100)), :shipment(shipment(1001, 700)), :lab_test(failed_test(0)),
  ])
  tab = open_tab("/lots")
  save_text(tab, json.encode(Saved { entries: season }))
  tab.visit("/tests/1")
  expect tab.texts(css(".recalled :is(strong, .why small)"))
    == ["7 cartons of C-1002, no. 1–7", "Contains D-001: under 0.1% of its fruit"]
  expect tab.has_text(css(".alert"), "This reaches 502 lots, which is too many to draw.")
}

test "random clicks and typing from a form break nothing" {
  set_time_limit(120s)
  open_tab("/record/step?lot=23").run_random_steps(60)
}

test "random clicks and typing from a recall break nothing" {
  set_time_limit(120s)
  open_tab("/tests/2").run_random_steps(60)
}

test "random clicks and typing from the journal break nothing" {
  set_time_limit(120s)
  open_tab("/journal").run_random_steps(60)
}

test "random clicks and typing from a late tip back's form break nothing" {
  set_time_limit(120s)
  open_tab("/record/late?lot=17").run_random_steps(60)
}
