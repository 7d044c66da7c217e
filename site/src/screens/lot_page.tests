import test_tabs { css, open_tab }
import ../browsers { open_in }
import ../rules/fixtures { late, marking }
import ../rules/records { Grower }
import ../sample

with test_tabs

test "a lot shows its ancestors, even one that gave it a single carton" {
  tab = open_tab("/")
  tab.click("T-022: Contains the failed lot")
  expect tab.address() == "/lots/22"
  expect tab.texts(css("#ancestors p")) == [
    "Tipped back S-020 (1,180 kg) and C-016 (1 carton, 12.5 kg) into T-022 (1,190 kg), with 2.5 kg of waste. One carton split on the pallet",
  ]
  expect tab.texts(css("#ancestors li")) == [
    "D-002 Mehmet Kaya 0.6% of this lot",
    "D-003 Hüseyin Aydın 0.5% of this lot",
    "S-007 Size 2, sorted 0.6% of this lot",
    "S-009 Size 2, sorted 0.5% of this lot",
    "B-015 Size 2, blended 1% of this lot",
    "C-016 Size 2, boxed 1% of this lot",
    "D-019 Ali Yıldırım 99% of this lot",
    "S-020 Size 2, sorted 99% of this lot",
  ]

  // The buyers of an ancestor's other cartons didn't get any of this lot.
  expect tab.texts(css(".buyer .figure")) == ["32 cartons", "20 cartons"]
}

test "a lot shows its descendants and their buyers" {
  tab = open_tab("/lots/6")
  expect tab.texts(css(".node .code")) == ["D-001", "S-006", "B-017", "C-018"]
  expect tab.texts(css("#descendants li"))
    == ["B-017 Size 4, blended 43.7% from this lot", "C-018 Size 4, boxed 43.7% from this lot"]
  expect tab.texts(css("tbody tr:has(a)")) == ["Kuzey Gıda C-018 1–40 40 400 kg 2026-09-08 INV-104"]
}

test "a boxed lot accounts for each carton" {
  tab = open_tab("/lots/16")
  expect tab.texts(css(".stats div")) == [
    "Weight 1,250 kg 100 cartons",
    "Used in steps 12.5 kg 1 carton",
    "Shipped 1,050 kg 84 cartons",
    "Left 187.5 kg 15 cartons",
  ]
}

test "an address with no lot says so" {
  tab = open_tab(each("/lots/0", "/lots/25"))
  expect tab.is_visible("The book has no such lot")
}

test "a held lot says why, and offers a write-off where a free one offers to ship" {
  tab = open_tab("/lots/18")
  expect tab.texts(css(".recall-alert .trail")) == ["B-015 ← S-009 ← D-003 → S-010 → B-017 → C-018"]
  expect tab.texts(css(".actions a")) == ["Write off", "A late tip back", "Record a test"]
  tab.visit("/lots/14")
  expect tab.count(css(".recall-alert")) == 0
  expect tab.texts(css(".actions a")) == ["Ship", "Tip back", "A late tip back", "Record a test"]
}

test "a batch shows its step as it now stands, and a source's weights add up" {
  set_time_limit(120s)
  tips = [
    late(18, 19),
    late(15, 20, grams: 12_500),
    late(7, 19, grams: 500),
    late(15, 19, grams: 25_000),
    late(14, 19),
  ]
  tab = open_in("en", "/lots/21", entries: sample.season() + tips.map(tip => :late_tip_back(tip)))
  expect tab.texts(css("#ancestors p")) == [
    "Sorted D-019 (1,500 kg and a trace, partly recorded late), C-016 (3 cartons, 37.5 kg, recorded late), S-008 (0.5 kg, recorded late) and B-015 (not weighed, recorded late) into S-020 (1,180 kg) and S-021 (290 kg), with 68 kg of waste.",
    "Late tip back D-019 (not weighed), recorded on 2026-08-25: Ali remembered",
    "Late tip back C-016 (1 carton, 12.5 kg), recorded on 2026-08-25: Ali remembered",
    "Late tip back S-008 (0.5 kg), recorded on 2026-08-25: Ali remembered",
    "Late tip back C-016 (2 cartons, 25 kg), recorded on 2026-08-25: Ali remembered",
    "Late tip back B-015 (not weighed), recorded on 2026-08-25: Ali remembered",
  ]
  tab.visit("/lots/22")
  expect tab.count(css("#ancestors p")) == 1
}

test "a lot that never had the label doesn't say that it lost it, and one that did can't pass it on" {
  set_time_limit(120s)
  tab = open_in("en", "/lots/6", entries: sample.season() + [:late_tip_back(late(1, 4))])
  expect tab.texts(css("#lost-label :is(h2, .muted)"))
    == ["No longer organic", "None of this fruit left as organic."]
  tab.visit("/lots/17")
  expect tab.count(css("#lost-label")) == 0
  tab.visit("/lots")
  expect tab.texts(css("tbody tr:has(.success) .lot-tag")).sorted()
    == ["D-001", "D-004", "S-011", "S-012"]
  tab.visit("/record/step?lot=14&kind=tip_back")
  expect not tab.is_checked(css("input[type=checkbox]:disabled"))
}

// D-002 takes the label from S-005 and all that follows, and then S-009 goes into B-013 too.
test "a lot that a marking leaves without its label blames a source that still isn't organic" {
  set_time_limit(120s)
  lost = sample.season() + [:late_tip_back(late(1, 4)), :late_tip_back(late(8, 12))]
  tab = open_in("en", "/lots/14", entries: lost)
  expect tab.texts(css("#lost-label p"))[0]
    .starts_with("D-002 isn't organic, and went into the step that made S-005.")

  certified = Grower { name: "Mehmet Kaya", certificate: "ORG-1" }
  marked = lost + [:amend_grower(1, certified), :marking(marking(1))]
  later = open_in("en-GB", "/lots/14", entries: marked)
  expect later.texts(css("#lost-label p"))[0]
    .starts_with("S-009 isn't organic, and went into the step that made B-013.")
  expect later.texts(css("#lost-label tbody tr:has(a)")).size == 2
  later.visit("/lots/5")
  expect later.texts(css("hgroup .badge, #lost-label")) == ["Organic", "On hold"]
}
