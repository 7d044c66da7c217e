import test_tabs { css, open_tab }
import ../browsers { last_saved, open_in }
import ../clerk { deliver, fail_lot }
import ../rules/entries { Entry }
import ../rules/fixtures { august, delivery, family_book }
import ../rules/records { Delivery, Grower }

with test_tabs

test "a failed delivery holds what was made from it, as the form said it would" {
  tab = open_tab("/lots/4")
  tab.click("Record a test")
  tab.click("Record the test")
  expect tab.is_visible("Say whether it passed or failed.")
  tab.type("Tested for", "Salmonella")
  tab.click("Failed")
  expect tab.is_visible("This would reach 381 kg of stock and 150 cartons with 2 buyers.")
  tab.click("Record the test")
  expect tab.texts(css("h1")) == ["D-004 failed a test for Salmonella"]
  expect tab.texts(css(".stats dd")) == ["2", "150", "381 kg", "0"]
  expect tab.texts(css("#held-stock .lot-tag")) == ["S-012", "C-014"]
  tab.click("Tests")
  expect tab.texts(css("tbody tr")) == [
    "Test 3, on D-004 Salmonella Failed 2027-03-01",
    "Test 2, on B-015 Aflatoxin Failed 2026-10-02 B1 at 9.4 µg/kg in the kept sample",
    "Test 1, on C-014 Pesticide residue Passed 2026-09-30 None detected",
  ]
}

test "cartons that were tipped into a failed batch are recalled as its source" {
  tab = open_tab("/lots")
  fail_lot(tab, 23)
  tab.click("Show all 9 lots")
  expect tab.texts(css(".why")) == [
    "C-023 This is the lot that failed",
    "C-023 This is the lot that failed",
    "C-023 ← T-022 ← C-016 Some of this lot went into C-023",
    "C-023 ← T-022 ← C-016 Some of this lot went into C-023",
    "C-023 ← T-022 ← C-016 ← B-015 ← S-009 ← D-003 → S-010 → B-017 → C-018 Fold the path Shares the possible source D-003 with C-023",
  ]
}

test "a test that fails in another tab stops a shipment that's half written" {
  (shipping, testing) = (open_tab("/record/shipment?lot=14"), open_tab("/lots"))
  shipping.type("Buyer", "Anzu Trading, Kobe")
  fail_lot(testing, 1)
  shipping.click("Record the shipment")
  expect shipping.is_visible("C-014 is on hold, so it can't be used or shipped.")
}

test "a pass or a failure is saved as it was typed" {
  tab = open_in("en", "/record/test?lot=6", entries: family_book().entries)
  has_failed = each(false, true)
  tab.type("Tested for", "Pesticide residue")
  tab.click(if has_failed { "Failed" } else { "Passed" })
  tab.type("Date of the result", "2026-08-12")
  tab.type("What the lab found, or its report's number", "R-7")
  tab.click("Record the test")
  expected = LabTest { date: august(12), lot: 5, hazard: :pesticide, has_failed, finding: "R-7" }
  expect last_saved(tab) == some(:lab_test(expected))
}

// Only a wrong clock or a backup that was edited gives a lot a date that hasn't come.
fn delivered_on(dates: [Text]) -> List<Entry> {
  var entries: List<Entry> = [:grower(Grower { name: "Ayşe" })]
  for text in dates {
    date = Date.parse(text) else panic("{text} is a date")
    entries.push(:delivery(Delivery { ..delivery(50_000), date }))
  }

  entries
}

test "a lot that's dated in the future can fail a test on its own date" {
  tab = open_in("en", "/record/test?lot=1", entries: delivered_on(["2099-08-01"]))
  tab.click("Failed")
  for date in ["2027-03-01", "2099-08-02", ""] {
    tab.type("Date of the result", date)
    tab.click("Record the test")
    expect tab.texts(css("form [role=alert]")) == [
      "This lot is dated in the future. Give 2099-08-01, its own date, as the date of the result.",
    ]
  }

  tab.type("Date of the result", "2099-08-01")
  tab.click("Record the test")
  expect tab.texts(css(".stats div"))[2] == "Stock on hold 50 kg"

  deliver(tab, "5", grower: "Ayşe", date: "2099-08-01")
  expect tab.texts(css("form [role=alert]")) == ["2099-08-01 hasn't come yet."]
}

// The clock says 2027-03-01. These are the days around it, and the ends of a date field.
const edge_dates: List<Text> = [
  "1000-01-01", "2027-02-28", "2027-03-01", "2027-03-02", "9999-12-31",
]

test "any lot can fail a test, on just the days from its own until today" {
  set_time_limit(240s)
  tab = open_in("en", "/lots", entries: delivered_on(edge_dates))
  for id, made in edge_dates {
    var taken = List<Text>()
    for date in edge_dates {
      tab.visit("/record/test?lot={id + 1}")
      tab.click("Failed")
      tab.type("Date of the result", date)
      tab.click("Record the test")
      if tab.address().starts_with("/tests/") { taken.push(date) }
    }

    expect taken == [made] + edge_dates.filter(date => made < date <= "2027-03-01")
  }
}
