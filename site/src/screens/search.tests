import test_tabs { BrowserTab, css, open_tab, wait }
import ../browsers { open_in, screens }
import ../clerk { ship, strike_out }
import ../rules/entries { Entry }
import ../rules/fixtures { boxing, delivery, failed_test, late, marking, reason, shipment }
import ../rules/records { Grower, Shipment }
import ../sample

with test_tabs

// Returns the first cell of each row that's found.
fn search(tab: BrowserTab, words: Str) -> List<Text> {
  tab.type("Search", words)
  wait(1s)
  tab.texts(css("tbody td:first-child"))
}

test "a search finds the buyers of a lot" {
  expect search(open_tab("/buyers"), "C-016") == ["Anzu Trading", "Elbkai Früchte"]
}

test "a search finds the grower of a delivery" {
  expect search(open_tab("/growers"), "D-002") == ["Mehmet Kaya"]
}

test "a search finds a test by its number" {
  expect search(open_tab("/tests"), "Test 2").has("Test 2, on B-015")
}

test "a search finds what was recorded under a hold" {
  tab = open_tab("/lots")
  ship(tab, "C-016", "Kuzey Gıda, İstanbul", cartons: 1, has_happened: true)
  tab.click("Journal")
  expect search(tab, "Recorded under a hold") == ["40"]
}

// The sample season, with every mark that a row can have, and counts in the thousands.
fn full_season() -> List<Entry> {
  sample.season() + [
    :delivery(delivery(1_200_000)),
    :step(boxing(24, 1200, 1000)),
    :lab_test(failed_test(25)),
    :shipment(Shipment { ..shipment(25, 1_100_000, buyer: 3), despite_hold: true }),
    :lab_test(failed_test(0)),
    :withdraw(3, reason()),
    :amend_grower(1, Grower { name: "Mehmet Kaya", certificate: "ORG-1" }),
    :marking(marking(1)),
    :late_tip_back(late(7, 16)),
    :shipment(Shipment { ..shipment(25, 1000), despite_hold: true }),
  ]
}

fn without_weights(row: Str) -> Text {
  var kept = List<Text>()
  for word in row.words() {
    if word == "kg" { _ = kept.pop() } else { kept.push(word) }
  }

  kept.join(" ")
}

// A row is found only if it has every word of the search.
test "every search finds each row by all that it shows, weights aside" {
  set_time_limit(240s)
  tab = open_in("en", "/journal", entries: full_season())
  strike_out(tab, reason: "Never left")
  var searched = 0
  for screen in screens {
    tab.visit(screen)
    if not tab.is_visible("Search") { continue }
    searched += 1
    tab.type("Rows per page", "100")
    for row in tab.texts(css("tbody tr")) {
      tab.paste("Search", without_weights(row))
      wait(1s)
      expect tab.texts(css("tbody tr")).has(row)
      tab.type("Search", "")
    }
  }

  expect searched == 5
}
