import test_tabs { BrowserTab, css, open_tab }
import ../browsers { open_in }
import ../rules/entries { Entry }
import ../rules/fixtures { blend, boxing, delivery, failed_test, shipment }
import ../rules/records { Buyer, Grower }

with test_tabs

// One delivery goes through this many steps, of which the last is a boxing, and a carton is
// shipped.
fn chain(steps: Int) -> List<Entry> {
  var entries: List<Entry> = [
    :grower(Grower { name: "Ayşe" }),
    :buyer(Buyer { name: "Anzu" }),
    :delivery(delivery(1000)),
  ]
  for lot in 0..steps - 1 { entries.push(:step(blend([(lot, 100)], [100]))) }
  entries + [:step(boxing(steps - 1, 1, 100)), :shipment(shipment(steps, 100))]
}

fn paths(tab: BrowserTab) -> List<Text> { tab.texts(css(".trail")) }

const eleven_lots =
  "D-001 → B-002 → B-003 → B-004 → B-005 → B-006 → B-007 → B-008 → B-009 → B-010 → C-011"

test "a long path is folded until it's opened, and is printed and downloaded whole" {
  tab = open_in("en", "/tests/1", entries: chain(10) + [:lab_test(failed_test(0))])
  expect paths(tab) == ["D-001 → … → C-011 Show all 11 lots"]
  tab.click("Download the list")
  expect tab.downloads()[0].text().contains(eleven_lots)
  tab.set_printing(true)
  expect paths(tab) == [eleven_lots]
  tab.set_printing(false)
  tab.click("Show all 11 lots")
  expect paths(tab) == ["{eleven_lots} Fold the path"]
}

test "a path of eight lots isn't folded, and one of nine is" {
  (steps, buttons) = each((7, 0), (8, 1))
  tab = open_in("en", "/tests/1", entries: chain(steps) + [:lab_test(failed_test(0))])
  expect tab.count(css(".trail button")) == buttons and tab.count(css(".gap")) == buttons
}

test "a folded path keeps its possible source, on a lot's page too" {
  branch: List<Entry> = [
    :step(blend([(0, 5)], [5])),
    :step(blend([(8, 5)], [5])),
    :lab_test(failed_test(9)),
  ]
  tab = open_in("en", each("/tests/1", "/lots/8"), entries: chain(7) + branch)
  expect paths(tab) == ["B-010 ← … ← D-001 → … → C-008 Show all 10 lots"]
}
