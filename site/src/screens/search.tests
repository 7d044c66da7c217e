import test_tabs { BrowserTab, css, open_tab, wait }

with test_tabs

// Returns the first cell of each row that's found.
fn search(tab: BrowserTab, words: Str) -> List<Text> {
  tab.type("Search", words)
  wait(1s)
  tab.texts(css("tbody td:first-child"))
}

test "a search finds the buyers of a lot" {
  expect search(open_tab("/buyers"), "C-016") == ["Anzu Trading", "Elbkai Früchte"]
}

test "a search finds the grower of a delivery" {
  expect search(open_tab("/growers"), "D-002") == ["Mehmet Kaya"]
}

test "a search finds a test by its number" {
  expect search(open_tab("/tests"), "Test 2").has("Test 2, on B-015")
}

test "a search finds what was recorded under a hold" {
  tab = open_tab("/record/shipment?lot=16")
  tab.type("Buyer", "Kuzey Gıda, İstanbul")
  tab.type("Cartons of lot 1", "1")
  tab.click("This has already happened")
  tab.click("Record the shipment")
  tab.click("Journal")
  expect search(tab, "Recorded under a hold") == ["40"]
}
