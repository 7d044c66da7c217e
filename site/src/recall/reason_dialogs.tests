import test_tabs { css, open_tab }
import ../clerk { fail_lot }

with test_tabs

test "ruling out a delivery narrows the recall, until it's suspected again" {
  tab = open_tab("/tests/2")
  tab.click("Rule out D-003")
  expect tab.is_visible("This test will no longer hold D-003, S-010, B-017 and C-018.")
  tab.click("Rule it out")
  expect tab.is_visible("Give the reason. It stays in the book.")
  tab.type("Why it can't be the source", "Its kept sample was clean")
  tab.click("Rule it out")
  expect tab.texts(css(".stats dd")) == ["3", "136", "1,241 kg", "3"]
  expect tab.is_visible("Ruled out on 2027-03-01: Its kept sample was clean")
  tab.click("Suspect D-003 again")
  expect tab.texts(css(".stats dd")) == ["4", "176", "1,511 kg", "4"]
}

test "a lot that was made from a suspect frees nothing by being ruled out" {
  tab = open_tab("/tests/2")
  tab.click("Rule out S-009")
  expect tab.has_text(css("dialog"), "This frees nothing yet")
}

test "a withdrawn result frees its stock" {
  tab = open_tab("/tests/2")
  tab.click("Withdraw the result")
  tab.type("Why the result doesn't stand", "The lab mixed up two samples")
  tab.click("Withdraw it")
  expect tab.has_text(css("main"), "This result was withdrawn on 2027-03-01")
  tab.click("Overview")
  expect tab.texts(css(".stats dd"))[2..4] == ["2,892 kg", "0 kg"]
  expect tab.count(css(".recall-alert")) == 0
}

test "a boxed source that's been cleared stays on the chart, without its buyers" {
  tab = open_tab("/lots")
  fail_lot(tab, 22)
  for code in ["D-002", "D-003", "S-007", "S-009", "B-015", "C-016"] {
    tab.click("Rule out {code}")
    tab.type("Why it can't be the source", "It tested clean")
    tab.press("enter")
  }

  expect tab.is_visible("C-016: Not implicated")
  expect tab.texts(css(".buyer .figure")) == ["32 cartons", "20 cartons"]
}
