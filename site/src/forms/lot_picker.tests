import test_tabs { css, open_tab }
import ../browsers { last_saved, open_in }
import ../rules/entries { Entry }
import ../rules/fixtures { blend, delivery }
import ../rules/records { Grower, Step }

with test_tabs

// From the thousandth lot on, a code can begin with another. D-100 is in D-1000 to D-1009.
fn many_deliveries() -> List<Entry> {
  var entries: List<Entry> = [:grower(Grower { name: "Ayşe" })]
  for _ in 0..1010 { entries.push(:delivery(delivery(5))) }
  entries
}

test "a failed test goes on the lot whose code was typed, and not one with a longer code" {
  tab = open_in("en", "/record/test", entries: many_deliveries())
  tab.type("Tested lot", "D-100")
  tab.press("enter")
  tab.click("Failed")
  tab.click("Record the test")
  expect last_saved(tab) is some(:lab_test(recorded)) and recorded.lot == 99
}

test "the code of a lot that has run out doesn't choose another" {
  written_off = Step { ..blend([(99, 5)], [], loss: 5), kind: :write_off }
  entries = many_deliveries() + [:step(written_off)]
  tab = open_in("en", "/record/step?kind=write_off", entries: entries)
  tab.type("Lot 1", "d-100")
  tab.press("enter")
  expect tab.value("Lot 1") == "d-100"
  expect tab.texts(css("form [role=alert]")) == ["Choose a lot from the list on each line."]
}

test "words that only describe a lot put a failed test on none" {
  set_time_limit(120s)
  tab = open_tab("/record/test")
  tab.click("Failed")
  for typed in ["Size 2, boxed", "Fatma Çelik", "C-01", "014"] {
    tab.type("Tested lot", typed)
    tab.click("Record the test")
    expect tab.texts(css("form [role=alert]")) == ["Choose the tested lot from the list."]
    expect last_saved(tab) is none
  }

  tab.type("Tested lot", "c-014")
  tab.click("Record the test")
  expect last_saved(tab) is some(:lab_test(recorded)) and recorded.lot == 13
}
