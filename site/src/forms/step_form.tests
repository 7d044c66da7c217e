import test_tabs { css, open_tab }
import ../browsers { last_saved, open_in }
import ../clerk { start_empty, write_off }
import ../rules/fixtures { august, blend, family_book }

with test_tabs

test "a sort is refused until it balances to the gram" {
  tab = open_tab("/record/step?lot=24")
  tab.type("Size of output 1", "Size 1")
  tab.type("kg of output 1", "400")
  tab.click("Add an output")
  tab.type("Size of output 2", "Size 5")
  tab.type("kg of output 2", "310.001")
  expect tab.is_visible("That's 0.001 kg more than went in.")
  tab.type("kg of output 2", "300")
  tab.type("Waste in kg", "9.999")
  expect tab.is_visible("0.001 kg isn't accounted for.")
  tab.click("Record the step")
  expect tab.is_visible("710 kg went in, but the outputs and the waste come to 709.999 kg.")
  tab.click("Count it as waste")
  expect tab.texts(css(".beams small")) == ["710 kg in", "700 kg out + 10 kg waste"]
  tab.click("Record the step")
  expect tab.texts(css("#descendants li div")) == ["Size 1, sorted", "Size 5, sorted"]
  expect tab.texts(css(".node .figure")) == ["710 kg", "400 kg", "300 kg"]
}

test "a blend loses its organic label when a conventional lot is added" {
  tab = open_tab("/record/step?lot=12&kind=blend")
  expect tab.is_checked("Label as organic")
  tab.click("Add a lot")
  tab.type("Lot 2", "S-021")
  tab.press("enter")
  tab.type("kg of lot 2", "0.001")
  expect tab.is_disabled("Label as organic") and not tab.is_checked("Label as organic")
  expect tab.is_visible("It can't be organic with S-021 in it.")
  tab.type("kg of output 1", "231.001")
  tab.click("Record the step")
  expect tab.texts(css("hgroup")) == ["Lot B-025 Size 4, blended · 2027-03-01"]
  expect tab.texts(css("#ancestors li")).last() == "S-021 Size 4, sorted under 0.1% of this lot"
}

test "removing a line leaves the other as it was, and organic fruit is boxed as organic" {
  tab = open_tab("/record/step?lot=21")
  tab.click("Add a lot")
  tab.type("Lot 2", "S-012")
  tab.press("enter")
  tab.type("kg of lot 2", "200")
  tab.click("Remove lot 1")
  expect tab.value("Lot 1") == "S-012 · Size 4, sorted"
  tab.click("Box")
  tab.type("Cartons of output 1", "16")
  tab.click("Record the step")
  expect tab.texts(css("hgroup")) == ["Lot C-025 Size 4, boxed · 2027-03-01 Organic"]
  expect tab.texts(css(".stats div"))[0] == "Weight 200 kg 16 cartons"
}

test "a held carton that was tipped back puts its new batch on hold" {
  tab = open_tab("/record/step?lot=21&kind=tip_back")
  tab.click("Add a lot")
  tab.type("Lot 2", "C-023")
  tab.press("enter")
  tab.type("Cartons of lot 2", "1")
  tab.type("kg of output 1", "302.5")
  tab.click("Record the step")
  expect tab.is_visible("C-023 is on hold, so it can't be used or shipped.")
  tab.click("This has already happened")
  tab.click("Record the step")
  expect tab.texts(css("hgroup")) == ["Lot T-025 Mixed sizes, tipped back · 2027-03-01 On hold"]
  tab.click("Journal")
  expect tab.texts(css("tbody .badge")) == ["Recorded under a hold"]
}

test "held stock can be written off, and then counts as waste" {
  tab = open_tab("/lots")
  write_off(tab, 16)
  tab.click("Overview")
  expect tab.texts(css(".stats dd"))[3..] == ["1,323.5 kg", "315.5 kg"]
}

test "the balance is drawn to scale, and the organic label can be declined" {
  tab = open_tab("/record/step?lot=12")
  tab.type("kg of lot 1", "200")
  tab.type("kg of output 1", "150")
  tab.type("Waste in kg", "50")
  for (bar, width) in [(".went-in", "100%"), (".came-out", "75%"), (".wasted", "25%")] {
    expect (tab.attribute(css(bar), "style") else "").contains(width)
  }

  tab.click("Label as organic")
  tab.click("Record the step")
  expect tab.texts(css("hgroup")) == ["Lot S-025 Size 4, sorted · 2027-03-01"]
}

test "going back after a step doesn't offer to record it again" {
  tab = open_tab("/lots/21")
  tab.click("Sort")
  tab.type("kg of output 1", "290")
  tab.click("Record the step")
  tab.back()
  expect tab.address() == "/lots/21"
}

test "a blend is saved as it was typed, with a lot that gave it one gram" {
  tab = open_in("en", "/record/step?lot=2&kind=blend", entries: family_book().entries)
  tab.type("kg of lot 1", "0.5")
  tab.click("Add a lot")
  tab.type("Lot 2", "D-003")
  tab.press("tab")
  tab.type("kg of lot 2", "0.001")
  tab.type("kg of output 1", "0.499")
  tab.type("Waste in kg", "0.002")
  tab.type("Date", "2026-08-12")
  tab.type("Note, if any", "Line 2")
  tab.click("Record the step")
  blended = blend([(1, 500), (2, 1)], [499], loss: 2)
  expect last_saved(tab) == some(:step(Step { ..blended, date: august(12), note: "Line 2" }))
}

test "with nothing in stock, the form says to record a delivery" {
  tab = open_tab("/lots")
  start_empty(tab)
  tab.visit("/record/step")
  expect tab.is_visible("Nothing is in stock. Record a delivery first.")
}
