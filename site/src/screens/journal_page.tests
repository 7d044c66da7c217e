import test_tabs { css, open_tab }

with test_tabs

test "the journal tells the latest entries first" {
  tab = open_tab("/journal")
  expect tab.texts(css("tbody tr"))[1..6] == [
    "38 2026-09-30 C-014 passed a test for pesticide residue. None detected",
    "37 2026-09-28 Received 710 kg from Fatma Çelik as D-024.",
    "36 2026-09-25 Shipped C-023 (20 cartons, 250 kg) to Elbkai Früchte. INV-107",
    "35 2026-09-23 Shipped C-023 (32 cartons, 400 kg) to Harrow Foods. INV-106",
    "34 2026-09-18 Boxed T-022 (1,002 kg) into C-023 (80 cartons, 1,000 kg), with 2 kg of waste.",
  ]
}

test "two tabs that strike out the same entry remove just that one" {
  (first, second) = (open_tab("/journal"), open_tab("/journal"))
  first.click("Strike out the last entry")
  second.click("Strike out the last entry")
  first.click("Strike it out")
  second.click("Strike it out")
  expect second.is_visible("The book has changed, so nothing was struck out.")
  expect first.texts(css("tbody tr"))[0].starts_with("38 ")
}

test "a form starts over if its lot is struck out in another tab" {
  (form, other) = (open_tab("/record/step?lot=24"), open_tab("/journal"))
  expect form.value("Lot 1") == "D-024 · Fatma Çelik"
  for _ in 0..3 {
    other.click("Strike out the last entry")
    other.click("Strike it out")
  }

  expect form.value("Lot 1") == ""
}
