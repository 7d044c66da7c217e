import test_tabs { css, open_tab }

with test_tabs

test "a stray letter in a shipment's lot doesn't change its cartons" {
  tab = open_tab("/record/shipment")
  tab.type("Buyer", "Anzu Trading, Kobe")
  tab.type("Lot 1", "C-014")
  tab.type("Cartons of lot 1", "3")
  tab.type("Lot 1", "C-014x")
  tab.press("backspace")
  expect tab.value("Cartons of lot 1") == "3"
  tab.press("tab")
  tab.click("Record the shipment")
  expect tab.texts(css("tbody tr:has(a)")).last() == "Anzu Trading C-014 151–153 3 15 kg 2027-03-01"
}

test "a step's weight comes back with its lot, after another lot has filled in its own" {
  tab = open_tab("/record/step")
  tab.type("Lot 1", "D-024")
  tab.type("kg of lot 1", "100")
  tab.type("Lot 1", "S-021")
  expect tab.value("kg of lot 1") == "290.000"
  tab.type("Lot 1", "D-024")
  expect tab.value("kg of lot 1") == "100.000"
}

test "a late tip back's weight comes back with its source" {
  tab = open_tab("/record/late")
  tab.type("Source lot", "S-012")
  tab.type("kg", "5")
  tab.type("Source lot", "S-01")
  tab.press("2")
  expect tab.value("kg") == "5.000"
}
