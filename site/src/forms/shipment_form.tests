import test_tabs { css, open_tab }
import ../browsers { last_saved, open_in }
import ../clerk { sample_recall, start_empty }
import ../rules/fixtures { august, family_book }
import ../rules/records { Portion }

with test_tabs

test "a shipment takes the carton numbers that the form showed" {
  tab = open_tab("/record/shipment")
  tab.type("Buyer", "Anzu Trading, Kobe")
  tab.type("Lot 1", "014")
  tab.press("enter")
  tab.type("Cartons of lot 1", "12")
  expect tab.is_visible("30 cartons, 150 kg in stock. This takes no. 151–162.")
  tab.click("Record the shipment")
  expect tab.texts(css("tbody tr:has(a)")).last()
    == "Anzu Trading C-014 151–162 12 60 kg 2027-03-01"
}

test "too many cartons, a half-typed code and a repeated lot are all refused" {
  tab = open_tab("/record/shipment?lot=14")
  tab.type("Buyer", "Anzu Trading, Kobe")
  tab.type("Cartons of lot 1", "31")
  tab.click("Record the shipment")
  expect tab.is_visible("C-014 has only 30 cartons, 150 kg left.")
  tab.type("Cartons of lot 1", "20")
  tab.click("Add a lot")
  tab.type("Lot 2", "c-014")
  tab.press("tab")
  tab.click("Record the shipment")
  expect tab.is_visible("C-014 is listed twice.")
  tab.type("Lot 2", "C-01")
  tab.press("tab")
  tab.click("Record the shipment")
  expect tab.is_visible("Choose a lot from the list on each line.")
}

test "held cartons are only recorded if they've already gone, and are then under recall" {
  tab = open_tab("/record/shipment?lot=23")
  tab.type("Buyer", "Maison Soleil, Lyon")
  tab.click("Record the shipment")
  expect tab.is_visible("C-023 is on hold, so it can't be used or shipped.")
  tab.click("This has already happened")
  tab.click("Record the shipment")
  tab.click("Buyers")
  expect tab.texts(css("tbody tr")).last()
    == "Maison Soleil Lyon qualite@soleil.example C-014 C-023 128 28"
}

test "saying that one held lot has gone doesn't let another go" {
  tab = open_tab("/record/shipment?lot=23")
  tab.click("This has already happened")
  tab.type("Cartons of lot 1", "3")
  expect tab.is_checked("This has already happened")
  tab.type("Lot 1", "C-016")
  expect not tab.is_checked("This has already happened")
}

test "a shipment of two lots is saved as it was typed" {
  tab = open_in("en", "/record/shipment?lot=7", entries: family_book().entries)
  tab.type("Buyer", "Nordfrucht")
  tab.type("Cartons of lot 1", "3")
  tab.click("Add a lot")
  tab.type("Lot 2", "C-010")
  tab.press("tab")
  tab.type("Cartons of lot 2", "1")
  tab.type("Date", "2026-08-12")
  tab.type("Invoice or container number, if any", "INV-1")
  tab.click("Record the shipment")
  portions: List<Portion> = [Portion { lot: 6, grams: 300 }, Portion { lot: 9, grams: 100 }]
  expected = Shipment { date: august(12), buyer: 0, portions, reference: "INV-1" }
  expect last_saved(tab) == some(:shipment(expected))
}

test "a buyer who's added from the form is chosen, and the cartons stay as they were typed" {
  set_time_limit(120s)
  tab = open_tab("/record/shipment")
  tab.type("Lot 1", "C-016")
  tab.type("Cartons of lot 1", "2")
  tab.click("New buyer")
  tab.type("Buyer's name", "Nord Frukt")
  tab.type("City or country", "Oslo")
  tab.click("Save buyer")
  chosen = css("option[value='{tab.value("Buyer")}']")
  expect tab.texts(chosen) == ["Nord Frukt, Oslo"] and tab.value("Cartons of lot 1") == "2"
  tab.click("This has already happened")
  tab.click("Record the shipment")
  expect sample_recall(tab)[..3] == ["5", "178", "1,486 kg"]
  expect tab.texts(css(".recalled:nth-of-type(4) :is(h3, p, strong)"))
    == ["Nord Frukt, Oslo", "The book has no contact.", "2 cartons of C-016, no. 86–87"]
}

test "with no cartons in stock, the form says to box a lot" {
  tab = open_tab("/lots")
  start_empty(tab)
  tab.visit("/record/shipment")
  expect tab.is_visible("There are no cartons in stock. Box a lot first.")
}
