import test_tabs { css, open_tab }
import ../browsers { last_saved }
import ../rules/fixtures { august }

with test_tabs

test "a delivery from a new grower becomes a lot, to the gram" {
  tab = open_tab("/lots")
  tab.click("Record")
  tab.click("A delivery")
  tab.type("Net weight in kg", "412.345")
  tab.click("New grower")
  tab.type("Grower's name", "Elif Su")
  tab.type("Organic certificate number, if any", "ORG-1")
  tab.click("Save grower")
  tab.click("This fruit is organic")
  tab.click("Record the delivery")
  expect tab.texts(css("hgroup")) == ["Lot D-025 Elif Su · 2027-03-01 Organic"]
  expect tab.is_visible("Received 412.345 kg from Elif Su as D-025.")
}

test "the organic tick doesn't carry over to a grower who has no certificate" {
  tab = open_tab("/record/delivery")
  tab.type("Grower", "Ayşe Demir of Akçadağ")
  tab.click("This fruit is organic")
  tab.type("Grower", "Mehmet Kaya of Darende")
  expect tab.is_disabled("This fruit is organic") and not tab.is_checked("This fruit is organic")
}

test "a half-filled delivery says what it lacks" {
  tab = open_tab("/record/delivery")
  tab.click("Record the delivery")
  expect tab.is_visible("Choose the grower.")
  tab.type("Grower", "Mehmet Kaya of Darende")
  tab.click("Record the delivery")
  expect tab.is_visible("Give the net weight.")
  tab.type("Date", "2027-03-02")
  tab.click("Record the delivery")
  expect tab.is_visible("2027-03-02 hasn't come yet.")
}

test "a form that has been begun asks before it's left" {
  tab = open_tab("/record/delivery")
  tab.type("Net weight in kg", "50")
  tab.click("Lots")
  tab.click("Keep writing")
  expect tab.address() == "/record/delivery"
  tab.click("Lots")
  tab.click("Discard it")
  expect tab.count(css("tbody tr")) == 24
}

test "a delivery is saved as it was typed, and is organic only if that was ticked" {
  tab = open_tab("/record/delivery")
  tab.type("Grower", "Zeynep Şahin of Battalgazi")
  tab.type("Net weight in kg", "7.5")
  tab.type("Date", "2026-08-12")
  tab.type("Note, if any", "Wet")
  is_organic = each(false, true)
  if is_organic { tab.click("This fruit is organic") }
  tab.click("Record the delivery")
  expected = Delivery { date: august(12), grower: 3, grams: 7500, is_organic, note: "Wet" }
  expect last_saved(tab) == some(:delivery(expected))
}
