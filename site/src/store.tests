import json
import test_tabs { BrowserTab, css, open_tab }
import time { Date }
import ./browsers { last_saved, open_in }
import ./rules/fixtures { delivery, family_book, reason, shipment }
import ./rules/records { LotId, Shipment }

with test_tabs

test "a result isn't put on another lot that took its number before this tab heard" {
  seen = family_book().entries
  tab = open_in("en", "/record/test?lot=10", entries: seen)
  tab.click("Failed")
  var changed = Saved { entries: seen }
  expect changed.strike_last(seen, reason())
  expect changed.record(copy changed.entries, :delivery(delivery(5)))
  tab.store(:unsent, storage_key, json.encode(changed), is_heard: false)
  tab.click("Record the test")
  expect last_saved(tab) == changed.entries.last()
}

test "a form starts over if another tab restores a backup" {
  (form, other) = (open_tab("/record/test?lot=2"), open_tab("/journal"))
  form.click("Failed")
  backup = json.encode(Saved { entries: family_book().entries })
  other.add_file("backup.json", "application/json", backup.bytes)
  other.click("Restore a backup")
  other.type(css("input[type=file]"), "backup.json")
  other.click("Replace the book")
  expect not form.is_checked("Failed")
}

// Another tab ships one carton of the lot, and this tab hasn't heard yet.
fn ship_unheard(tab: BrowserTab, lot: LotId, grams: Int, buyer: Int) -> Entry {
  date = Date.of(2026, 10, 3) else panic("October has 31 days")
  sent = Entry.shipment(Shipment { ..shipment(lot, grams, buyer: buyer), date, despite_hold: true })
  changed = Saved { entries: sample.season() + [sent] }
  tab.store(:unsent, storage_key, json.encode(changed), is_heard: false)
  sent
}

test "a buyer isn't marked as told about cartons that this tab hasn't shown" {
  tab = open_tab("/tests/2")
  sent = ship_unheard(tab, 22, 12_500, 4)
  tab.click("Mark Anzu Trading as told")
  expect last_saved(tab) == sent
  expect tab.is_visible("The book has just been changed in another tab. Check this, and try again.")
  expect tab.is_visible("1 carton of C-023, no. 53")
  tab.click("Mark Anzu Trading as told")
  expect last_saved(tab) is some(:tell(1, 4, _))
}

test "a shipment isn't given other carton numbers than its form showed" {
  tab = open_tab("/record/shipment?lot=14")
  tab.type("Buyer", "Anzu Trading, Kobe")
  tab.type("Cartons of lot 1", "12")
  sent = ship_unheard(tab, 13, 5_000, 0)
  expect tab.is_visible("30 cartons, 150 kg in stock. This takes no. 151–162.")
  tab.click("Record the shipment")
  expect last_saved(tab) == sent
  expect tab.is_visible("29 cartons, 145 kg in stock. This takes no. 152–163.")
  tab.click("Record the shipment")
  expect tab.texts(css("tbody tr:has(a)")).last()
    == "Anzu Trading C-014 152–163 12 60 kg 2027-03-01"
}
