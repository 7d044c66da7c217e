import json
import random
import test_tabs { BrowserTab, css, open_tab }
import time { Date }
import ./browsers { last_saved, open_in, save_text, saved_text }
import ./clerk { add_grower, download_backup, fail_lot, restore, ship, start_empty, strike_out }
import ./rules/fixtures { delivery, family_book, reason, shipment }
import ./rules/records { Grower, LotId, Shipment }

with test_tabs

test "a result isn't put on another lot that took its number before this tab heard" {
  seen = family_book().entries
  tab = open_in("en", "/record/test?lot=10", entries: seen)
  tab.click("Failed")
  var changed = Saved { entries: seen }
  expect changed.strike_last(seen, reason())
  expect changed.record(copy changed.entries, :delivery(delivery(5)))
  save_text(tab, json.encode(changed), is_heard: false)
  tab.click("Record the test")
  expect last_saved(tab) == changed.entries.last()
}

test "a form starts over if another tab restores a backup" {
  (form, other) = (open_tab("/record/test?lot=2"), open_tab("/journal"))
  form.click("Failed")
  restore(other, json.encode(Saved { entries: family_book().entries }))
  expect not form.is_checked("Failed")
}

// Another tab ships one carton of the lot, and this tab hasn't heard yet.
fn ship_unheard(tab: BrowserTab, lot: LotId, grams: Int, buyer: Int) -> Entry {
  date = Date.of(2026, 10, 3) else panic("October has 31 days")
  sent = Entry.shipment(Shipment { ..shipment(lot, grams, buyer: buyer), date, despite_hold: true })
  changed = Saved { entries: sample.season() + [sent] }
  save_text(tab, json.encode(changed), is_heard: false)
  sent
}

test "a buyer isn't marked as told about cartons that this tab hasn't shown" {
  tab = open_tab("/tests/2")
  sent = ship_unheard(tab, 22, 12_500, 4)
  tab.click("Mark Anzu Trading as told")
  expect last_saved(tab) == sent
  expect tab.is_visible("The book has just been changed in another tab. Check this, and try again.")
  expect tab.is_visible("1 carton of C-023, no. 53")
  tab.click("Mark Anzu Trading as told")
  expect last_saved(tab) is some(:tell(1, 4, _))
}

test "a shipment isn't given other carton numbers than its form showed" {
  tab = open_tab("/record/shipment?lot=14")
  tab.type("Buyer", "Anzu Trading, Kobe")
  tab.type("Cartons of lot 1", "12")
  sent = ship_unheard(tab, 13, 5_000, 0)
  expect tab.is_visible("30 cartons, 150 kg in stock. This takes no. 151–162.")
  tab.click("Record the shipment")
  expect last_saved(tab) == sent
  expect tab.is_visible("29 cartons, 145 kg in stock. This takes no. 152–163.")
  tab.click("Record the shipment")
  expect tab.texts(css("tbody tr:has(a)")).last()
    == "Anzu Trading C-014 152–163 12 60 kg 2027-03-01"
}

test "each change that another tab gets ahead of is refused in its own words and place" {
  set_time_limit(120s)
  tab = open_tab("/tests/2")
  sent = ship_unheard(tab, 22, 12_500, 4)
  try_again = "The book has just been changed in another tab. Check this, and try again."
  (place, words) = match each("form", "button", "strike out", "replace") {
    "form" => {
      add_grower(tab, "Elif Su")
      ("dialog [role=alert]", try_again)
    }
    "button" => {
      tab.click("Mark Anzu Trading as told")
      ("[data-kind=error]", try_again)
    }
    "strike out" => {
      strike_out(tab, reason: "A slip")
      ("[data-kind=warning]", "The book has changed, so nothing was struck out.")
    }
    else => {
      start_empty(tab)
      ("[data-kind=warning]", "The book has changed, so it wasn't replaced.")
    }
  }

  expect tab.has_text(css(place), words) and tab.count(css("[data-kind], dialog")) == 1
  expect last_saved(tab) == sent and tab.address() != "/"
}

const unsaved = "This browser couldn't save the book. Download a backup before you close it."
const out_of_date = "This tab's book is out of date. Another tab has saved, and this one has changes that it couldn't save. Download a backup and reload, since nothing can be changed here until then."

fn warnings(tab: BrowserTab) -> List<Text> {
  tab.texts(css("main > .alert.danger"))
    .map(text => text.strip_suffix(" Download a backup") else text)
}

test "a tab that couldn't save doesn't ship what another tab has put on hold since" {
  set_time_limit(120s)
  (tab, other) = (open_tab("/growers"), open_tab("/lots"))
  tab.set_storage_full(true)
  add_grower(tab, "Elif Su")
  tab.set_storage_full(false)
  fail_lot(other, 14)
  expect warnings(tab) == [out_of_date]

  ship(tab, "C-014", "Anzu Trading, Kobe", cartons: 10)
  expect tab.texts(css("form [role=alert]")) == [out_of_date]
  tab.click("Journal")
  tab.click("Discard it")
  strike_out(tab)
  expect tab.texts(css("dialog [role=alert]")) == [out_of_date]
  tab.click("Cancel")
  start_empty(tab)
  expect tab.has_text(css("[data-kind=error]"), out_of_date)
  expect saved.read(download_backup(tab))?.entries
    == sample.season() + [Entry.grower(Grower { name: "Elif Su" })]
  for screen in ["Overview", "Lots", "Tests", "Growers", "Buyers"] {
    tab.click(screen)
    expect warnings(tab) == [out_of_date]
  }

  tab.reload()
  tab.click("Lots")
  expect tab.texts(css("tbody tr", showing: "C-014"))
    == ["C-014 Size 2, boxed Organic 2026-08-18 900 kg 150 kg On hold"]
  add_grower(tab, "Ahmet Er")
  expect warnings(tab) == [] and last_saved(tab) == Entry.grower(Grower { name: "Ahmet Er" })
}

test "a tab whose book nobody else has changed takes entries, and saves them once there's room" {
  tab = open_tab("/growers")
  tab.set_storage_full(true)
  for name in ["Elif Su", "Ahmet Er"] {
    add_grower(tab, name)
    expect warnings(tab) == [unsaved]
  }

  tab.set_storage_full(false)
  add_grower(tab, "Deniz Ak")
  expect warnings(tab) == []
  tab.reload()
  tab.click("Journal")
  expect tab.texts(css("tbody tr"))[..3] == [
    "42 Added the grower Deniz Ak.",
    "41 Added the grower Ahmet Er.",
    "40 Added the grower Elif Su.",
  ]
}

test "a tab with unsaved changes is out of date once the saved book is cleared" {
  tab = open_tab("/growers")
  add_grower(tab, "Elif Su")
  tab.set_storage_full(true)
  add_grower(tab, "Ahmet Er")
  tab.set_storage_full(false)
  save_text(tab, none)
  expect warnings(tab) == [out_of_date]
  add_grower(tab, "Deniz Ak")
  expect tab.texts(css("dialog [role=alert]")) == [out_of_date] and saved_text(tab) is none
}

type Change = write | strike | start_empty

fn attempt(tab: BrowserTab, change: Change, name: Str) {
  match change {
    :write => add_grower(tab, name)
    :strike => strike_out(tab)
    :start_empty => start_empty(tab)
  }

  if tab.count(css("dialog")) > 0 { tab.click("Cancel") }
  tab.click("Journal")
}

// What a tab should have. `lines` counts the journal's lines, struck or not.
data Model { lines: Int, standing: Int, is_unsaved: Bool = false, is_behind: Bool = false }

fn Model.after(self, change: Change) -> Model {
  match change {
    :write => Model { ..self, lines: @lines + 1, standing: @standing + 1 }
    :strike => Model { ..self, standing: @standing - 1 }
    :start_empty => Model { ..self, lines: 0, standing: 0 }
  }
}

fn hear(edit models: List<Model>, stored: Model) {
  for edit model in models {
    if model.is_unsaved { model.is_behind = true } else { model = stored }
  }
}

// Opening tabs is slow, so this is one long walk and not many short ones.
test "a tab changes its book unless it has unsaved changes and another has saved since" {
  set_time_limit(240s)
  tabs = [open_in("en", "/journal", entries: []), open_tab("/journal", browser: "en")]
  var stored = Model { lines: 0, standing: 0 }
  var models: List<Model> = [stored, stored]
  var dice = random.new(1), refused = Set<Change>()
  for turn in 0..80 {
    number = dice.below(2)
    tab = tabs[number]
    if dice.below(5) == 0 {
      tab.reload()
      models[number] = stored
    } else {
      change = if models[number].standing == 0 { Change.write } else { Change.all[dice.below(3)] }
      is_full = dice.below(3) == 0
      tab.set_storage_full(is_full)
      attempt(tab, change, "Grower {turn}")
      tab.set_storage_full(false)
      if models[number].is_behind {
        refused.add(change)
      } else {
        models[number] = Model { ..models[number].after(change), is_unsaved: is_full }
        if not is_full {
          stored = models[number]
          hear(edit models, stored)
        }
      }
    }

    for other, model in models {
      expect warnings(tabs[other])
        == if model.is_behind { [out_of_date] } else if model.is_unsaved { [unsaved] } else { [] }
      expect tabs[other].count(css("tbody tr"), showing: "Added the grower") == model.lines
      expect tabs[other].count(css("tbody s")) == model.lines - model.standing
    }
  }

  expect refused.size == Change.all.size
}

test "a tab that couldn't save changes nothing after a save that it didn't hear of" {
  set_time_limit(120s)
  tab = open_in("en", "/journal", entries: [:grower(Grower { name: "Ayşe" })])
  tab.set_storage_full(true)
  attempt(tab, :write, "Elif Su")
  tab.set_storage_full(false)
  (shown, theirs) = (tab.texts(css("tbody tr")), json.encode(Saved { entries: sample.season() }))
  save_text(tab, theirs, is_heard: false)
  attempt(tab, each(:write, :strike, :start_empty), "Ahmet Er")
  expect tab.texts(css("tbody tr")) == shown and saved_text(tab) == theirs
  expect warnings(tab) == [out_of_date]
}

test "an out-of-date tab doesn't show the sample season, and keeps its own book on the screen" {
  tab = open_tab("/journal")
  tab.set_storage_full(true)
  start_empty(tab)
  tab.set_storage_full(false)
  save_text(tab, each(`{"entries": []}`, "what a later release saved"))
  tab.click("Show the sample season")
  expect tab.has_text(css("[data-kind=error]"), out_of_date)
  expect warnings(tab) == [out_of_date] and tab.is_visible("The book is open")
}
