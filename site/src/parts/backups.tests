import test_tabs { BrowserTab, css, open_tab, wait }
import time { Date }
import ../browsers { save_text, saved_text, screens }
import ../clerk {
  add_grower, certify, download_backup, erases, fail_lot, journal_rows, mark_as_organic,
  offer_backup, restore, ship, shown, strike_out,
}
import ../rules/entries { Entry }
import ../rules/fixtures { boxing, delivery, failed_test, shipment }
import ../rules/records { Buyer, Delivery, Grower }

with test_tabs

test "a backup brings the book back after it's been emptied" {
  tab = open_tab("/journal")
  backup = download_backup(tab)
  tab.click("Start your own book")
  tab.click("Replace the book")
  expect tab.is_visible("The book is open") and not tab.is_visible("Start your own book")
  restore(tab, backup)
  expect tab.texts(css(".stats dd"))[0] == "5,870 kg"
}

test "a file that isn't a book changes nothing" {
  tab = open_tab("/journal")
  offer_backup(tab, `{"name": "jam"}`)
  expect tab.is_visible("That isn't a trace book that keeps the rules. Nothing has changed.")
  expect tab.texts(css("tbody tr"))[0].starts_with("39 ")
}

test "a damaged book is offered for download, and isn't passed off as the sample" {
  tab = open_tab("/lots")
  save_text(tab, `{"entries": [`)
  tab.reload()
  expect tab.count(css("tbody tr")) == 0
  tab.click("Download what's there")
  expect tab.downloads()[0].text() == `{"entries": [`
}

test "an entry that couldn't be saved is still in a backup" {
  tab = open_tab("/growers")
  tab.set_storage_full(true)
  add_grower(tab, "Elif Su")
  tab.click("Download a backup")
  expect tab.downloads()[0].text().contains("Elif Su")
}

test "replacing the book doesn't erase what another tab added while the question was open" {
  (tab, other) = (open_tab("/journal"), open_tab("/lots"))
  if each(false, true) {
    tab.click("Start an empty book")
  } else {
    offer_backup(tab, `{"entries": []}`)
  }

  fail_lot(other, 14)
  tab.click("Replace the book")
  expect other.texts(css("h1")) == ["C-014 failed a test for aflatoxin"]
  expect tab.is_visible("The book has changed, so it wasn't replaced.")
}

test "the browser asks before it drops an entry that couldn't be saved" {
  tab = open_tab("/growers")
  tab.set_storage_full(true)
  add_grower(tab, "Elif Su")
  tab.reload()
  expect tab.browser_messages() == ["Leave site?"]
}

test "after any change, the browser asks before a reload just if that would lose it" {
  set_time_limit(120s)
  tab = open_tab("/tests/2")
  is_full = each(true, false)
  tab.set_storage_full(is_full)
  match each("tell", "strike out", "empty") {
    "tell" => tab.click("Mark Anzu Trading as told")
    "strike out" => strike_out(tab, reason: "Entered on the wrong lot")
    else => for button in ["Start your own book", "Replace the book"] { tab.click(button) }
  }

  // A later save that works has the earlier changes too.
  if is_full and each(false, true) {
    tab.set_storage_full(false)
    add_grower(tab, "Elif Su")
  }

  tab.click("Journal")
  shown = tab.texts(css("tbody tr"))
  tab.reload()
  is_lost = tab.texts(css("tbody tr")) != shown
  expect tab.browser_messages() == if is_lost { ["Leave site?"] } else { [] }
}

const erases_damaged = "This erases the book that can't be read. Download what's there first."

test "emptying a damaged book doesn't give the sample's size as its own" {
  tab = open_tab("/lots")
  save_text(tab, `{"entries": [`)
  tab.click("Start an empty book")
  expect tab.texts(css("dialog p")) == [erases_damaged]
}

test "nothing of the sample shows in place of a damaged book, on any screen or in any question" {
  set_time_limit(240s)
  tab = open_tab("/lots")
  save_text(tab, `{"entries": [`)
  damaged = tab.texts(css("main"))
  for screen in screens {
    tab.visit(screen)
    expect tab.texts(css("main")) == damaged
  }

  for is_restored in [false, true] {
    save_text(tab, `{"entries": [`)
    if is_restored {
      offer_backup(tab, `{"entries": []}`)
    } else {
      tab.click("Start an empty book")
    }

    expect tab.texts(css("dialog p")) == [erases_damaged]
    tab.click("Replace the book")
    expect tab.is_visible("The book is open")
  }
}

// Chooses a backup of these entries in the journal, and leaves the question open.
fn offer(entries: List<Entry>) -> BrowserTab {
  tab = open_tab("/journal")
  offer_backup(tab, json.encode(Saved { entries }))
  tab
}

const erases_sample = erases("39 entries")

fn boxed_delivery() -> List<Entry> {
  [
    :grower(Grower { name: "Ayşe" }),
    :buyer(Buyer { name: "Anzu" }),
    :delivery(delivery(100_000)),
    :step(boxing(0, 8, 12_500)),
  ]
}

test "a backup that moved held fruit says so before it's restored, and in the journal after" {
  tab = offer(boxed_delivery() + [:lab_test(failed_test(0)), :shipment(shipment(1, 25_000))])
  expect tab.texts(css("dialog p"))
    == ["1 entry moved held fruit without saying so. {erases_sample}"]
  tab.click("Replace the book")
  tab.click("Journal")
  expect tab.texts(css("tbody tr:has(.badge)"))
    == ["6 2026-08-10 Shipped C-002 (2 cartons, 25 kg) to Anzu. Recorded under a hold"]
  tab.visit("/tests/1")
  expect tab.texts(css(".recalled strong")) == ["2 cartons of C-002, no. 1–2"]
}

test "fruit that was shipped before its test failed gets no warning and no mark" {
  tab = offer(boxed_delivery() + [:shipment(shipment(1, 25_000)), :lab_test(failed_test(0))])
  expect tab.texts(css("dialog p")) == [erases_sample]
  tab.click("Replace the book")
  tab.click("Journal")
  expect tab.count(css("tbody tr")) == 6 and tab.count(css("tbody .badge")) == 0
}

test "a backup with a date in the future says so, and is still restored" {
  date = Date.of(2099, 8, 1) else panic("August has a first")
  tab = offer([:grower(Grower { name: "Ayşe" }), :delivery(Delivery { ..delivery(50_000), date })])
  expect tab.texts(css("dialog p")) == ["1 entry is dated after today. {erases_sample}"]
  tab.click("Replace the book")
  expect tab.texts(css(".stats dd"))[0] == "50 kg"
}

// An earlier release wrote this. The form of a backup mustn't change, so never write it afresh.
const earlier_backup: Str = embed "earlier_backup.json"

test "a backup has the very text that an earlier release gave it" {
  set_time_limit(120s)
  tab = open_tab("/lots")
  ship(tab, "C-016", "Kuzey Gıda, İstanbul", cartons: 1, has_happened: true)
  strike_out(tab, reason: "A slip")
  certify(tab, "ORG-4410")
  mark_as_organic(tab, 24, "Came")
  expect download_backup(tab) == earlier_backup and saved_text(tab) == earlier_backup
  expect tab.downloads()[0].name == "trace-book-2027-03-01.json"
}

test "that backup is restored with no warning, and with its marks and labels" {
  set_time_limit(120s)
  tab = open_tab("/lots")
  expect restore(tab, earlier_backup) == [erases_sample]
  expect shown(tab, "/lots/24", "hgroup .badge") == ["Organic"]
  struck = "40 2027-03-01 Shipped C-016 (1 carton, 12.5 kg) to Kuzey Gıda. Recorded under a hold Struck out on 2027-03-01: A slip"
  expect journal_rows(tab)[2] == struck
  for words in ["Recorded under a hold", "Struck out", "Struck out on 2027-03-01: A slip"] {
    tab.type("Search", words)
    wait(1s)
    expect tab.texts(css("tbody tr")) == [struck]
  }
}
