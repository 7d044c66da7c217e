// What a clerk does and reads, for every page test to share. A job that's reached by a click keeps
// what the tab couldn't save, while one that visits an address loads the page afresh.
import test_tabs { BrowserTab, css }

pub fn shown(tab: BrowserTab, address: Str, selector: Str) -> List<Text> {
  tab.visit(address)
  tab.texts(css(selector))
}

// The large figures at the top of the screen that's showing.
pub fn figures(tab: BrowserTab) -> List<Text> { tab.texts(css(".stats dd:first-of-type")) }

// What was delivered, shipped, free in stock, on hold and wasted.
pub fn totals(tab: BrowserTab) -> List<Text> { shown(tab, "/", ".stats dd") }

// The buyers to tell, the cartons, the stock on hold and the possible sources of the sample's
// recall.
pub fn sample_recall(tab: BrowserTab) -> List<Text> { shown(tab, "/tests/2", ".stats dd") }

pub fn journal_rows(tab: BrowserTab) -> List<Text> { shown(tab, "/journal", "tbody tr") }

pub fn add_grower(tab: BrowserTab, name: Str) {
  tab.click("Growers")
  tab.click("Add a grower")
  tab.type("Grower's name", name)
  tab.click("Save grower")
}

pub fn certify(tab: BrowserTab, number: Str, grower: Str = "Fatma Çelik") {
  tab.visit("/growers")
  tab.click("Edit {grower}")
  tab.type("Organic certificate number, if any", number)
  tab.click("Save grower")
}

pub fn deliver(
  tab: BrowserTab,
  weight: Str,
  grower: Str = "Mehmet Kaya of Darende",
  date: Str? = none,
) {
  tab.visit("/record/delivery")
  tab.type("Grower", grower)
  tab.type("Net weight in kg", weight)
  if date is some(given) { tab.type("Date", given) }
  tab.click("Record the delivery")
}

// With no `cartons`, it ships all that are left.
pub fn ship(
  tab: BrowserTab,
  code: Str,
  buyer: Str,
  cartons: Int? = none,
  date: Str? = none,
  has_happened: Bool = false,
) {
  tab.click("Record")
  tab.click("A shipment")
  tab.type("Buyer", buyer)
  tab.type("Lot 1", code)
  if cartons is some(count) { tab.type("Cartons of lot 1", "{count}") }
  if date is some(given) { tab.type("Date", given) }
  if has_happened { tab.click("This has already happened") }
  tab.click("Record the shipment")
}

// `number` is the one in the lot's code.
pub fn fail_lot(tab: BrowserTab, number: Int, hazard: Str? = none) {
  tab.visit("/record/test?lot={number}")
  if hazard is some(given) { tab.type("Tested for", given) }
  tab.click("Failed")
  tab.click("Record the test")
}

// Writes off all that's left of the lot.
pub fn write_off(tab: BrowserTab, number: Int) {
  tab.visit("/record/step?lot={number}&kind=write_off")
  tab.click("Record the step")
}

// Returns what the dialog said first.
pub fn mark_as_organic(tab: BrowserTab, number: Int, reason: Str) -> ignorable List<Text> {
  tab.visit("/lots/{number}")
  tab.click("Mark as organic")
  said = tab.texts(css("dialog p"))
  tab.type("Reason", reason)
  tab.click("Mark it as organic")
  expect tab.count(css("dialog")) == 0
  said
}

// These two begin on a recall's page.
pub fn rule_out(tab: BrowserTab, code: Str) {
  tab.click("Rule out {code}")
  tab.type("Why it can't be the source", "It tested clean")
  tab.click("Rule it out")
}

pub fn withdraw(tab: BrowserTab) {
  tab.click("Withdraw the result")
  tab.type("Why the result doesn't stand", "It tested clean")
  tab.click("Withdraw it")
}

// Leaves the question open.
pub fn ask_to_strike(tab: BrowserTab) {
  tab.click("Journal")
  tab.click("Strike out the last entry")
}

pub fn strike_out(tab: BrowserTab, reason: Str? = none) {
  ask_to_strike(tab)
  if reason is some(given) { tab.type(css("dialog input"), given) }
  tab.click("Strike it out")
}

pub fn start_empty(tab: BrowserTab) {
  tab.click("Journal")
  tab.click("Start an empty book")
  tab.click("Replace the book")
}

pub fn download_backup(tab: BrowserTab) -> Text {
  tab.click("Journal")
  tab.click(css(".actions button", text: "Download a backup"))
  tab.downloads().last()?.text() else panic("a backup was downloaded")
}

// Chooses the file on the screen that's showing, and leaves the question open.
pub fn offer_backup(tab: BrowserTab, backup: Str) {
  tab.add_file("backup.json", "application/json", backup.bytes)
  tab.click("Restore a backup")
  tab.type(css("input[type=file]"), "backup.json")
}

// Returns what the question said first.
pub fn restore(tab: BrowserTab, backup: Str) -> ignorable List<Text> {
  tab.click("Journal")
  offer_backup(tab, backup)
  said = tab.texts(css("dialog p"))
  tab.click("Replace the book")
  said
}

// What the question says before the book is replaced by one that raises no doubt.
pub fn erases(entries: Str) -> Text {
  "This erases the book that's here now, with its {entries}. The journal has a button to back it up."
}

// Backs the book up, empties it and restores it, with no warning.
pub fn pass_through_backup(tab: BrowserTab) {
  backup = download_backup(tab)
  start_empty(tab)
  expect restore(tab, backup) == [erases("0 entries")]
}
