// Opens the page in browsers that are set to different languages, and reaches into their storage.
import json
import test_tabs { BrowserTab, open_blank_tab }
import ./rules/entries { Entry }
import ./saved { Saved }
import ./store { storage_key }

pub const screens: List<Text> = [
  "/", "/lots", "/lots/23", "/tests", "/tests/2", "/growers", "/buyers", "/journal",
  "/record/delivery", "/record/step?lot=23&kind=box", "/record/shipment", "/record/test",
  "/record/late?lot=17",
]

// Each language has a browser of its own, which has the sample season unless it's given `entries`.
pub fn open_in(language: Str, address: Str, entries: List<Entry>? = none) -> BrowserTab {
  tab = open_blank_tab(browser: language)
  tab.set_language(language)
  if entries is some(given) {
    tab.visit("/lots")
    save_text(tab, json.encode(Saved { entries: given }))
  }

  tab.visit(address)
  tab
}

pub fn saved_text(tab: BrowserTab) -> Text? { tab.stored(:unsent, storage_key) }

// Changes the saved book as another tab would. A `text` of none clears it.
pub fn save_text(tab: BrowserTab, text: Str?, is_heard: Bool = true) {
  tab.store(:unsent, storage_key, text, is_heard: is_heard)
}

// Returns the last entry of the book that the tab has saved.
pub fn last_saved(tab: BrowserTab) -> Entry? {
  stored = try saved.read(try saved_text(tab))
  stored.entries.last()
}
