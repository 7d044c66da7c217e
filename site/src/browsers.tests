// Opens the page in browsers that are set to different languages.
import json
import test_tabs { BrowserTab, open_blank_tab }
import ./rules/entries { Entry }
import ./saved { Saved }

pub const screens: List<Text> = [
  "/", "/lots", "/lots/23", "/tests", "/tests/2", "/growers", "/buyers", "/journal",
  "/record/delivery", "/record/step?lot=23&kind=box", "/record/shipment", "/record/test",
  "/record/late?lot=17",
]

// Each language has a browser of its own, which has the sample season unless it's given `entries`.
pub fn open_in(language: Str, address: Str, entries: List<Entry>? = none) -> BrowserTab {
  tab = open_blank_tab(browser: language)
  tab.set_language(language)
  if entries is some(given) {
    tab.visit("/lots")
    tab.store(:unsent, "trace-book", json.encode(Saved { entries: given }))
  }

  tab.visit(address)
  tab
}

// Returns the last entry of the book that the tab has saved.
pub fn last_saved(tab: BrowserTab) -> Entry? {
  stored = try saved.read(try tab.stored(:unsent, "trace-book"))
  stored.entries.last()
}
