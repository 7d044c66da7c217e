// The one book that every screen shows, and the only ways to change it.
import storage
import widgets/toasts
import ./journal
import ./problems { Problem }
import ./rules/book { Book }
import ./rules/entries { Entry }
import ./rules/standing
import ./sample
import ./saved { Saved }

live slot = storage.slot(
  "trace-book",
  Saved { entries: sample.season(), is_sample: true },
  from_text: saved.read,
  area: :unsent,
)

pub live edition = @slot.value.edition
pub live current = open(@slot.value)
pub live ledger = @current.ledger
pub live lots = @ledger.lots
pub live held = @current.held()
pub live standings = standing.overall(@current)

fn open(kept: Saved) -> Book {
  Book.replay(kept.entries) catch _ { panic("a saved book is checked as it's read") }
}

// Adds an entry to the newest saved book, which another tab may have just changed.
pub fn record(entry: Entry) {
  seen = @edition
  @slot.change(kept => {
    if kept.edition != seen {
      fail Problem("The book has just been changed in another tab.")
    }

    var newest = open(kept)
    newest.record(entry) catch refusal { fail Problem(problems.explain(newest, refusal)) }
    kept.entries = newest.entries
  })

  toasts.show(journal.latest(@current), kind: :success)
}

// This is for a button that has no form in which to show a refusal.
pub fn record_or_warn(entry: Entry) {
  record(entry) catch refused { toasts.show(refused.message, kind: :error) }
}

// `seen` is the entries that the clerk was looking at, so that no other tab's entry is struck out.
pub fn strike_last(seen: [Entry]) {
  is_struck = @slot.change(kept => {
    if kept.entries != seen { return false }
    _ = kept.entries.pop()
    kept.edition += 1
    true
  })

  if not is_struck {
    toasts.show("The book has changed, so nothing was struck out.", kind: :warning)
  }
}
