// The one book that every screen shows, and the only ways to change it.
import storage
import widgets/toasts
import ./journal
import ./problems { Problem }
import ./reader
import ./rules/entries { Entry }
import ./rules/lab { Reason }
import ./rules/standing
import ./sample
import ./saved { Saved }

pub const storage_key = "trace-book"
pub const why_out_of_date = "This tab's book is out of date. Another tab has saved, and this one has changes that it couldn't save. Download a backup and reload, since nothing can be changed here until then."

// The area `:unsent` is the one that outlasts a crash of the browser.
live slot = storage.slot(
  storage_key,
  sample_book(),
  from_text: saved.read,
  area: :unsent,
  shows_notice: false,
)

// After a failed save, the slot neither takes another tab's book nor tells of it. So we keep the
// saved text that this tab's unsaved changes were made on, and watch for any other.
var text_before_unsaved: Text? = none
pub var is_out_of_date = false
live other_tabs = storage.watch(storage_key, on.outside_change: _ = check_out_of_date())

pub live kept = @slot.value
pub live is_damaged = @slot.is_unreadable
pub live has_save_failed = @slot.has_failed
pub live edition = @kept.edition
pub live current = @kept.open()
pub live ledger = @current.ledger
pub live lots = @ledger.lots
pub live held = @current.held()
pub live standings = standing.overall(@current)

fn sample_book() -> Saved { Saved { entries: sample.season(), is_sample: true } }

// Once it's true, it stays so until the page is reloaded.
fn check_out_of_date() -> Bool {
  if @has_save_failed and Storage.get(:unsent, storage_key) != @text_before_unsaved {
    @is_out_of_date = true
  }

  @is_out_of_date
}

// Every change to the book goes through here.
fn change(make_change: pure fn(edit Saved) -> Bool fails Problem) -> Bool {
  // A tab that was frozen may not have heard of the other's save.
  if check_out_of_date() { fail Problem(why_out_of_date) }
  text = Storage.get(:unsent, storage_key)
  is_changed = @slot.change(make_change)
  @text_before_unsaved = if @has_save_failed { text } else { none }
  is_changed
}

// Adds an entry to the book that this tab is showing, unless another tab has just changed it.
pub fn record(entry: Entry) {
  (seen, mark) = (copy @kept.entries, reader.decimal_mark)
  is_recorded = change(stored => stored.record(seen, entry) catch refusal {
    fail Problem(problems.explain(stored.open(), refusal, mark))
  })

  if not is_recorded {
    fail Problem("The book has just been changed in another tab. Check this, and try again.")
  }

  toasts.show(journal.latest(@current, mark), kind: :success)
}

// This is for a button that has no form in which to show a refusal.
pub fn record_or_warn(entry: Entry) {
  record(entry) catch refused { toasts.show(refused.message, kind: :error) }
}

// `seen` is the entries that the clerk was looking at, so that no other tab's entry is struck out.
pub fn strike_last(seen: [Entry], reason: Reason) {
  mark = reader.decimal_mark
  is_struck = change(stored => stored.strike_last(seen, reason) catch refusal {
    fail Problem(problems.explain(stored.open(), refusal, mark))
  })

  if not is_struck {
    toasts.show("The book has changed, so nothing was struck out.", kind: :warning)
  }
}

// Returns false, and changes nothing, if the journal is no longer the one that was `seen`.
pub fn replace_book(seen: Saved, replacement: Saved) -> Bool {
  change(stored => stored.replace(seen, replacement))
}

// Nobody is asked first, so this leaves alone a book that has any line, even a struck one.
pub fn show_sample() {
  _ = change(stored => stored.replace(Saved { entries: [] }, sample_book())) catch refused {
    toasts.show(refused.message, kind: :error)
    return
  }
}
