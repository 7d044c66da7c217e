// The one book that every screen shows, and the only ways to change it. A change that can't be made
// fails with a Problem.
import storage
import widgets/toasts
import ./journal
import ./problems { Problem }
import ./reader
import ./rules/entries { Entry }
import ./rules/lab { Reason }
import ./rules/refusals { Refusal }
import ./rules/standing
import ./sample
import ./saved { Saved }

pub const storage_key = "trace-book"
pub const why_out_of_date = "This tab's book is out of date. Another tab has saved, and this one has changes that it couldn't save. Download a backup and reload, since nothing can be changed here until then."
const not_replaced = "The book has changed, so it wasn't replaced."

// The area `:unsent` is the one that outlasts a crash of the browser.
live slot = storage.slot(
  storage_key,
  sample_book(),
  from_text: saved.read,
  area: :unsent,
  shows_notice: false,
)

// Whether the browser has this tab's book. `made_on` is the saved text that its unsaved changes
// were made on. Once there's any other, the tab is out of date until it's reloaded.
pub type Saving = saved | unsaved(made_on: Text?) | out_of_date

pub var saving = Saving.saved

// After a failed save, the slot neither takes another tab's book nor tells of it.
live other_tabs = storage.watch(storage_key, on.outside_change: check_out_of_date())

pub live kept = @slot.value
pub live is_damaged = @slot.is_unreadable
pub live edition = @kept.edition
pub live current = @kept.open()
pub live ledger = @current.ledger
pub live lots = @ledger.lots
pub live held = @current.held()
pub live standings = standing.overall(@current)

fn sample_book() -> Saved { Saved { entries: sample.season(), is_sample: true } }

fn check_out_of_date() {
  if @saving is :unsaved(made_on) and Storage.get(:unsent, storage_key) != made_on {
    @saving = :out_of_date
  }
}

// Every change to the book goes through here. `make_change` returns false if it's been overtaken.
fn change(if_overtaken: Str, make_change: pure fn(edit Saved) -> Bool fails Refusal) {
  // A tab that was frozen may not have heard of the other's save.
  check_out_of_date()
  if @saving is :out_of_date { fail Problem(why_out_of_date) }

  (text, mark) = (Storage.get(:unsent, storage_key), reader.decimal_mark)
  is_changed = @slot.change(stored => make_change(edit stored) catch refusal {
    fail Problem(problems.explain(stored.open(), refusal, mark))
  })

  @saving = if @slot.has_failed { :unsaved(text) } else { :saved }
  if not is_changed { fail Problem { message: if_overtaken, is_overtaken: true } }
}

// Adds an entry to the book that this tab is showing.
pub fn record(entry: Entry) {
  seen = copy @kept.entries
  change(
    "The book has just been changed in another tab. Check this, and try again.",
    stored => stored.record(seen, entry),
  )
  toasts.show(journal.latest(@current, reader.decimal_mark), kind: :success)
}

// `seen` is the entries that the clerk was looking at, so that no other tab's entry is struck out.
pub fn strike_last(seen: [Entry], reason: Reason) {
  change(
    "The book has changed, so nothing was struck out.",
    stored => stored.strike_last(seen, reason),
  )
}

// `seen` is the book that the clerk was asked about.
pub fn replace_book(seen: Saved, replacement: Saved) {
  change(not_replaced, stored => stored.replace(seen, replacement))
}

// Nobody is asked first, so this leaves alone a book that has any line, even a struck one.
pub fn show_sample() {
  change(not_replaced, stored => stored.replace(Saved { entries: [] }, sample_book()))
}

// Shows a problem that has no form to be shown in.
pub fn warn(problem: Problem) {
  toasts.show(problem.message, kind: if problem.is_overtaken { :warning } else { :error })
}

// This is for a button that records an entry. That entry is still wanted even if it was overtaken,
// so the clerk is told of it as an error.
pub fn record_or_warn(entry: Entry) {
  record(entry) catch refused { warn(Problem(refused.message)) }
}
