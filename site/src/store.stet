// The one book that every screen shows, and the only ways to change it.
import storage
import ./rules/book { Book }
import ./rules/standing
import ./sample
import ./saved { Saved }

live slot = storage.slot(
  "trace-book",
  Saved { entries: sample.season(), is_sample: true },
  from_text: saved.read,
  area: :unsent,
)

pub live current = open(@slot.value)
pub live ledger = @current.ledger
pub live lots = @ledger.lots
pub live held = @current.held()
pub live standings = standing.overall(@current)

fn open(kept: Saved) -> Book {
  Book.replay(kept.entries) catch _ { panic("a saved book is checked as it's read") }
}
