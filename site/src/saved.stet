// The book as it's kept in the browser, and in a backup file.
import json { Json }
import ./rules/acceptance { breaks_a_hold, fits, frees_nothing }
import ./rules/book { Book, replayed }
import ./rules/entries { Entry }

// `edition` goes up whenever entries are taken away. After that, a lot's number may stand for
// another lot, so anything that was begun in an earlier edition has to start over.
pub data Saved { entries: List<Entry>, is_sample: Bool = false, edition: Int = 0 }
pub Saved is Json

pub fn Saved.open(self) -> Book {
  claim result.entries == @entries and result.reads_back()

  Book.replay(@entries) catch _ { panic("a saved book is checked as it's read") }
}

// Returns false, and changes nothing, unless the entries are still the ones that were `seen`.
pub fn Saved.record(edit self, seen: [Entry], entry: Entry) -> Bool {
  // Which cartons an entry ships, or marks as told, depends on the entries before it.
  claim (succeeds and not result) == (old @entries != seen)

  // It's judged by the saved book and that book's holds, and is added after all that's there.
  claim replayed(old @entries) is some(before)
    and if old @entries == seen {
      succeeds == (fits(before, entry) and not breaks_a_hold(before, entry))
    }

  claim if succeeds and result { @entries == seen + [entry] } else { identical(self, old self) }
  claim replayed(@entries) is not none

  var newest = @open()
  if @entries != seen { return false }
  newest.record(entry)
  @entries = newest.entries
  true
}

// Returns false, and changes nothing, unless the entries are still the ones that were `seen`.
pub fn Saved.strike_last(edit self, seen: [Entry]) -> Bool {
  claim result == (old @entries == seen)
  claim if not result { identical(self, old self) }
  claim if result {
    @entries == seen[..max(seen.size - 1, 0)] and @edition > old @edition
  }

  claim if replayed(old @entries) is not none { replayed(@entries) is not none }

  // With no reason given, no stock is freed and no carton leaves a recall.
  claim if replayed(old @entries) is some(before) and replayed(@entries) is some(after) {
    frees_nothing(before, after)
  }

  if @entries != seen { return false }
  _ = @entries.pop()
  @edition += 1
  true
}

// Returns false, and changes nothing, unless the entries are still the ones that were `seen`.
pub fn Saved.replace(edit self, seen: [Entry], replacement: Saved) -> Bool {
  // No entry is erased that the clerk wasn't asked about.
  claim result == (old @entries == seen)
  claim if not result { identical(self, old self) }
  claim if result {
    self == Saved { ..replacement, edition: @edition } and @edition > old @edition
  }

  if @entries != seen { return false }
  self = Saved { ..replacement, edition: @edition + 1 }
  true
}

// Returns none unless the text is a book whose entries keep the rules.
pub fn read(text: Str) -> Saved? {
  claim if result is some(found) {
    json.means(text, found) and replayed(found.entries) is not none
  }

  saved = try json.try_decode<Saved>(text)
  _ = Book.replay(saved.entries) catch _ { return none }
  saved
}

// The text that's saved for a book, or put in a backup, reads back as it was written.
pub proof fn reads_as_written(recorded: Book, written: Saved) {
  require recorded.reads_back() and written.entries == recorded.entries
  claim read(json.encode(written)) == written
}
