// The book as it's kept in the browser, and in a backup file.
import json { Json }
import ./rules/book { Book, replayed }
import ./rules/entries { Entry }

// `edition` goes up whenever entries are taken away. After that, a lot's number may stand for
// another lot, so anything that was begun in an earlier edition has to start over.
pub data Saved { entries: List<Entry>, is_sample: Bool = false, edition: Int = 0 }
pub Saved is Json

// Returns none unless the text is a book whose entries keep the rules.
pub fn read(text: Str) -> Saved? {
  claim if result is some(found) {
    json.means(text, found) and replayed(found.entries) is not none
  }

  saved = try json.try_decode<Saved>(text)
  _ = Book.replay(saved.entries) catch _ { return none }
  saved
}

// The text that's saved for a book, or put in a backup, reads back as it was written.
pub proof fn reads_as_written(recorded: Book, written: Saved) {
  require recorded.reads_back() and written.entries == recorded.entries
  claim read(json.encode(written)) == written
}
