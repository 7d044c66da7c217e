// The book as it's kept in the browser, and in a backup file.
import json { Json }
import ./journal { StruckLine }
import ./rules/acceptance { breaks_a_hold, fits, frees_nothing, is_outdated }
import ./rules/book { Book, is_breach, replayed, striking_is_safe }
import ./rules/entries { Entry }
import ./rules/lab { Reason }
import ./rules/refusals { Refusal }

// `edition` goes up whenever entries are taken away. After that, a lot's number may stand for
// another lot, so anything that was begun in an earlier edition has to start over. Only the journal
// shows the `struck` lines, and no `Book` ever has them.
pub data Saved {
  entries: List<Entry>,
  struck: List<StruckLine> = [],
  is_sample: Bool = false,
  edition: Int = 0,
}

pub Saved is Json

pub fn Saved.open(self) -> Book {
  claim result.entries == @entries and result.reads_back()

  Book.replay(@entries) catch _ { panic("a saved book is checked as it's read") }
}

// Returns false, and changes nothing, unless the entries are still the ones that were `seen`.
pub fn Saved.record(edit self, seen: [Entry], entry: Entry) -> Bool {
  // Which cartons an entry ships, or marks as told, depends on the entries before it.
  claim (succeeds and not result) == (old @entries != seen)

  // It's judged by the saved book and that book's holds, and is added after all that's there.
  claim replayed(old @entries) is some(before)
    and if old @entries == seen {
      succeeds
        == (fits(before, entry) and not breaks_a_hold(before, entry) and not is_outdated(entry))
    }

  claim if succeeds and result { @entries == seen + [entry] } else { identical(self, old self) }
  claim replayed(@entries) is not none
  claim @struck == old @struck

  var newest = @open()
  if @entries != seen { return false }
  newest.record(entry)
  @entries = newest.entries
  true
}

// Returns false, and changes nothing, unless the entries are still the ones that were `seen`, and
// there is one to strike out.
pub fn Saved.strike_last(edit self, seen: [Entry], reason: Reason) -> Bool {
  claim (succeeds and not result) == (old @entries != seen or seen.is_empty())

  // These entries need a reason, and no others do.
  claim if old @entries == seen and seen.last() is some(last) {
    frees = (last is :lab_test(lab_test) and lab_test.has_failed)
      or last is :suspect_again(_, _, _) | :late_tip_back(_)
    is_under_hold = last.is_despite_hold() or is_breach(seen, seen.size - 1)
    fails == (reason.text.is_blank() and (frees or is_under_hold))
  }

  // The entry leaves a line with its reason, and the earlier lines stay as they were.
  claim if succeeds and result {
    @entries == seen[..seen.size - 1]
      and @edition > old @edition
      and @struck.last() is some(line)
      and @struck == old @struck + [line]
      and line.entry == seen.last()
      and line.reason == reason
  } else {
    identical(self, old self)
  }

  claim if replayed(old @entries) is not none { replayed(@entries) is not none }

  // With no reason given, no stock is freed and no carton leaves a recall.
  claim if replayed(old @entries) is some(before) and replayed(@entries) is some(after) {
    frees_nothing(before, after) or not reason.text.is_blank()
  } by {
    if succeeds
        and result
        and reason.text.is_blank()
        and replayed(old @entries) is some(later)
        and replayed(@entries) is some(earlier) {
      striking_is_safe(old @entries, earlier, later)
    }
  }

  if @entries != seen or seen.is_empty() { return false }
  book = @open()
  if reason.text.is_blank() and book.needs_reason_to_strike() { fail Refusal.blank_reason }
  @struck.push(StruckLine.of_last(book, @struck, reason))
  _ = @entries.pop()
  @edition += 1
  true
}

// Returns false, and changes nothing, unless the journal is still the one that was `seen`.
pub fn Saved.replace(edit self, seen: Saved, replacement: Saved) -> Bool {
  // No entry or struck line is erased that the clerk wasn't asked about.
  claim result == (old @entries == seen.entries and old @struck == seen.struck)
  claim if not result { identical(self, old self) }
  claim if result {
    self == Saved { ..replacement, edition: @edition } and @edition > old @edition
  }

  if @entries != seen.entries or @struck != seen.struck { return false }
  self = Saved { ..replacement, edition: @edition + 1 }
  true
}

// Returns none unless the text is a book whose entries keep the rules.
pub fn read(text: Str) -> Saved? {
  claim if result is some(found) {
    json.means(text, found) and replayed(found.entries) is not none
  }

  saved = try json.try_decode<Saved>(text)
  _ = Book.replay(saved.entries) catch _ { return none }
  saved
}

// The text that's saved for a book, or put in a backup, reads back as it was written.
pub proof fn reads_as_written(recorded: Book, written: Saved) {
  require recorded.reads_back() and written.entries == recorded.entries
  claim read(json.encode(written)) == written
}
