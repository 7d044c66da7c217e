import ../sample

test "no part of a lot's caption names any lot, but for its code and the whole of it" {
  book = Book.replay(sample.season())
  ids: List<LotId> = List.filled_by(book.ledger.lots.size, id => id)
  id = each(0..24)
  (whole, code) = (caption(book, id), words.code(book, id))
  for start in 0..whole.size {
    for end in start..=whole.size {
      part = whole.slice(start, end) else continue
      named = ids.filter(other => is_named(book, other, part))
      expect named == if part == code or part == whole { [id] } else { [] }
    }
  }
}
