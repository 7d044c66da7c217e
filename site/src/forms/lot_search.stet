// Finds a lot from the words that the clerk has typed.
import text_search
import ../rules/book { Book }
import ../rules/records { LotId }
import ../words

pub fn caption(book: Book, id: LotId) -> Text {
  "{words.code(book, id)} · {words.lot_title(book, id)}"
}

pub fn is_named(book: Book, id: LotId, typed: Str) -> Bool {
  // No words name a lot unless they begin with its whole code, and that alone is enough.
  spec code = words.code(book, id)
  claim if result {
    typed.size >= code.size and typed.bytes[..code.size].equals_no_case_ascii(code)
  }

  claim if typed == code { result }

  typed.equals_no_case_ascii(words.code(book, id)) or typed == caption(book, id)
}

// Returns the lots to offer, latest first. Enter picks the first of them.
pub fn matches(book: Book, among: [LotId], typed: Str) -> List<LotId> {
  claim every id in result { among.has(id) }

  // Words that name a lot offer it, if it can be chosen, and never a lot that they don't name.
  claim every id in 0..book.ledger.lots.size {
    if is_named(book, id, typed) {
      result.has(id) == among.has(id) and every other in result { is_named(book, other, typed) }
    }
  }

  // D-100 is also the start of D-1009.
  for known in 0..book.ledger.lots.size {
    if is_named(book, known, typed) { return among.filter(id => is_named(book, id, typed)) }
  }

  among.reversed().filter(id => text_search.contains(caption(book, id), typed))
}
