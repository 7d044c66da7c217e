// Finds a lot from the words that the clerk has typed.
import text_search
import ../rules/book { Book }
import ../rules/records { LotId }
import ../words

pub fn caption(register: Book, id: LotId) -> Text {
  "{words.code(register, id)} · {words.lot_title(register, id)}"
}

pub fn is_named(register: Book, id: LotId, typed: Str) -> Bool {
  // No words name a lot unless they begin with its whole code, and that alone is enough.
  spec code = words.code(register, id)
  claim if result {
    typed.size >= code.size and typed.bytes[..code.size].equals_no_case_ascii(code)
  }

  claim if typed == code { result }

  typed.equals_no_case_ascii(words.code(register, id)) or typed == caption(register, id)
}

// Returns the lots to offer, latest first. Enter picks the first of them.
pub fn matches(register: Book, among: [LotId], typed: Str) -> List<LotId> {
  claim every id in result { among.has(id) }

  // Words that name a lot offer it, if it can be chosen, and never a lot that they don't name.
  claim every id in 0..register.ledger.lots.size {
    if is_named(register, id, typed) {
      result.has(id) == among.has(id) and every other in result { is_named(register, other, typed) }
    }
  }

  // D-100 is also the start of D-1009.
  for known in 0..register.ledger.lots.size {
    if is_named(register, known, typed) { return among.filter(id => is_named(register, id, typed)) }
  }

  among.reversed().filter(id => text_search.contains(caption(register, id), typed))
}
