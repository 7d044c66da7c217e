// How closely each lot is tied to a failed test.
import ./book { Book }
import ./holds { is_held_by }
import ./lab { Inquiry }
import ./lineage { ancestors_of, are_in_order, descendants_of }
import ./lots { Lot }

// These go from the least serious to the most. All but the first are on hold.
pub table Standing | label: Str {
  clear            | "Not implicated"
  related          | "A possible source, or shares one"
  direct           | "Contains the failed lot"
  failed           | "Failed a test"
}

pub fn in_inquiry(lots: [Lot], inquiry: Inquiry) -> List<Standing> {
  proved require are_in_order(lots)
  require inquiry.test.lot < lots.size
  claim result.size == lots.size
  claim every id in 0..lots.size { (result[id] != :clear) == is_held_by(lots, inquiry, id) }

  held = holds.held_by(lots, inquiry)
  contains = descendants_of(lots, inquiry.test.lot)
  List.filled_by(lots.size, id => standing_of(held[id], contains[id], id == inquiry.test.lot))
}

table standing_of(is_held: Bool, contains_tested: Bool, is_tested: Bool) -> Standing {
  false | _     | _     => :clear
  true  | _     | true  => :failed
  true  | true  | false => :direct
  true  | false | false => :related
}

// Gives each lot its most serious standing in any inquiry.
pub fn overall(book: Book) -> List<Standing> {
  // No lot that's on hold is given as clear, and no free one as held.
  claim result.size == book.ledger.lots.size
  claim every id in 0..result.size { (result[id] != :clear) == book.is_held(id) }

  var worst = List.filled(book.ledger.lots.size, Standing.clear)
  for inquiry in book.inquiries {
    if not inquiry.is_open() { continue }
    for id, found in in_inquiry(book.ledger.lots, inquiry) {
      if Int(found) > Int(worst[id]) { worst[id] = found }
    }
  }

  worst
}
