// The steps that compare a book's holds with those that it had before some of its entries.
part of book

// Whether the entry leaves every hold as it was, or narrows one.
spec fn adds_no_hold(before: Book, entry: Entry) -> Bool {
  not (entry is :lab_test(lab_test) and lab_test.has_failed)
    and entry is not :suspect_again(_, _, _)
    and entry is not :late_tip_back(_)
    and not entry.is_despite_hold()
    and not breaks_a_hold(before, entry)
}

// So striking out such an entry frees nothing.
pub proof fn striking_is_safe(saved: [Entry], earlier: Book, later: Book) {
  require saved.size > 0
    and replayed(saved) == later
    and replayed(saved[..saved.size - 1]) == earlier
  require adds_no_hold(earlier, saved[saved.size - 1])
  claim frees_nothing(later, earlier)

  entry = saved[saved.size - 1]
  prove applied(earlier, entry) == later
  prove every number, inquiry in later.inquiries {
    every id in 0..later.ledger.lots.size {
      if is_held_by(later.ledger.lots, inquiry, id) {
        id < earlier.ledger.lots.size
          and number < earlier.inquiries.size
          and is_held_by(earlier.ledger.lots, earlier.inquiries[number], id)
      }
    }
  } by {
    if is_held_by(later.ledger.lots, inquiry, id) { was_held(earlier, entry, later, number, id) }
  }
}

proof fn was_held(earlier: Book, entry: Entry, later: Book, number: Int, id: Int) {
  require applied(earlier, entry) == later and adds_no_hold(earlier, entry)
  require 0 <= number < later.inquiries.size and 0 <= id < later.ledger.lots.size
  require is_held_by(later.ledger.lots, later.inquiries[number], id)
  claim id < earlier.ledger.lots.size and number < earlier.inquiries.size
  claim is_held_by(earlier.ledger.lots, earlier.inquiries[number], id)

  prove number < earlier.inquiries.size

  (lots, inquiry) = (later.ledger.lots, earlier.inquiries[number])
  prove holds.clears_nothing(later.inquiries[number], inquiry)
  holds.stays_held(lots, lots, later.inquiries[number], inquiry, id)

  // A lot that the entry made is held only if one of its inputs is, and none was.
  if id >= earlier.ledger.lots.size {
    prove every input in lots[id].inputs {
      input.lot < earlier.ledger.lots.size and not earlier.is_held(input.lot)
    }

    prove every input in lots[id].inputs { not is_held_by(lots, inquiry, input.lot) } by {
      holds.is_settled(earlier.ledger.lots, lots, inquiry, input.lot)
    }

    holds.comes_by_an_input(earlier.ledger.lots, lots, inquiry, id)
  }

  if entry is not :marking(_) { holds.is_settled(earlier.ledger.lots, lots, inquiry, id) }
}

// A delivery is organic only if its grower had a certificate when it was entered or marked.
pub proof fn was_certified(saved: [Entry], book: Book, id: Int) {
  require replayed(saved) == book and is_organic_delivery(book, id)
  claim any at in 0..saved.size {
    replayed(saved[..at]) is some(before) and certifies(before, saved[at], id)
  }

  decreases saved.size

  if saved.size > 0
      and replayed(saved[..saved.size - 1]) is some(earlier)
      and is_organic_delivery(earlier, id) {
    was_certified(saved[..saved.size - 1], earlier, id)
  }
}
