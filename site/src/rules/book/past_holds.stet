// The look back at what was on hold when each entry was recorded.
part of book

// What an entry did with fruit that was held at the time. A step or a shipment that took some is
// `declared` if it says so, and otherwise a `breach`. A write-off is always `clear`.
type HoldUse = clear | declared | breach | late_tip_back

// Flags each entry that was recorded under a hold, whether or not it says so.
pub fn Book.under_hold(self) -> List<Bool> {
  claim result.size == @entries.size
  claim if @reads_back() {
    every at, entry in @entries {
      result[at]
        == (entry.is_despite_hold() or is_breach(@entries, at) or is_late_from_held(@entries, at))
    }
  }

  @hold_uses().map(found => found != :clear)
}

// Flags each entry that moved held fruit without saying so. `record` refuses those, but a backup
// may have them.
pub fn Book.breaches(self) -> List<Bool> {
  claim result.size == @entries.size
  claim if @reads_back() {
    every at in 0..@entries.size { result[at] == is_breach(@entries, at) }
  }

  @hold_uses().map(found => found == :breach)
}

// Whether striking out the last entry could free stock, or take cartons out of a recall.
pub fn Book.needs_reason_to_strike(self) -> Bool {
  last = @entries.last() else return false
  match last {
    :lab_test(lab_test) => lab_test.has_failed
    :suspect_again(_, _, _) | :late_tip_back(_) => true
    else => @under_hold().last() == true
  }
}

// Reads the book again from its first entry.
fn Book.hold_uses(self) -> List<HoldUse> {
  claim result.size == @entries.size
  claim if @reads_back() {
    every at in 0..@entries.size { is_hold_use(@entries, at, result[at]) }
  }

  // `held` has what each failed test held at the time. Most tests pass, and aren't in it.
  var before = Book(), held = Map<InquiryId, List<Bool>>(), found = List<HoldUse>()
  for at, entry in @entries {
    invariant before.entries == @entries[..at] and before.reads_back() and before.has_holds(held)
    invariant found.size == at
    invariant if @reads_back() {
      every done in 0..at { is_hold_use(@entries, done, found[done]) }
    }

    found.push(hold_use_of(entry, held))
    prove every id in 0..before.ledger.lots.size { is_held_in(held, id) == before.is_held(id) }
    before.follow(entry, edit held)
  }

  found
}

fn hold_use_of(entry: Entry, held: Map<InquiryId, List<Bool>>) -> HoldUse {
  if entry.is_despite_hold() { return :declared }
  if entry is :late_tip_back(tip) and is_held_in(held, tip.source) { return :late_tip_back }
  if entry.needs_free().any(portion => is_held_in(held, portion.lot)) { :breach } else { :clear }
}

fn is_held_in(held: Map<InquiryId, List<Bool>>, id: LotId) -> Bool {
  held.any((_, flags) => flags.get(id) == true)
}

// Takes an entry that's being read back, and works out again only the holds that it can change.
fn Book.follow(edit self, entry: Entry, edit held: Map<InquiryId, List<Bool>>) {
  proved require @has_holds(held)
  claim applied(old self, entry) == self and @has_holds(held)

  spec earlier = @ledger.lots
  @apply(entry) catch _ { panic("a book's own entries read back") }
  match entry {
    :lab_test(lab_test) if lab_test.has_failed =>
      held[@inquiries.size - 1] = holds.held_by(@ledger.lots, Inquiry { test: lab_test })
    :rule_out(id, _, _) | :suspect_again(id, _, _) | :withdraw(id, _) =>
      held[id] = holds.held_by(@ledger.lots, @inquiries[id])
    :late_tip_back(_) => for id, edit flags in held {
      flags = holds.held_by(@ledger.lots, @inquiries[id])
    }
    :delivery(_) | :step(_) => for id, edit flags in held {
      holds.flag_new_lots(proof_only(earlier), @ledger.lots, @inquiries[id], edit flags)
    }
    else => {}
  }
}

// The rest of this file is only for the claims.

// Whether this entry would have been refused for a hold, by the book as it then stood.
pub spec fn is_breach(saved: [Entry], at: Int) -> Bool {
  require 0 <= at < saved.size

  replayed(saved[..at]) is some(before) and breaks_a_hold(before, saved[at])
}

// Whether this entry is a late tip back whose source was held, by the book as it then stood.
pub spec fn is_late_from_held(saved: [Entry], at: Int) -> Bool {
  require 0 <= at < saved.size

  replayed(saved[..at]) is some(before) and tips_back_held(before, saved[at])
}

spec fn is_hold_use(saved: [Entry], at: Int, found: HoldUse) -> Bool {
  require 0 <= at < saved.size

  (found == :declared) == saved[at].is_despite_hold()
    and (found == :breach) == is_breach(saved, at)
    and (found == :late_tip_back) == is_late_from_held(saved, at)
}

// Whether `held` has just what each failed test holds.
spec fn Book.has_holds(self, held: Map<InquiryId, List<Bool>>) -> Bool {
  (every id, inquiry in @inquiries { held.has(id) or not inquiry.test.has_failed })
    and every id, flags in held {
      id < @inquiries.size and holds.flags_just_held(@ledger.lots, @inquiries[id], flags)
    }
}
