// The whole book. It changes only by taking one more entry.
import ./acceptance {
  breaks_a_hold, certifies, fits, frees_nothing, holds_the_same, is_organic_delivery, is_outdated,
  tips_back_held,
}
import ./entries { Entry }
import ./holds { is_held_by, is_suspect }
import ./lab { Inquiry, InquiryId, LabTest, Reason, RuledOut }
import ./ledger { Ledger, differ_only_in_labels, contains_left_unlabeled }
import ./lineage { descends }
import ./lots { Consignment, Lot }
import ./postings {
  as_made, as_shipped, deliveries_in, is_posted_to, late_tip_backs_in, made_by, markings_in,
  narrows, shipped_by, steps_in, tests_in,
}
import ./records { Buyer, BuyerId, Delivery, Grower, LotId, Marking }
import ./refusals { Refusal }

part book/past_holds
part proofs/book

pub type Book {
  pub readonly entries: List<Entry> = [],
  pub readonly growers: List<Grower> = [],
  pub readonly buyers: List<Buyer> = [],
  pub readonly ledger: Ledger = Ledger(),
  pub readonly inquiries: List<Inquiry> = [],
}
  claim every inquiry in @inquiries { inquiry.test.lot < @ledger.lots.size }
  // The book has every delivery, step, lot, shipment, test, late tip back and marking of its
  // journal, as it was written and in that order, and has no others.
  claim @ledger.deliveries == @entries.flat_map(deliveries_in)
  claim @ledger.steps == @entries.flat_map(steps_in)
  claim @ledger.late_tip_backs == @entries.flat_map(late_tip_backs_in)
  claim @ledger.markings == @entries.flat_map(markings_in)
  claim @ledger.lots.map(as_made) == @entries.flat_map(made_by)
  claim @ledger.consignments.map(as_shipped) == @entries.flat_map(shipped_by)
  claim @inquiries.map(inquiry => inquiry.test) == @entries.flat_map(tests_in)
  // A trace always ends at someone who's in the book.
  claim every delivery in @ledger.deliveries { delivery.grower < @growers.size }
  claim every sent in @ledger.consignments { sent.buyer < @buyers.size }
  // Whatever is done to a book, its entries still read back as that very book, with the same holds.
  claim every pub method {
    if (old self).reads_back() { @reads_back() }
  }

pub fn Book.new() -> Book {
  claim result.entries.is_empty() and result.reads_back()

  Book {}
}

// Reads saved entries back. Every rule is checked again, but for whether a lot was on hold at the
// time and whether a marking is of today's kind, since what has been done stays in the book either
// way.
pub fn Book.replay(saved: [Entry]) -> Book {
  claim succeeds == (replayed(saved) is not none)
  claim if succeeds { result.entries == saved and result.reads_back() }

  // The entries of a book that was recorded are never refused, and give that very book.
  claim every recorded: Book {
    if recorded.reads_back() and recorded.entries == saved { succeeds and result == recorded }
  }

  var book = Book()
  for at, entry in saved {
    invariant book.entries == saved[..at] and book.reads_back()

    proof reads_after_striking(saved, at + 1)
    book.apply(entry)
  }

  book
}

pub spec fn Book.reads_back(self) -> Bool { replayed(@entries) == self }

// The book that these entries make, or none if one of them is refused.
pub spec fn replayed(saved: [Entry]) -> Book? {
  last = saved.last() else return Book {}
  applied(try replayed(saved[..saved.size - 1]), last)
}

// This is only for claims, which can't call a method that edits.
fn applied(book: Book, entry: Entry) -> Book? {
  var next = copy book
  next.apply(entry) catch _ { return none }
  next
}

// Striking out any number of last entries leaves a book that can be read.
pub proof fn reads_after_striking(saved: [Entry], kept: Int) {
  require 0 <= kept <= saved.size
  claim if replayed(saved) is not none { replayed(saved[..kept]) is not none }
  decreases saved.size

  if kept < saved.size { reads_after_striking(saved[..saved.size - 1], kept) }
}

pub fn Book.record(edit self, entry: Entry) {
  claim succeeds
    == (fits(old self, entry) and not breaks_a_hold(old self, entry) and not is_outdated(entry))
  claim if fails { identical(self, old self) } else { @entries == old @entries + [entry] }

  // It does all that `apply` claims, and no more.
  claim if succeeds { applied(old self, entry) == self }

  // A delivery is organic only if its grower has a certificate.
  claim if succeeds and entry is :delivery(delivery) and delivery.is_organic {
    @growers.get(delivery.grower) is some(grower) and grower.certificate != ""
  }

  // No new entry labels a batch that was left unlabeled by choice, or anything made from it.
  claim every id, before in old @ledger.lots {
    if contains_left_unlabeled(old @ledger.lots, id) and not before.is_organic() {
      not @ledger.lots[id].is_organic()
    }
  }

  // Held fruit can only be written off, unless the clerk says that it has already moved.
  claim if succeeds and entry is :step(step) and not step.despite_hold and step.kind != :write_off {
    every input in step.inputs { not (old self).is_held(input.lot) }
  }

  claim if succeeds and entry is :shipment(shipment) and not shipment.despite_hold {
    every portion in shipment.portions { not (old self).is_held(portion.lot) }
  }

  // Entering a failed test holds its lot, that lot's ancestors, and all of their descendants.
  claim if succeeds and entry is :lab_test(lab_test) and lab_test.has_failed {
    every source in 0..@ledger.lots.size {
      every id in 0..@ledger.lots.size {
        if descends(@ledger.lots, lab_test.lot, source) and descends(@ledger.lots, id, source) {
          @is_held(id)
        }
      }
    }
  }

  // What a test holds stays held, unless the entry rules out a source of that test or withdraws it.
  claim every number, inquiry in old @inquiries {
    every id in 0..old @ledger.lots.size {
      if is_held_by(old @ledger.lots, inquiry, id) and not narrows(entry, number) {
        is_held_by(@ledger.lots, @inquiries[number], id) and @is_held(id)
      }
    }
  } by {
    holds.stays_held(old @ledger.lots, @ledger.lots, inquiry, @inquiries[number], id)
  }

  // A late tip back frees no lot, takes no carton out of a recall and renumbers none.
  claim if entry is :late_tip_back(_) {
    frees_nothing(old self, self) and @ledger.consignments == old @ledger.consignments
  }

  if entry is :marking(marking) and marking.is_outdated() { fail Refusal.outdated_marking }
  held = @held()
  for portion in entry.needs_free() {
    if (held.get(portion.lot) else fail Refusal.unknown_lot) { fail Refusal.on_hold(portion.lot) }
  }

  @apply(entry)
}

fn Book.apply(edit self, entry: Entry) {
  claim succeeds == fits(old self, entry)
  claim if fails { identical(self, old self) } else { @entries == old @entries + [entry] }

  // Only a late tip back or a marking changes a lot that's been made, and neither takes an
  // ingredient away.
  claim if entry is not :late_tip_back(_) | :marking(_) {
    (old @ledger.lots).is_prefix_of(@ledger.lots)
  }

  claim if entry is not :late_tip_back(_) | :marking(_) | :delivery(_) | :step(_) {
    @ledger.lots == old @ledger.lots
  }

  // A marking changes no weight, hold, recall or carton number.
  claim if entry is :marking(_) {
    differ_only_in_labels(old @ledger.lots, @ledger.lots)
      and @ledger.stock == old @ledger.stock
      and @ledger.waste == old @ledger.waste
      and holds_the_same(old self, self)
  }

  // A delivery gets the label only by its own entry or marking, while its grower has a certificate.
  claim every id in 0..@ledger.lots.size {
    if is_organic_delivery(self, id) and not is_organic_delivery(old self, id) {
      certifies(old self, entry, id)
    }
  }

  claim lineage.keeps_inputs(old @ledger.lots, @ledger.lots)

  // A grower or a buyer keeps their place, and changes only by an amendment of their own.
  claim if succeeds { @growers == postings.growers_after(entry, old @growers) }
  claim if succeeds { @buyers == postings.buyers_after(entry, old @buyers) }

  // An entry touches no test but the one that it names.
  claim @inquiries.size >= old @inquiries.size
  claim if succeeds {
    every id, before in old @inquiries { is_posted_to(id, entry, before, @inquiries[id]) }
  }

  // A new test starts with nothing ruled out, and nobody told.
  claim if succeeds and entry is :lab_test(lab_test) {
    @inquiries.last() == Inquiry { test: lab_test, ruled_out: [], told: [], withdrawal: none }
  }

  // Ruling out clears just the one suspect, which is never the lot that failed.
  claim if succeeds and entry is :rule_out(id, lot, _) {
    lot != @inquiries[id].test.lot and every source in 0..@ledger.lots.size {
      is_suspect(@ledger.lots, @inquiries[id], source)
        == (source != lot and is_suspect(@ledger.lots, (old @inquiries)[id], source))
    }
  }

  // Nothing is freed without a reason.
  claim if succeeds and entry is :rule_out(_, _, reason) | :withdraw(_, reason) {
    not reason.text.is_blank()
  }

  // Telling a buyer marks all of their recalled cartons as told, and no others.
  claim if succeeds and entry is :tell(id, buyer, _) {
    before = (old @inquiries)[id]
    every sent: Consignment {
      is_recalled = @ledger.consignments.has(sent) and is_held_by(@ledger.lots, before, sent.lot)
      @inquiries[id].told.has(sent)
        == (before.told.has(sent) or (is_recalled and sent.buyer == buyer))
    }
  }

  match entry {
    :grower(grower) => put(edit @growers, none, grower, grower.name)
    :amend_grower(id, grower) => put(edit @growers, id, grower, grower.name)
    :buyer(buyer) => put(edit @buyers, none, buyer, buyer.name)
    :amend_buyer(id, buyer) => put(edit @buyers, id, buyer, buyer.name)
    :delivery(delivery) => {
      @check_grower(delivery)
      @ledger.receive(delivery)
    }
    :step(step) => @ledger.process(step)
    :shipment(shipment) => {
      if shipment.buyer >= @buyers.size { fail Refusal.unknown_party }
      @ledger.ship(shipment)
    }
    :lab_test(lab_test) => {
      @check_tested_lot(lab_test)
      @inquiries.push(Inquiry { test: lab_test })
    }
    :rule_out(id, lot, reason) => @rule_out(id, lot, reason)
    :suspect_again(id, lot, _) => @suspect_again(id, lot)
    :tell(id, buyer, _) => @tell(id, buyer)
    :withdraw(id, reason) => @withdraw(id, reason)
    :late_tip_back(tip) => {
      if tip.reason.text.is_blank() { fail Refusal.blank_reason }
      @ledger.tip_back_late(tip)
    }
    :marking(marking) => {
      @check_marking(marking)
      @ledger.mark_organic(marking)
      prove every inquiry in @inquiries {
        every id in 0..@ledger.lots.size {
          is_held_by(@ledger.lots, inquiry, id) == is_held_by(old @ledger.lots, inquiry, id)
        }
      } by {
        holds.goes_by_inputs(old @ledger.lots, @ledger.lots, inquiry, id)
      }
    }
  }

  @entries.push(entry)
}

// Adds a grower or a buyer, or replaces the details of the one that has this id.
fn put<T: Copy + Owned>(edit parties: List<T>, id: Size?, party: T, name: Str) {
  if name.is_blank() { fail Refusal.blank_name }
  place = id else return parties.push(party)
  if place >= parties.size { fail Refusal.unknown_party }
  parties[place] = party
}

fn Book.check_grower(self, delivery: Delivery) {
  grower = @growers.get(delivery.grower) else fail Refusal.unknown_party
  if delivery.is_organic and not grower.is_certified() { fail Refusal.not_certified }
}

fn Book.check_marking(self, marking: Marking) {
  grower = @growers.get(@ledger.grower_to_certify(marking.lot)) else fail Refusal.unknown_party
  if not grower.is_certified() { fail Refusal.not_certified }
  if marking.certificate != grower.certificate { fail Refusal.wrong_certificate }
  if marking.reason.text.is_blank() { fail Refusal.blank_reason }
}

fn Book.check_tested_lot(self, lab_test: LabTest) {
  lot = @ledger.lots.get(lab_test.lot) else fail Refusal.unknown_lot
  if lab_test.date < lot.date { fail Refusal.before_lot(lab_test.lot) }
}

fn Book.rule_out(edit self, id: InquiryId, lot: LotId, reason: Reason) {
  @check_open(id)
  if reason.text.is_blank() { fail Refusal.blank_reason }
  suspected = holds.suspects(@ledger.lots, @inquiries[id])
  if suspected.get(lot) != true or lot == @inquiries[id].test.lot { fail Refusal.not_a_source }
  @inquiries[id].ruled_out.push(RuledOut { lot, reason })
}

fn Book.suspect_again(edit self, id: InquiryId, lot: LotId) {
  @check_open(id)
  if not @inquiries[id].has_ruled_out(lot) { fail Refusal.not_a_source }
  @inquiries[id].ruled_out.retain(ruled => ruled.lot != lot)
}

fn Book.tell(edit self, id: InquiryId, buyer: BuyerId) {
  @check_open(id)
  held = holds.held_by(@ledger.lots, @inquiries[id])
  recalled = @ledger.consignments.filter(sent => sent.buyer == buyer and held[sent.lot])
  news = recalled.filter(sent => not @inquiries[id].told.has(sent))
  if news.is_empty() { fail Refusal.nothing_to_tell }
  @inquiries[id].told.append(news)
}

fn Book.withdraw(edit self, id: InquiryId, reason: Reason) {
  @check_open(id)
  if reason.text.is_blank() { fail Refusal.blank_reason }
  @inquiries[id].withdrawal = reason
}

fn Book.check_open(self, id: InquiryId) {
  if id >= @inquiries.size or not @inquiries[id].is_open() { fail Refusal.no_open_inquiry }
}

pub spec fn Book.is_held(self, id: Int) -> Bool {
  any inquiry in @inquiries { is_held_by(@ledger.lots, inquiry, id) }
}

// Flags each lot that's on hold. Holds aren't stored, so they reach lots that are made later too.
pub fn Book.held(self) -> List<Bool> {
  claim result.size == @ledger.lots.size
  claim every id in 0..result.size { result[id] == @is_held(id) }

  // A hold reaches every descendant, however small the share that went into it.
  claim every id in 0..result.size {
    every ancestor in 0..result.size {
      if result[ancestor] and descends(@ledger.lots, id, ancestor) { result[id] }
    }
  }

  var held = List.filled(@ledger.lots.size, false)
  for inquiry in @inquiries {
    if not inquiry.is_open() { continue }
    more = holds.held_by(@ledger.lots, inquiry)
    held = List.filled_by(held.size, id => held[id] or more[id])
  }

  held
}
