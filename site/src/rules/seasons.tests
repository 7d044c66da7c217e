// Generated books, with every kind of entry. Like a backup that was edited, they may move held
// fruit without saying so.
import ./book { Book }
import ./entries { Entry }
import ./fixtures {
  august, blend, boxing, delivery, failed_test, family_book, late, marking, outdated_marking,
  reason, shipment,
}
import ./holds
import ./lab { LabTest }
import ./lineage
import ./records { Buyer, Grower, Shipment, Step }

// Each number picks a lot or a test, by wrapping round.
pub type Move =
  | add_grower
  | rename_grower(name: u8)
  | add_buyer
  | rename_buyer(name: u8)
  | deliver
  | mix(first: u8, second: u8, despite_hold: Bool)
  | box(lot: u8, despite_hold: Bool)
  | write_off(lot: u8)
  | ship(lot: u8, despite_hold: Bool)
  | test_lot(lot: u8, has_failed: Bool)
  | rule_out(inquiry: u8, lot: u8)
  | suspect_again(inquiry: u8, lot: u8)
  | tell(inquiry: u8)
  | withdraw(inquiry: u8)
  | tip_back_late(source: u8, batch: u8, is_weighed: Bool)
  | certify
  | mark_organic(lot: u8)
  | mark_the_old_way(lot: u8)
  | leave_unlabeled(lot: u8)

// Begins with a certificate, and a failed test that has one of its sources ruled out, so that most
// moves matter.
pub fn opening() -> List<Entry> {
  var book = family_book()
  book.record(certifying())
  book.record(:lab_test(failed_test(5)))
  book.record(:rule_out(0, 0, reason()))
  book.entries
}

pub fn generated(moves: [Move]) -> Book {
  var book = Book.replay(opening())
  for move in moves {
    entry = entry_for(book, move) else continue
    book = Book.replay(book.entries + [entry]) catch _ { continue }
  }

  book
}

// A move of any kind, and then perhaps a late tip back, and perhaps a marking.
pub data Round { move: Move, source_and_batch: (u8, u8)?, delivery_to_mark: u8?, is_outdated: Bool }

// In these books, labels are often gained, lost and got back.
pub fn with_markings(rounds: [Round]) -> Book {
  var moves = List<Move>()
  for round in rounds {
    moves.push(round.move)
    if round.source_and_batch is some((source, batch)) {
      moves.push(:tip_back_late(source, batch, false))
    }

    if round.delivery_to_mark is some(lot) {
      moves.push(:certify)
      moves.push(if round.is_outdated { :mark_the_old_way(lot) } else { :mark_organic(lot) })
    }
  }

  generated(moves)
}

// The book may refuse what this returns.
pub fn entry_for(book: Book, move: Move) -> Entry? {
  (lots, stocked) = (book.ledger.lots, book.ledger.in_stock())
  boxed = stocked.filter(id => lots[id].carton_grams is not none)
  inquiries: List<Size> = List.filled_by(book.inquiries.size, id => id)
  match move {
    :add_grower => :grower(Grower { name: "Mehmet" })
    :rename_grower(name) => :amend_grower(0, Grower { name: "Grower {name}" })
    :add_buyer => :buyer(Buyer { name: "Anzu" })
    :rename_buyer(name) => :amend_buyer(0, Buyer { name: "Buyer {name}" })
    :deliver => :delivery(delivery(1500))
    :mix(first, second, despite_hold) => {
      inputs: List<(Int, Int)> = [(try pick(stocked, first), 100), (try pick(stocked, second), 100)]
      :step(Step { ..blend(inputs, [100, 100]), despite_hold })
    }
    :box(lot, despite_hold) => {
      id = try pick(stocked, lot)
      :step(Step { ..boxing(id, 1, 100), is_organic: lots[id].is_organic(), despite_hold })
    }
    :write_off(lot) =>
      :step(Step { ..blend([(try pick(stocked, lot), 100)], [], loss: 100), kind: :write_off })
    :ship(lot, despite_hold) =>
      :shipment(Shipment { ..shipment(try pick(boxed, lot), 100), despite_hold })
    :test_lot(lot, has_failed) => {
      if lots.is_empty() { return none }
      :lab_test(LabTest { ..failed_test(lot % lots.size), has_failed })
    }
    :rule_out(inquiry, lot) => {
      id = try pick(inquiries, inquiry)
      sources = lineage.flagged(holds.suspects(lots, book.inquiries[id]))
      :rule_out(id, try pick(sources, lot), reason())
    }
    :suspect_again(inquiry, lot) => {
      id = try pick(inquiries, inquiry)
      cleared = book.inquiries[id].ruled_out.map(ruled => ruled.lot)
      :suspect_again(id, try pick(cleared, lot), august(22))
    }
    :tell(inquiry) => :tell(try pick(inquiries, inquiry), 0, august(23))
    :withdraw(inquiry) => :withdraw(try pick(inquiries, inquiry), reason())
    :tip_back_late(source, batch, is_weighed) => {
      made = lineage.flagged(lots.map(lot => lot.origin is :made(_, _)))
      into = try pick(made, batch)
      :late_tip_back(late(source % lots.size, into, grams: if is_weighed { 100 } else { none }))
    }
    :certify => certifying()
    :mark_organic(lot) | :mark_the_old_way(lot) => {
      delivered = lineage.flagged(lots.map(each => each.origin is :delivered(_, _)))
      id = try pick(delivered, lot)
      :marking(if move is :mark_organic(_) { marking(id) } else { outdated_marking(id) })
    }
    :leave_unlabeled(lot) =>
      :step(blend([(try pick(stocked.filter(id => lots[id].is_organic()), lot), 100)], [100]))
  }
}

pub fn certifying() -> Entry {
  :amend_grower(0, Grower { name: "Ayşe", certificate: "ORG-1" })
}

fn pick(among: [Size], number: u8) -> Size? {
  if among.is_empty() { none } else { among[number % among.size] }
}
