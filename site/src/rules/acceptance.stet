// Which entries the book has to take. A book that refused everything would keep all the other
// rules, and miss every recall. This is only for the claims.
import time { Date }
import ./book { Book }
import ./cartons { is_whole }
import ./entries { Entry }
import ./holds { is_held_by, is_suspect }
import ./ledger { Ledger, is_balanced }
import ./lineage { descends }
import ./lots { Lot }
import ./records { LateTipBack, Output, Portion, Shipment, Step, StepKind }

// Whether the entry keeps every rule, leaving holds aside.
pub spec fn fits(book: Book, entry: Entry) -> Bool {
  (ledger, inquiries) = (book.ledger, book.inquiries)
  match entry {
    :grower(grower) => not grower.name.is_blank()
    :amend_grower(id, grower) => id < book.growers.size and not grower.name.is_blank()
    :buyer(buyer) => not buyer.name.is_blank()
    :amend_buyer(id, buyer) => id < book.buyers.size and not buyer.name.is_blank()
    :delivery(delivery) => {
      grower = book.growers.get(delivery.grower) else return false
      grower.certificate != "" or not delivery.is_organic
    }
    :step(step) => can_process(ledger, step)
    :shipment(shipment) => shipment.buyer < book.buyers.size and can_ship(ledger, shipment)
    :lab_test(lab_test) => ledger.lots.get(lab_test.lot) is some(lot) and lot.date <= lab_test.date
    :rule_out(id, lot, reason) => {
      inquiry = inquiries.get(id) else return false
      is_source = lot < ledger.lots.size and is_suspect(ledger.lots, inquiry, lot)
      is_source and lot != inquiry.test.lot and not reason.text.is_blank()
    }
    :suspect_again(id, lot, _) => stands(book, id) and inquiries[id].has_ruled_out(lot)
    :tell(id, buyer, _) => stands(book, id) and any sent in ledger.consignments {
      sent.buyer == buyer
        and is_held_by(ledger.lots, inquiries[id], sent.lot)
        and not inquiries[id].told.has(sent)
    }
    :withdraw(id, reason) => stands(book, id) and not reason.text.is_blank()
    :late_tip_back(tip) => can_tip_back(ledger, tip) and not tip.reason.text.is_blank()
    :marking(marking) => can_mark(ledger, marking.lot)
      and certificate_for(book, marking.lot) == marking.certificate
      and marking.certificate != ""
      and not marking.reason.text.is_blank()
  }
}

// The number that this delivery's grower has in the book, or "" if there's none.
pub spec fn certificate_for(book: Book, id: Int) -> Text {
  some(:delivered(grower, _)) = book.ledger.lots.get(id)?.origin else return ""
  book.growers.get(grower)?.certificate else ""
}

pub spec fn is_organic_delivery(book: Book, id: Int) -> Bool {
  book.ledger.lots.get(id) is some(lot) and lot.origin is :delivered(_, _) and lot.is_organic()
}

// Whether the entry delivers or marks this lot, and its grower has a certificate in the book.
pub spec fn certifies(book: Book, entry: Entry, id: Int) -> Bool {
  match entry {
    :delivery(delivery) => id == book.ledger.lots.size
      and book.growers.get(delivery.grower) is some(grower)
      and grower.certificate != ""
    :marking(marking) => id == marking.lot and certificate_for(book, id) != ""
    else => false
  }
}

// Whether the entry would move held fruit, without saying that it has already moved.
pub spec fn breaks_a_hold(book: Book, entry: Entry) -> Bool {
  match entry {
    :step(step) => not step.despite_hold and step.kind != :write_off and has_held(book, step.inputs)
    :shipment(shipment) => not shipment.despite_hold and has_held(book, shipment.portions)
    else => false
  }
}

// Whether the entry is of a kind that only an earlier release could write.
pub spec fn is_outdated(entry: Entry) -> Bool {
  entry is :marking(marking) and not marking.spares_unlabeled
}

// Whether the entry is a late tip back from a held lot. That has happened, so it breaks no hold.
pub spec fn tips_back_held(book: Book, entry: Entry) -> Bool {
  entry is :late_tip_back(tip) and book.is_held(tip.source)
}

// Whether each test still holds every lot that it held, and so recalls every carton that it did.
pub spec fn frees_nothing(before: Book, after: Book) -> Bool {
  every number, inquiry in before.inquiries {
    (every id in 0..before.ledger.lots.size {
      if is_held_by(before.ledger.lots, inquiry, id) {
        id < after.ledger.lots.size
          and after.inquiries.get(number) is some(still)
          and is_held_by(after.ledger.lots, still, id)
      }
    })
      and every sent in before.ledger.consignments {
        if is_held_by(before.ledger.lots, inquiry, sent.lot) { after.ledger.consignments.has(sent) }
      }
  }
}

// Whether each test has the same rulings and holds just the same lots, and the same cartons have
// gone. Then it has the same recall.
pub spec fn holds_the_same(before: Book, after: Book) -> Bool {
  after.inquiries == before.inquiries
    and after.ledger.consignments == before.ledger.consignments
    and after.ledger.lots.size == before.ledger.lots.size
    and every inquiry in before.inquiries {
      every id in 0..before.ledger.lots.size {
        is_held_by(after.ledger.lots, inquiry, id) == is_held_by(before.ledger.lots, inquiry, id)
      }
    }
}

pub spec fn can_process(ledger: Ledger, step: Step) -> Bool {
  can_take(ledger, step.inputs, step.date)
    and is_balanced(step)
    and step.outputs.is_empty() == (step.kind == :write_off)
    and (every output in step.outputs { can_make(step.kind, output) })
    and every input in step.inputs { ledger.lots[input.lot].is_organic() or not step.is_organic }
}

pub spec fn can_tip_back(ledger: Ledger, tip: LateTipBack) -> Bool {
  batch = ledger.lots.get(tip.batch) else return false
  source = ledger.lots.get(tip.source) else return false
  batch.origin is not :delivered(_, _)
    and source.date <= batch.date
    and not is_downstream(ledger.lots, tip.source, tip.batch)
    and if tip.grams is some(grams) {
      grams <= ledger.stock[tip.source] and is_whole(source, grams)
    }
}

pub spec fn can_mark(ledger: Ledger, id: Int) -> Bool {
  ledger.lots.get(id) is some(lot) and lot.origin is :delivered(_, _) and not lot.is_organic()
}

// Whether the lot came out of the step that made the batch, or descends from one that did.
pub spec fn is_downstream(lots: [Lot], id: Int, batch: Int) -> Bool {
  any output in 0..lots.size {
    is_made_with(lots, output, batch) and descends(lots, id, output)
  }
}

pub spec fn is_made_with(lots: [Lot], id: Int, batch: Int) -> Bool {
  lots.get(id)?.origin is some(:made(_, step))
    and lots.get(batch)?.origin is some(:made(_, batch_step))
    and step == batch_step
}

pub spec fn can_ship(ledger: Ledger, shipment: Shipment) -> Bool {
  can_take(ledger, shipment.portions, shipment.date)
    and every portion in shipment.portions { ledger.lots[portion.lot].carton_grams is not none }
}

// Whether each portion is of a different lot, which was made by then and has that much left.
pub spec fn can_take(ledger: Ledger, portions: [Portion], date: Date) -> Bool {
  portions.size > 0 and every at, portion in portions {
    ledger.lots.get(portion.lot) is some(lot)
      and lot.date <= date
      and portion.grams <= ledger.stock[portion.lot]
      and is_whole(lot, portion.grams)
      and every earlier in 0..at { portions[earlier].lot != portion.lot }
  }
}

spec fn can_make(kind: StepKind, output: Output) -> Bool {
  each = output.carton_grams else return kind != :box
  kind == :box and output.grams % each == 0
}

spec fn stands(book: Book, id: Int) -> Bool {
  book.inquiries.get(id) is some(inquiry) and inquiry.test.has_failed and inquiry.withdrawal is none
}

spec fn has_held(book: Book, portions: [Portion]) -> Bool {
  any portion in portions { book.is_held(portion.lot) }
}
