// Tells the book's entries as sentences.
import time { Date }
import ./rules/book { Book }
import ./rules/entries { Entry }
import ./rules/lab { InquiryId, Reason }
import ./rules/weights { DecimalMark }
import ./words { code }

// Entries about growers and buyers have no date. A line `is_under_hold` if its entry took fruit
// that was held then, or said that it did. `struck_out` says when and why it was, if it was.
pub data Line {
  number: Int = 0,
  date: Date?,
  text: Text,
  remark: Text,
  is_under_hold: Bool,
  struck_out: Reason? = none,
}

// An entry that was struck out. Its lots' numbers may since have gone to other lots, so its words
// are kept as they read then, with each decimal mark. `place` is how many lines come before it.
// `despite_hold` is the name under which the line's `is_under_hold` is saved.
pub data StruckLine {
  place: Size,
  entry: Entry,
  with_point: Text,
  with_comma: Text,
  despite_hold: Bool,
  reason: Reason,
}

// How many lots and steps the book had before an entry, which gives the numbers of those it made.
type Counts { lots: Size = 0, steps: Size = 0 }

fn Counts.add(edit self, entry: Entry) {
  if entry is :delivery(_) { @lots += 1 }
  if entry is :step(step) {
    @lots += step.outputs.size
    @steps += 1
  }
}

// Gives every line in the order that it was written, so a line's number never changes.
pub fn lines(book: Book, struck: [StruckLine], mark: DecimalMark) -> List<Line> {
  var told = standing_lines(book, mark)

  // A backup that was edited may have any places, and its lines still have to be shown.
  for line in struck.sorted_by(line => line.place) {
    told.insert(min(line.place, told.size), line.shown(mark))
  }

  for at, edit line in told { line.number = at + 1 }
  told
}

fn standing_lines(book: Book, mark: DecimalMark) -> List<Line> {
  under_hold = book.under_hold()
  var told = List<Line>(), before = Counts {}
  for at, entry in book.entries {
    (date, remark) = date_and_remark(entry)
    text = tell(book, entry, before, mark)
    told.push(Line { date, text, remark, is_under_hold: under_hold[at] })
    before.add(entry)
  }

  told
}

// Returns the line that the book's last entry leaves if it's struck out. `struck` has the others.
pub fn StruckLine.of_last(book: Book, struck: [StruckLine], reason: Reason) -> StruckLine {
  require not book.entries.is_empty()
  claim result.entry == book.entries.last() and result.reason == reason

  var place = book.entries.size - 1
  for line in struck.sorted_by(line => line.place) {
    if line.place <= place { place += 1 }
  }

  StruckLine {
    place,
    entry: book.entries[book.entries.size - 1],
    with_point: latest(book, :point),
    with_comma: latest(book, :comma),
    despite_hold: book.under_hold().last() == true,
    reason,
  }
}

fn StruckLine.shown(self, mark: DecimalMark) -> Line {
  (date, remark) = date_and_remark(@entry)
  Line {
    date,
    text: if mark == :comma { @with_comma } else { @with_point },
    remark,
    is_under_hold: @despite_hold,
    struck_out: @reason,
  }
}

pub fn latest(book: Book, mark: DecimalMark) -> Text {
  last = book.entries.last() else return ""
  var before = Counts {}
  for entry in book.entries[..book.entries.size - 1] { before.add(entry) }
  tell(book, last, before, mark)
}

// Warns of the entries that only an edit by hand or a wrong clock could have put in a book.
pub fn doubts(book: Book, today: Date) -> List<Text> {
  breaches = book.breaches().count(is_breach => is_breach)
  to_come = book.entries.count(entry => date_and_remark(entry).0 is some(date) and date > today)
  var warnings = List<Text>()
  if breaches > 0 {
    warnings.push("{breaches.with_noun("entry", "entries")} moved held fruit without saying so.")
  }

  if to_come > 0 {
    warnings.push("{to_come.with_noun("entry is", "entries are")} dated after today.")
  }

  warnings
}

fn tell(book: Book, entry: Entry, before: Counts, mark: DecimalMark) -> Text {
  match entry {
    :grower(grower) => "Added the grower {grower.name}."
    :amend_grower(_, grower) => "Amended the grower {grower.name}."
    :buyer(buyer) => "Added the buyer {buyer.name}."
    :amend_buyer(_, buyer) => "Amended the buyer {buyer.name}."
    :delivery(delivery) => {
      grower = book.growers[delivery.grower].name
      "Received {mark.kg(delivery.grams)} from {grower} as {code(book, before.lots)}."
    }
    :step(_) => words.step(book, before.steps, mark)
    :shipment(shipment) => {
      buyer = book.buyers[shipment.buyer].name
      "Shipped {words.portions(book, shipment.portions, mark)} to {buyer}."
    }
    :lab_test(lab_test) => "{words.verdict(book, lab_test)}."
    :rule_out(inquiry, lot, _) =>
      "Ruled out {code(book, lot)} as the source of the fault in {tested(book, inquiry)}."
    :suspect_again(inquiry, lot, _) =>
      "{code(book, lot)} is again a possible source of the fault in {tested(book, inquiry)}."
    :tell(inquiry, buyer, _) =>
      "Told {book.buyers[buyer].name} about the recall of {tested(book, inquiry)}."
    :withdraw(inquiry, _) => "Withdrew the failed test on {tested(book, inquiry)}."
    :late_tip_back(tip) =>
      "Tipped back {words.tipped(book, tip, mark)} into {code(book, tip.batch)}, recorded late."
    :marking(marking) =>
      "Marked {code(book, marking.lot)} as organic, under certificate {marking.certificate}."
  }
}

fn tested(book: Book, inquiry: InquiryId) -> Text { code(book, book.inquiries[inquiry].test.lot) }

fn date_and_remark(entry: Entry) -> (Date?, Text) {
  match entry {
    :grower(grower) | :amend_grower(_, grower) => (none, grower.certificate)
    :buyer(buyer) | :amend_buyer(_, buyer) => (none, buyer.contact)
    :delivery(delivery) => (delivery.date, delivery.note)
    :step(step) => (step.date, step.note)
    :shipment(shipment) => (shipment.date, shipment.reference)
    :lab_test(lab_test) => (lab_test.date, lab_test.finding)
    :rule_out(_, _, reason) | :withdraw(_, reason) => (reason.date, reason.text)
    :late_tip_back(tip) => (tip.reason.date, tip.reason.text)
    :marking(marking) => (marking.reason.date, marking.reason.text)
    :suspect_again(_, _, date) | :tell(_, _, date) => (date, "")
  }
}
