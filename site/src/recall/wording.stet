// A recall in words.
import ../rules/book { Book }
import ../rules/holds { RecallLine }
import ../rules/shares { percent }
import ../rules/weights { DecimalMark }
import ../words { code }
import ./report { Report }

pub fn reach(book: Book, found: Report, mark: DecimalMark) -> Text {
  stock = "{mark.kg(book.ledger.stock_of(found.held))} of stock"
  if found.lines.is_empty() { return "{stock} and no buyers" }
  "{stock} and {words.cartons(found.cartons())} with {found.by_buyer().size.with_noun("buyer", "buyers")}"
}

pub fn which_cartons(book: Book, line: RecallLine) -> Text {
  sent = line.sent
  numbers = words.carton_numbers(sent.first_carton, sent.cartons)
  "{words.cartons(sent.cartons)} of {code(book, sent.lot)}, no. {numbers}"
}

pub fn when_shipped(line: RecallLine) -> Text {
  sent = line.sent
  if sent.reference.is_empty() {
    "shipped {sent.date}"
  } else {
    "shipped {sent.date}, {sent.reference}"
  }
}

pub fn why(book: Book, found: Report, line: RecallLine) -> Text {
  (tested, source) = (code(book, found.inquiry.test.lot), code(book, line.trail.source))
  if line.sent.lot == found.inquiry.test.lot { return "This is the lot that failed" }
  if line.is_direct() {
    return "Contains {tested}: {percent(found.shares[line.sent.lot])} of its fruit"
  }

  if line.sent.lot == line.trail.source { return "Some of this lot went into {tested}" }
  "Shares the possible source {source} with {tested}"
}
