// What leaves the house in a recall: the list for a spreadsheet, and a notice for each buyer.
import csv
import ../rules/book { Book }
import ../rules/holds { RecallLine, Trail }
import ../rules/records { BuyerId }
import ../rules/weights { DecimalMark }
import ../words { code }
import ./report { Report }
import ./wording

// What the clerk typed is `:words`, or a spreadsheet would take a phone number for an amount.
const columns: List<(Text, csv.ColumnFormat)> = [
  ("Buyer", :words), ("Contact", :words), ("Lot", :general), ("First carton", :general),
  ("Last carton", :general), ("Cartons", :general), ("Grams", :general), ("Shipped", :general),
  ("Reference", :words), ("Why", :general), ("Path", :general),
]

// Where a comma is the decimal mark, a spreadsheet expects semicolons between the cells.
pub fn spreadsheet(book: Book, found: Report, mark: DecimalMark) -> Text {
  separator: csv.Separator = if mark == :comma { ';' } else { ',' }
  var sheet = csv.Writer.for_people(separator, columns.map(column => column.1))
  sheet.write_row(columns.map(column => column.0))
  for _, lines in found.by_buyer() {
    for line in lines { sheet.write_row(row_for(book, found, line)) }
  }

  // Without this mark, Excel garbles Turkish letters.
  "\u{feff}{sheet.take_text()}"
}

fn row_for(book: Book, found: Report, line: RecallLine) -> List<Text> {
  sent = line.sent
  buyer = book.buyers[sent.buyer]
  [
    buyer.name,
    buyer.contact,
    code(book, sent.lot),
    "{sent.first_carton}",
    "{sent.first_carton + sent.cartons - 1}",
    "{sent.cartons}",
    "{sent.grams}",
    "{sent.date}",
    sent.reference,
    wording.why(book, found, line),
    path_text(book, line.trail),
  ]
}

fn path_text(book: Book, trail: Trail) -> Text {
  back = trail.to_tested.reversed().map(id => code(book, id)).join(" ← ")
  back + trail.to_held[1..].map(id => " → {code(book, id)}").join("")
}

// A notice names no grower and no other buyer.
pub fn notice(book: Book, found: Report, buyer: BuyerId) -> Text {
  tested = found.inquiry.test
  items =
    found.lines.filter(line => line.sent.buyer == buyer).map(line => notice_item(book, found, line))
  """
    To {book.buyers[buyer].name}:

    On {tested.date}, our dried apricot lot {words.verdict(book, tested)}. Please stop selling these cartons, set them aside, and tell us how many you still have.

    {items.join("\n")}
    """
}

fn notice_item(book: Book, found: Report, line: RecallLine) -> Text {
  cartons = wording.which_cartons(book, line)
  "- {cartons}, {wording.when_shipped(line)}. {wording.why(book, found, line)}."
}
