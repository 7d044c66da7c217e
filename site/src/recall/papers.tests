import test_tabs { BrowserTab, open_tab }
import ../browsers { open_in }
import ../rules/fixtures { blend, boxing, delivery, failed_test, family_book, shipment }
import ../rules/records { Buyer, Grower, Shipment }

with test_tabs

test "the downloaded list has a row for each consignment" {
  tab = open_tab("/tests/2")
  tab.click("Download the list")
  file = tab.downloads()[0]
  expect file.name == "recall-B-015.csv"
  expect csv.rows(file.text(), ',')[1..].map(cells => cells.join(",")) == [
    "Elbkai Früchte,qs@elbkai.example,C-016,1,60,60,750000,2026-08-26,INV-101,Contains B-015: 100% of its fruit,B-015 → C-016",
    "Elbkai Früchte,qs@elbkai.example,C-023,33,52,20,250000,2026-09-25,INV-107,Contains B-015: 1% of its fruit,B-015 → C-016 → T-022 → C-023",
    "Anzu Trading,import@anzu.example,C-016,61,84,24,300000,2026-09-01,INV-103,Contains B-015: 100% of its fruit,B-015 → C-016",
    "Harrow Foods,technical@harrow.example,C-023,1,32,32,400000,2026-09-23,INV-106,Contains B-015: 1% of its fruit,B-015 → C-016 → T-022 → C-023",
    "Kuzey Gıda,kalite@kuzey.example,C-018,1,40,40,400000,2026-09-08,INV-104,Shares the possible source D-003 with B-015,B-015 ← S-009 ← D-003 → S-010 → B-017 → C-018",
  ]
}

fn download_list(tab: BrowserTab) -> Text {
  tab.click("Download the list")
  tab.downloads()[0].text()
}

test "a Turkish browser's list has the same cells, with semicolons between them" {
  (english, turkish) = (open_in("en-US", "/tests/2"), open_in("tr-TR", "/tests/2"))
  sheet = download_list(turkish)
  expect sheet.starts_with("\u{feff}Buyer;Contact;Lot;First carton;")
  expect csv.rows(sheet, ';')[1..].map(cells => cells.size) == [11, 11, 11, 11, 11]
  expect csv.rows(sheet, ';') == csv.rows(download_list(english), ',')
}

test "in any language, a spreadsheet that's set to it finds each cell as it was typed" {
  set_time_limit(120s)
  (language, separator) = each<(Text, csv.Separator)>(
    ("en-US", ','),
    ("de-CH", ','),
    ("ja", ','),
    ("tr-TR", ';'),
    ("fr-FR", ';'),
    ("en-ZA", ';'),
  )
  names: List<Text> = ["Kaya; Oğulları, Ltd", "Kaya; Ltd", "Kaya, Ltd", `"Kaya";"Ltd"`, "Kaya\nLtd"]
  var book = family_book()
  for id, name in names {
    book.record(:buyer(Buyer { name, contact: name }))
    book.record(:shipment(Shipment { ..shipment(6, 100, buyer: id + 1), reference: name }))
  }

  book.record(:lab_test(failed_test(6)))
  sheet = download_list(open_in(language, "/tests/1", entries: book.entries))
  rows = csv.rows(sheet, separator)
  expect rows.all(cells => cells.size == 11)
  for column in [0, 1, 8] { expect rows[1..].map(cells => cells[column]) == names }
}

test "a buyer's notice has only their own recalled cartons" {
  tab = open_tab("/tests/2")
  tab.click("Copy a notice for Harrow Foods")
  expect tab.copied() == """
    To Harrow Foods:

    On 2026-10-02, our dried apricot lot B-015 failed a test for aflatoxin. Please stop selling these cartons, set them aside, and tell us how many you still have.

    - 32 cartons of C-023, no. 1–32, shipped 2026-09-23, INV-106. Contains B-015: 1% of its fruit.
    """
}

test "a notice has every consignment of a buyer who has several" {
  tab = open_tab("/tests/2")
  tab.click("Copy a notice for Elbkai Früchte")
  expect (tab.copied() else "").lines()[4..] == [
    "- 60 cartons of C-016, no. 1–60, shipped 2026-08-26, INV-101. Contains B-015: 100% of its fruit.",
    "- 20 cartons of C-023, no. 33–52, shipped 2026-09-25, INV-107. Contains B-015: 1% of its fruit.",
  ]
}

// A spreadsheet leaves a cell as it is if it starts with an apostrophe.
test "a phone number or a reference that's all digits isn't left to be read as a number" {
  (written, cell) = each(
    ("04223211234", "'04223211234"),
    ("+904223211234", "'+904223211234"),
    ("2026000000012345678", "'2026000000012345678"),
    ("12/2026", "'12/2026"),
    ("INV-101", "INV-101"),
  )
  var book = family_book()
  book.record(:amend_buyer(0, Buyer { name: written, contact: written }))
  book.record(:shipment(Shipment { ..shipment(9, 400), reference: written }))
  book.record(:lab_test(failed_test(9)))
  expect csv.rows(spreadsheet(book, Report(book, 0), :point), ',')[1][..9]
    == [cell, cell, "C-010", "1", "4", "4", "400", "2026-08-10", cell]
}

test "whatever the clerk typed, the decimal mark changes no cell" (typed: Text) {
  var book = family_book()
  book.record(:amend_buyer(0, Buyer { name: "{typed}.", contact: typed }))
  book.record(:shipment(Shipment { ..shipment(9, 400), reference: typed }))
  book.record(:lab_test(failed_test(9)))
  found = Report(book, 0)
  expect csv.rows(spreadsheet(book, found, :comma), ';')
    == csv.rows(spreadsheet(book, found, :point), ',')
}

// Each number picks a lot or a buyer, by wrapping round.
type Move = mix(first: u8, second: u8) | box(lot: u8) | ship(lot: u8, buyer: u8)

// The model follows each carton by hand. `within` has every lot that went into this one, and
// itself.
data Crate { within: List<Int>, cartons_gone: Int = 0 }
data Carton { buyer: Int, lot: Int, number: Int }

test "the downloaded list matches a model that follows each carton" (moves: List<Move>, pick: u8) {
  var book = Book.replay([:grower(Grower { name: "Ayşe" })])
  var crates = List<Crate>(), shipped = List<Carton>(), boxed = List<Int>()
  for id in 0..3 {
    book.record(:buyer(Buyer { name: "Buyer {id}" }))
    book.record(:delivery(delivery(10_000)))
    crates.push(Crate { within: [id] })
  }

  // A carton holds 10 g. Mixing a boxed lot tips two of its cartons back.
  for move in moves {
    ready = book.ledger.in_stock().filter(id => book.ledger.stock[id] >= 20)
    next = Int(crates.size)
    match move {
      :mix(first, second) => {
        (a, b) = (ready[first % ready.size], ready[second % ready.size])
        if a == b { continue }
        book.record(:step(blend([(a, 20), (b, 20)], [40])))
        for used in [a, b] { crates[used].cartons_gone += 2 }
        crates.push(Crate { within: Set.of(crates[a].within + crates[b].within + [next]).keys() })
      }
      :box(lot) => {
        from = ready[lot % ready.size]
        grams = min(book.ledger.stock[from], 60)
        book.record(:step(boxing(from, grams / 10, 10)))
        crates[from].cartons_gone += grams / 10
        crates.push(Crate { within: crates[from].within + [next] })
        boxed.push(next)
      }
      :ship(lot, buyer) => {
        left = boxed.filter(id => ready.has(id))
        if left.is_empty() { continue }
        from = left[lot % left.size]
        book.record(:shipment(shipment(from, 20, buyer: buyer % 3)))
        for _ in 0..2 {
          crates[from].cartons_gone += 1
          shipped.push(Carton { buyer: buyer % 3, lot: from, number: crates[from].cartons_gone })
        }
      }
    }
  }

  tested = pick % crates.size
  book.record(:lab_test(failed_test(tested)))
  expected = shipped
    .filter(carton => crates[carton.lot].within.any(id => crates[tested].within.has(id)))
    .map(
      carton => (
        "Buyer {carton.buyer}",
        "C-{(carton.lot + 1).zero_pad(3)}",
        carton.number,
        crates[carton.lot].within.has(tested),
      )
    )
  expect cartons_in(spreadsheet(book, Report(book, 0), :point)).sorted() == expected.sorted()
}

// Gives each carton's buyer, lot and number, and whether it's said to have the failed lot in it.
fn cartons_in(sheet: Str) -> List<(Text, Text, Int, Bool)> {
  var listed = List<(Text, Text, Int, Bool)>()
  for cells in csv.rows(sheet, ',')[1..] {
    has_failed_lot = cells[9].starts_with("Contains") or cells[9] == "This is the lot that failed"
    (first, last) =
      (cells[3].to_int() else panic("a number"), cells[4].to_int() else panic("a number"))
    for number in first..=last { listed.push((cells[0], cells[2], number, has_failed_lot)) }
  }

  listed
}
