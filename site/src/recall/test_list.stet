import fields
import icons { Icon }
import time { Date }
import extra/data_table { DataTable, column }
import ../rules/lab { Inquiry, InquiryId }
import ../shell { Shell }
import ../store
import ../words

data Row {
  number: Int,
  lot: Text,
  title: Text,
  hazard: Text,
  outcome: Text,
  is_open: Bool,
  date: Date,
  finding: Text,
}

Row is fields.Fields

fn row_for(id: InquiryId) -> Row {
  inquiry = store.current.inquiries[id]
  lot = words.code(store.current, inquiry.test.lot)
  Row {
    number: id + 1,
    lot,
    title: "Test {id + 1}, on {lot}",
    hazard: inquiry.test.hazard.label,
    outcome: outcome_of(inquiry),
    is_open: inquiry.is_open(),
    date: inquiry.test.date,
    finding: inquiry.test.finding,
  }
}

fn outcome_of(inquiry: Inquiry) -> Text {
  if inquiry.is_open() {
    "Failed"
  } else if inquiry.test.has_failed {
    "Withdrawn"
  } else {
    "Passed"
  }
}

view TestList() at "/tests" in Shell {
  live columns = [
    column("lot", "Test", also_shows: ["title"]),
    column("hazard", "Tested for"),
    column("outcome", "Result", filter: true),
    column("date", "Date"),
    column("finding", "Finding", cell_class: "wrap"),
  ]
  live rows = List.filled_by(store.current.inquiries.size, id => row_for(id)).reversed()
  live table = data_table.table(@rows, row => "{row.number}", @columns)

  <title>"Lab tests · Trace Book"</title>
  <header>
    <hgroup><h1>"Lab tests"</h1><p>"Open a failed test for its recall list."</p></hgroup>
    <a class="button" href="/record/test"><Icon name={icons.plus}/>"Record a lab test"</a>
  </header>
  <DataTable table={@table} label="Lab tests" empty="No lot has been tested yet.">
    view cell(row, field) {
      match field {
        "lot" => <a class="row-link" href="/tests/{row.number}">{row.title}</a>
        "outcome" => <span class="badge" class.danger={row.is_open}>{row.outcome}</span>
        else => "{@table.cell_text(row, field)}"
      }
    }
  </DataTable>
}
