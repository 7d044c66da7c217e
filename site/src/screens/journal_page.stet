import fields
import icons { Icon }
import time { Date }
import extra/data_table { DataTable, column }
import ../journal { Line }
import ../parts/backups { BackupButtons }
import ../parts/strike_dialog
import ../reader
import ../rules/lab { Reason }
import ../shell { Shell }
import ../store

// The search finds only what's in a row's fields, so a line's badges are here in words.
data Row {
  number: Int,
  date: Date?,
  text: Text,
  remark: Text,
  hold_badge: Text?,
  striking: Striking?,
}

data Striking { badge: Text, when_and_why: Text }

Row is fields.Fields

fn row_for(line: Line) -> Row {
  Row {
    number: line.number,
    date: line.date,
    text: line.text,
    remark: line.remark,
    hold_badge: if line.is_under_hold { "Recorded under a hold" } else { none },
    striking: line.struck_out.map(striking_for),
  }
}

fn striking_for(reason: Reason) -> Striking {
  why = if reason.text.is_blank() { "" } else { ": {reason.text}" }
  Striking { badge: "Struck out", when_and_why: "on {reason.date}{why}" }
}

view JournalPage() at "/journal" in Shell {
  live columns = [
    column("number", "No."),
    column("date", "Date"),
    column("text", "Entry", cell_class: "wrap", also_shows: [
      "hold_badge", "remark", "striking.badge", "striking.when_and_why",
    ]),
  ]
  live table = data_table.table(
    journal.lines(store.current, store.kept.struck, reader.decimal_mark).map(row_for),
    row => "{row.number}",
    @columns,
    default_sort: "-number",
  )

  <title>"Journal · Trace Book"</title>
  <header>
    <hgroup>
      <h1>"Journal"</h1>
      <p>"Every entry. The book is kept only in this browser, so back it up often."</p>
    </hgroup>
    <div class="row actions">
      <button disabled={store.current.entries.is_empty()} on.click={strike_dialog.strike_out()}>
        <Icon name={icons.eraser}/>"Strike out the last entry"
      </button>
      <BackupButtons/>
    </div>
  </header>
  <DataTable table={@table} label="Journal" empty="Nothing has been written yet.">
    view cell(row, field) {
      if field == "text" {
        <div>
          if row.striking is none { "{row.text}" } else { <s>{row.text}</s> }
          if row.hold_badge is some(badge) {
            " " <span class="badge warning">{badge}</span>
          }
          if not row.remark.is_empty() { <div class="muted">{row.remark}</div> }
          if row.striking is some(striking) {
            <div><span class="badge danger">{striking.badge}</span>" {striking.when_and_why}"</div>
          }
        </div>
      } else {
        "{@table.cell_text(row, field)}"
      }
    }
  </DataTable>
}
