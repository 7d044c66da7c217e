import icons { Icon }
import extra/data_table { DataTable, column }
import ../journal
import ../parts/backups { BackupButtons }
import ../parts/strike_dialog
import ../reader
import ../shell { Shell }
import ../store

view JournalPage() at "/journal" in Shell {
  live columns = [
    column("number", "No."),
    column("date", "Date"),
    column("text", "Entry", cell_class: "wrap", also_shows: [
      "hold_mark", "remark", "status", "striking",
    ]),
  ]
  live table = data_table.table(
    journal.lines(store.current, store.kept.struck, reader.decimal_mark),
    line => "{line.number}",
    @columns,
    default_sort: "-number",
  )

  <title>"Journal · Trace Book"</title>
  <header>
    <hgroup>
      <h1>"Journal"</h1>
      <p>"Every entry. The book is kept only in this browser, so back it up often."</p>
    </hgroup>
    <div class="row actions">
      <button disabled={store.current.entries.is_empty()} on.click={strike_dialog.strike_out()}>
        <Icon name={icons.eraser}/>"Strike out the last entry"
      </button>
      <BackupButtons/>
    </div>
  </header>
  <DataTable table={@table} label="Journal" empty="Nothing has been written yet.">
    view cell(line, field) {
      if field == "text" {
        <div>
          if line.status.is_empty() { "{line.text}" } else { <s>{line.text}</s> }
          if line.despite_hold {
            " " <span class="badge warning">{line.hold_mark}</span>
          }
          if not line.remark.is_empty() { <div class="muted">{line.remark}</div> }
          if not line.status.is_empty() {
            <div><span class="badge danger">{line.status}</span>" {line.striking}"</div>
          }
        </div>
      } else {
        "{@table.cell_text(line, field)}"
      }
    }
  </DataTable>
}
