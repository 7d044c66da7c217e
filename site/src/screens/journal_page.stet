import icons { Icon }
import extra/data_table { DataTable, column }
import widgets/dialog
import ../journal
import ../parts/backups { BackupButtons }
import ../reader
import ../shell { Shell }
import ../store

action strike_out() {
  skip if running

  seen = copy store.current.entries
  detail = journal.latest(store.current, reader.decimal_mark)
  if await dialog.confirm(
    "Strike out the last entry?",
    detail: detail,
    accept: "Strike it out",
    is_destructive: true,
  ) {
    store.strike_last(seen)
  }
}

view JournalPage() at "/journal" in Shell {
  live columns = [
    column("number", "No."),
    column("date", "Date"),
    column("text", "Entry", cell_class: "wrap", also_shows: ["remark"]),
  ]
  live table = data_table.table(
    journal.lines(store.current, reader.decimal_mark),
    line => "{line.number}",
    @columns,
    default_sort: "-number",
  )

  <title>"Journal · Trace Book"</title>
  <header>
    <hgroup>
      <h1>"Journal"</h1>
      <p>"Every entry. The book is kept only in this browser, so back it up often."</p>
    </hgroup>
    <div class="row actions">
      <button disabled={store.current.entries.is_empty()} on.click={strike_out()}>
        <Icon name={icons.eraser}/>"Strike out the last entry"
      </button>
      <BackupButtons/>
    </div>
  </header>
  <DataTable table={@table} label="Journal" empty="Nothing has been written yet.">
    view cell(line, field) {
      if field == "text" {
        <div>
          {line.text}
          if line.despite_hold {
            " " <span class="badge warning">"Recorded under a hold"</span>
          }
          if not line.remark.is_empty() { <div class="muted">{line.remark}</div> }
        </div>
      } else {
        "{@table.cell_text(line, field)}"
      }
    }
  </DataTable>
}
