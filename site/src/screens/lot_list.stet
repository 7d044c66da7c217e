import fields
import time { Date }
import extra/data_table { DataTable, FilterOption, column }
import ../parts/tags { HoldBadge, LotLink, OrganicBadge }
import ../reader { kg }
import ../rules/records { LotId }
import ../shell { Shell }
import ../store
import ../words

data Row {
  id: LotId,
  code: Text,
  title: Text,
  label: Text,
  date: Date,
  grams: Int,
  stock: Int,
  status: Text,
}

Row is fields.Fields

fn row_for(id: LotId) -> Row {
  (lot, stock) = (store.lots[id], store.ledger.stock[id])
  Row {
    id,
    code: words.code(store.current, id),
    title: words.lot_title(store.current, id),
    label: if lot.is_organic() { "Organic" } else { "Conventional" },
    date: lot.date,
    grams: lot.grams,
    stock,
    status: if stock == 0 { "None left" } else if store.held[id] { "On hold" } else { "In stock" },
  }
}

view LotList() at "/lots" in Shell {
  live columns = [
    column("code", "Lot"),
    column("title", "What it is"),
    column("label", "Label", filter: true),
    column("date", "Date"),
    column("grams", "Weight", searchable: false),
    column("stock", "Left", searchable: false),
    column("status", "Status", filter: true),
  ]
  live rows = List.filled_by(store.lots.size, id => row_for(id))
  live table = data_table.table(@rows, row => row.code, @columns, default_sort: "-date")

  <title>"Lots · Trace Book"</title>
  <header>
    <hgroup>
      <h1>"Lots"</h1><p>"Open any lot to see where it came from and where it went."</p>
    </hgroup>
  </header>
  <DataTable table={@table} label="Lots" empty="There are no lots yet. Each delivery becomes one.">
    view cell(row, field) {
      match field {
        "code" => <LotLink id={row.id}/>
        "label" if store.lots[row.id].is_organic() => <OrganicBadge/>
        "grams" => "{kg(row.grams)}"
        "stock" => "{kg(row.stock)}"
        "status" if row.stock > 0 and store.held[row.id] => <HoldBadge/>
        else => "{@table.cell_text(row, field)}"
      }
    }
  </DataTable>
}
