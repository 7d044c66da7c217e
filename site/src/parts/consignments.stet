import fields
import time { Date }
import extra/data_table { column }
import ../reader { kg }
import ../rules/lots { Consignment }
import ../rules/records { LotId }
import ../store
import ../words
import ./tags { LotLink }

data Row {
  buyer: Text,
  lot: LotId,
  numbers: Text,
  cartons: Int,
  grams: Int,
  date: Date,
  reference: Text,
}

Row is fields.Fields

fn row_for(sent: Consignment) -> Row {
  Row {
    buyer: store.current.buyers[sent.buyer].name,
    lot: sent.lot,
    numbers: words.carton_numbers(sent.first_carton, sent.cartons),
    cartons: sent.cartons,
    grams: sent.grams,
    date: sent.date,
    reference: sent.reference,
  }
}

pub view ConsignmentTable(consignments: [Consignment], label: Str, empty: Str = "") {
  live columns = [
    column("buyer", "Buyer"),
    column("lot", "Lot", has_data: false),
    column("numbers", "Carton numbers", sortable: false),
    column("cartons", "Cartons"),
    column("grams", "Weight"),
    column("date", "Shipped"),
    column("reference", "Reference"),
  ]
  live table = data_table.table(
    consignments.map(sent => row_for(sent)),
    row => "{row.lot} {row.numbers}",
    @columns,
    is_paged: false,
  )

  <data_table.Table table={@table} label={label} empty={empty} style.max-height="30rem">
    view cell(row, field) {
      match field {
        "lot" => <LotLink id={row.lot}/>
        "grams" => "{kg(row.grams)}"
        else => "{@table.cell_text(row, field)}"
      }
    }
  </data_table.Table>
}
