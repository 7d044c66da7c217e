import fields
import icons { Icon }
import extra/data_table { DataTable, column }
import ../forms/party_forms { BuyerDialog }
import ../parts/tags { LotLinks }
import ../rules/records { BuyerId, LotId }
import ../shell { Shell }
import ../store
import ../words

data Row {
  id: BuyerId,
  name: Text,
  place: Text,
  contact: Text,
  lots: List<LotId>,
  codes: Text,
  cartons: Int,
  recalled: Int,
}

Row is fields.Fields

fn row_for(id: BuyerId) -> Row {
  buyer = store.current.buyers[id]
  received = store.ledger.consignments.filter(sent => sent.buyer == id)
  lots = Set.of(received.map(sent => sent.lot)).keys().sorted()
  Row {
    id,
    name: buyer.name,
    place: buyer.place,
    contact: buyer.contact,
    lots,
    codes: lots.map(lot => words.code(store.current, lot)).join(" "),
    cartons: received.sum(sent => sent.cartons),
    recalled: received.filter(sent => store.held[sent.lot]).sum(sent => sent.cartons),
  }
}

view Buyers() at "/buyers" in Shell {
  var is_adding = false
  var amending: BuyerId? = none
  live columns = [
    column("name", "Buyer"),
    column("place", "Place"),
    column("contact", "Contact"),
    column("lots", "Lots received", cell_class: "wrap", also_shows: ["codes"], has_data: false),
    column("cartons", "Cartons"),
    column("recalled", "Under recall"),
    data_table.actions_column("Edit"),
  ]
  live rows = List.filled_by(store.current.buyers.size, id => row_for(id))
  live table = data_table.table(@rows, row => "{row.id}", @columns, default_sort: "name")

  <title>"Buyers · Trace Book"</title>
  <header>
    <hgroup>
      <h1>"Buyers"</h1><p>"Keep each contact up to date, since recall lists use it."</p>
    </hgroup>
    <button on.click={@is_adding = true}><Icon name={icons.plus}/>"Add a buyer"</button>
  </header>
  <DataTable table={@table} label="Buyers" empty="There are no buyers yet.">
    view cell(row, field) {
      match field {
        "lots" => <LotLinks ids={row.lots}/>
        "recalled" if row.recalled > 0 => <span class="badge danger">"{row.recalled}"</span>
        "actions" => <button
          class="ghost icon small"
          aria-label="Edit {row.name}"
          on.click={@amending = row.id}
        >
          <Icon name={icons.pencil}/>
        </button>
        else => "{@table.cell_text(row, field)}"
      }
    }
  </DataTable>
  if @is_adding { <BuyerDialog on.close={@is_adding = false}/> }
  if @amending is some(id) { <BuyerDialog id={id} on.close={@amending = none}/> }
}
