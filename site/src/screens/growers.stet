import fields
import icons { Icon }
import extra/data_table { DataTable, column }
import ../forms/party_forms { GrowerDialog }
import ../parts/tags { LotLinks }
import ../reader { kg }
import ../rules/lineage
import ../rules/records { GrowerId, LotId }
import ../shell { Shell }
import ../store
import ../words

data Row {
  id: GrowerId,
  name: Text,
  village: Text,
  certificate: Text,
  lots: List<LotId>,
  codes: Text,
  grams: Int,
}

Row is fields.Fields

fn row_for(id: GrowerId) -> Row {
  grower = store.current.growers[id]
  lots = lineage.flagged(store.lots.map(lot => lot.origin is :delivered(from, _) and from == id))
  grams = lots.sum(lot => store.lots[lot].grams)
  Row {
    id,
    name: grower.name,
    village: grower.village,
    certificate: grower.certificate,
    lots,
    codes: lots.map(lot => words.code(store.current, lot)).join(" "),
    grams,
  }
}

view Growers() at "/growers" in Shell {
  var is_adding = false
  var amending: GrowerId? = none
  live columns = [
    column("name", "Grower"),
    column("village", "Village"),
    column("certificate", "Organic certificate"),
    column("lots", "Deliveries", cell_class: "wrap", also_shows: ["codes"], has_data: false),
    column("grams", "Delivered", searchable: false),
    data_table.actions_column("Edit"),
  ]
  live rows = List.filled_by(store.current.growers.size, id => row_for(id))
  live table = data_table.table(@rows, row => "{row.id}", @columns, default_sort: "name")

  <title>"Growers · Trace Book"</title>
  <header>
    <hgroup>
      <h1>"Growers"</h1><p>"Only a grower with a certificate can deliver organic fruit."</p>
    </hgroup>
    <button on.click={@is_adding = true}><Icon name={icons.plus}/>"Add a grower"</button>
  </header>
  <DataTable table={@table} label="Growers" empty="There are no growers yet.">
    view cell(row, field) {
      match field {
        "lots" => <LotLinks ids={row.lots}/>
        "grams" => "{kg(row.grams)}"
        "actions" => <button
          class="ghost icon small"
          aria-label="Edit {row.name}"
          on.click={@amending = row.id}
        >
          <Icon name={icons.pencil}/>
        </button>
        else => "{@table.cell_text(row, field)}"
      }
    }
  </DataTable>
  if @is_adding { <GrowerDialog on.close={@is_adding = false}/> }
  if @amending is some(id) { <GrowerDialog id={id} on.close={@amending = none}/> }
}
