import time { Date }
import ../calendar { today }
import ../problems { Problem }
import ../reader
import ../rules/entries { Entry }
import ../rules/records { BuyerId, LotId, Shipment }
import ../shell { Shell }
import ../store
import ../words
import ./entry_form { EntryForm }
import ./party_forms { BuyerDialog }
import ./portion_fields { HoldWarning, PortionFields, first_lines, held_among }
import ./typed

fn boxed_stock() -> List<LotId> {
  store.ledger.in_stock().filter(id => store.lots[id].carton_grams is not none)
}

view ShipmentForm(lot: Int? = none) at "/record/shipment" in Shell {
  var buyer: BuyerId? = none
  var date: Date? = today()
  var lines = first_lines(lot, boxed_stock())
  var reference = ""
  var has_happened = false
  var problem = ""
  var is_adding_buyer = false
  live held = held_among(@lines)

  fn read_entry(day: Date) -> Entry {
    :shipment(Shipment {
      buyer: @buyer else fail Problem("Choose the buyer."),
      portions: @lines.map(line => line.amount.read(store.ledger, reader.decimal_mark)),
      date: typed.date(@date, day),
      reference: @reference.trim(),
      despite_hold: @has_happened and not @held.is_empty(),
    })
  }

  <EntryForm
    title="Record a shipment"
    hint="A lot's cartons leave in the order of their numbers. Load the ones that are shown."
    accept="Record the shipment"
    problem={edit @problem}
    read={read_entry}
  >
    <div class="fields">
      <label class="grow">
        "Buyer"
        <select value={edit @buyer}>
          <option value="">"Choose a buyer"</option>
          for id, known in store.current.buyers key id {
            <option value="{id}">{words.buyer(known)}</option>
          }
        </select>
      </label>
      <button type="button" on.click={@is_adding_buyer = true}>"New buyer"</button>
    </div>
    <fieldset class="panel">
      <legend>"Cartons"</legend>
      if boxed_stock().is_empty() {
        <p class="muted">"There are no cartons in stock. Box a lot first."</p>
      }
      <PortionFields lines={edit @lines} among={boxed_stock()}/>
    </fieldset>
    <HoldWarning held={@held} has_happened={edit @has_happened}/>
    <div class="fields">
      <label>"Date" <input type="date" value={edit @date}/></label>
      <label class="grow">
        "Invoice or container number, if any" <input value={edit @reference}/>
      </label>
    </div>
  </EntryForm>
  if @is_adding_buyer {
    <BuyerDialog
      on.save={@buyer = store.current.buyers.size - 1}
      on.close={@is_adding_buyer = false}
    />
  }
}
