// The fields for taking fruit out of stock, which steps, shipments and late tip backs share.
import icons { Icon }
import ../reader
import ../rules/records { LotId }
import ../store
import ../words
import ./lot_picker { LotPicker }
import ./portion_line { Amount, PortionLine }
import ./weight_field { WeightField }

// `number` is the lot that a link asked for, which may since have run out.
pub fn first_lines(number: Int?, among: [LotId]) -> List<PortionLine> {
  lot = among.first_where(id => number == id + 1)
  [PortionLine { id: 0, amount: Amount.whole(store.ledger, lot) }]
}

pub view PortionFields(edit lines: List<PortionLine>, among: [LotId]) {
  fn choose(id: Int, lot: LotId?) {
    whole = Amount.whole(store.ledger, lot)
    for edit line in @lines {
      if line.id == id { line.choose(whole) }
    }
  }

  for i, line in @lines {
    <div class="line">
      <div class="fields">
        <LotPicker
          label="Lot {i + 1}"
          first={line.amount.lot}
          among={among}
          on.choose={choose(line.id, value)}
        />
        <AmountField line={edit @lines[i]} number={i + 1}/>
        <RemoveButton
          label="Remove lot {i + 1}"
          disabled={@lines.size == 1}
          on.click={@lines.retain(other => other.id != line.id)}
        />
      </div>
      if line.amount.lot is some(lot) {
        <small class="muted">{stock_note(lot, line.amount.cartons else 0)}</small>
      }
    </div>
  }
  <button
    type="button"
    class="link"
    on.click={@lines.push(PortionLine { id: (@lines.last()?.id else 0) + 1 })}
  >
    "Add a lot"
  </button>
}

// `number` tells the line from the others, in a form that has several.
pub view AmountField(edit line: PortionLine, number: Int? = none) {
  fn label_for(unit: Str) -> Text? { "{unit} of lot {try number}" }

  lot = @line.amount.lot else return

  <label on.input={@line.is_typed = true}>
    if store.lots[lot].carton_grams is none {
      "kg"
      <WeightField label={label_for("kg")} weight={edit @line.amount.kilograms}/>
    } else {
      "Cartons"
      <input
        aria-label={label_for("Cartons")}
        inputmode="numeric"
        value={edit @line.amount.cartons}
      />
    }
  </label>
}

pub view RemoveButton(label: Str, ...button) {
  <button type="button" class="ghost icon" aria-label={label} ...><Icon name={icons.x}/></button>
}

pub fn stock_note(id: LotId, cartons: Int) -> Text {
  (lot, stock) = (store.lots[id], store.ledger.stock[id])
  left = "{words.amount(lot, stock, reader.decimal_mark)} in stock."
  first = store.ledger.next_carton(id) else return left
  if not 1 <= cartons <= (lot.cartons_in(stock) else 0) { return left }
  "{left} This takes no. {words.carton_numbers(first, cartons)}."
}

pub fn held_among(lines: [PortionLine]) -> List<LotId> {
  lines.filter_map(line => line.amount.lot).filter(lot => store.held[lot])
}

// If the book refused what has really happened, a recall would miss that fruit.
pub view HoldWarning(held: [LotId], edit has_happened: Bool) {
  // The tick is about these lots, and mustn't carry over to others.
  task ask_afresh {
    restart on held

    @has_happened = false
  }

  if held.is_empty() { return }
  <div class="alert warning hold-warning">
    <p>
      <strong>"On hold: {words.codes(store.current, held)}. "</strong>
      "Held fruit must stay where it is. But if it has already moved, record that, so that the recall can follow it."
    </p>
    <label><input type="checkbox" checked={edit @has_happened}/>"This has already happened"</label>
  </div>
}
