// The fields for taking fruit out of stock, which steps and shipments share.
import icons { Icon }
import ../reader
import ../rules/records { LotId }
import ../store
import ../words
import ./lot_picker { LotPicker }
import ./portion_line { PortionLine }
import ./weight_field { WeightField }

// `number` is the lot that a link asked for, which may since have run out.
pub fn first_lines(number: Int?, among: [LotId]) -> List<PortionLine> {
  [PortionLine.whole(0, store.ledger, among.first_where(id => number == id + 1))]
}

pub view PortionFields(edit lines: List<PortionLine>, among: [LotId]) {
  fn choose(id: Int, lot: LotId?) {
    whole = PortionLine.whole(id, store.ledger, lot)
    for edit line in @lines {
      if line.id == id { line.choose(whole) }
    }
  }

  for i, line in @lines {
    <div class="line">
      <div class="fields">
        <LotPicker
          label="Lot {i + 1}"
          first={line.lot}
          among={among}
          on.choose={choose(line.id, value)}
        />
        if line.lot is some(lot) and store.lots[lot].carton_grams is not none {
          <label on.input={@lines[i].is_typed = true}>
            "Cartons"
            <input
              aria-label="Cartons of lot {i + 1}"
              inputmode="numeric"
              value={edit @lines[i].cartons}
            />
          </label>
        } else if line.lot is not none {
          <label on.input={@lines[i].is_typed = true}>
            "kg"
            <WeightField label="kg of lot {i + 1}" weight={edit @lines[i].kilograms}/>
          </label>
        }
        <RemoveButton
          label="Remove lot {i + 1}"
          disabled={@lines.size == 1}
          on.click={@lines.retain(other => other.id != line.id)}
        />
      </div>
      if line.lot is some(lot) {
        <small class="muted">{stock_note(lot, line.cartons else 0)}</small>
      }
    </div>
  }
  <button
    type="button"
    class="link"
    on.click={@lines.push(PortionLine { id: (@lines.last()?.id else 0) + 1 })}
  >
    "Add a lot"
  </button>
}

pub view RemoveButton(label: Str, ...button) {
  <button type="button" class="ghost icon" aria-label={label} ...><Icon name={icons.x}/></button>
}

pub fn stock_note(id: LotId, cartons: Int) -> Text {
  (lot, stock) = (store.lots[id], store.ledger.stock[id])
  left = "{words.amount(lot, stock, reader.decimal_mark)} in stock."
  first = store.ledger.next_carton(id) else return left
  if not 1 <= cartons <= (lot.cartons_in(stock) else 0) { return left }
  "{left} This takes no. {words.carton_numbers(first, cartons)}."
}

pub fn held_among(lines: [PortionLine]) -> List<LotId> {
  lines.filter_map(line => line.lot).filter(lot => store.held[lot])
}

// If the book refused what has really happened, a recall would miss that fruit.
pub view HoldWarning(held: [LotId], edit has_happened: Bool) {
  // The tick is about these lots, and mustn't carry over to others.
  task ask_afresh {
    restart on held

    @has_happened = false
  }

  if held.is_empty() { return }
  <div class="alert warning hold-warning">
    <p>
      <strong>"On hold: {words.codes(store.current, held)}. "</strong>
      "Held fruit must stay where it is. But if it has already moved, record that, so that the recall can follow it."
    </p>
    <label><input type="checkbox" checked={edit @has_happened}/>"This has already happened"</label>
  </div>
}
