import ../rules/records { Grade }
import ../store
import ../words
import ./portion_fields { RemoveButton }
import ./step_draft { OutputLine, StepDraft }
import ./weight_field { WeightField }

pub view OutputFields(edit draft: StepDraft) {
  fn add_line() {
    @draft.outputs.push(OutputLine { id: (@draft.outputs.last()?.id else 0) + 1 })
  }

  <fieldset class="panel">
    <legend>"What came out"</legend>
    for i, line in @draft.outputs {
      <div class="fields">
        <label class="grow">
          "Size"
          <select
            aria-label="Size of output {i + 1}"
            value={@draft.grade_of(store.ledger, line)}
            on.change={@draft.outputs[i].grade = value}
          >
            for grade in Grade.all { <option value={grade.name}>{grade.label}</option> }
          </select>
        </label>
        <Amount line={edit @draft.outputs[i]} number={i + 1} is_boxed={@draft.kind == :box}/>
        <RemoveButton
          label="Remove output {i + 1}"
          disabled={@draft.outputs.size == 1}
          on.click={@draft.outputs.retain(other => other.id != line.id)}
        />
      </div>
    }
    <button type="button" class="link" on.click={add_line()}>"Add an output"</button>
    <OrganicChoice draft={edit @draft}/>
  </fieldset>
}

view Amount(edit line: OutputLine, number: Int, is_boxed: Bool) {
  if is_boxed {
    <label>
      "Cartons"
      <input
        aria-label="Cartons of output {number}"
        inputmode="numeric"
        value={edit @line.cartons}
      />
    </label>
    <label>
      "kg in each"
      <WeightField label="kg in each of output {number}" weight={edit @line.carton_kilograms}/>
    </label>
  } else {
    <label>
      "kg"
      <WeightField label="kg of output {number}" weight={edit @line.kilograms}/>
    </label>
  }
}

view OrganicChoice(edit draft: StepDraft) {
  live conventional = @draft.input_lots().filter(lot => not store.lots[lot].is_organic())

  <div>
    <label>
      <input
        type="checkbox"
        disabled={not @draft.can_be_organic(store.ledger)}
        checked={@draft.is_organic(store.ledger)}
        on.change={@draft.wants_organic = checked}
      />
      "Label as organic"
    </label>
    if not @conventional.is_empty() {
      <small class="muted">
        "It can't be organic with {words.codes(store.current, @conventional)} in it."
      </small>
    }
  </div>
}
