import time { Date }
import ../calendar { today }
import ../reader
import ../rules/entries { Entry }
import ../rules/records { Step, StepKind }
import ../shell { Shell }
import ../store
import ./balance_bar { BalanceBar }
import ./entry_form { EntryForm }
import ./output_fields { OutputFields }
import ./portion_fields { HoldWarning, PortionFields, first_lines, held_among }
import ./step_draft { StepDraft }
import ./typed

table hint(kind: StepKind) -> Str {
  :sort      => "Split fruit by size. Add an output for each size."
  :blend     => "Mix lots into one. List every lot that went in, however little."
  :box       => "Fill cartons. Each output's cartons are numbered from 1."
  :tip_back  => "Empty cartons or leftovers into a later batch. List them, and that batch."
  :write_off => "Destroy stock, even if it's on hold. All of it counts as waste."
}

view StepForm(lot: Int? = none, kind: StepKind = :sort) at "/record/step" in Shell {
  var draft = StepDraft { kind, inputs: first_lines(lot, store.ledger.in_stock()) }
  var date: Date? = today()
  var note = ""
  var has_happened = false
  var problem = ""
  live held = held_among(@draft.inputs).filter(_ => @draft.kind != :write_off)

  fn read_entry(day: Date) -> Entry {
    :step(Step {
      ..@draft.read(store.ledger, reader.decimal_mark, typed.date(@date, day)),
      note: @note.trim(),
      despite_hold: @has_happened and not @held.is_empty(),
    })
  }

  <EntryForm
    title="Record a step"
    hint={hint(@draft.kind)}
    accept="Record the step"
    problem={edit @problem}
    read={read_entry}
  >
    <div class="segmented" role="group" aria-label="Kind of step">
      for choice in StepKind.all {
        <button
          type="button"
          aria-pressed={@draft.kind == choice}
          on.click={(@draft.kind, @problem) = (choice, "")}
        >
          {choice.label}
        </button>
      }
    </div>
    <fieldset class="panel">
      <legend>"What went in"</legend>
      if store.ledger.in_stock().is_empty() {
        <p class="muted">"Nothing is in stock. Record a delivery first."</p>
      }
      <PortionFields lines={edit @draft.inputs} among={store.ledger.in_stock()}/>
    </fieldset>
    <HoldWarning held={@held} has_happened={edit @has_happened}/>
    if @draft.kind != :write_off {
      <OutputFields draft={edit @draft}/>
      <BalanceBar
        balance={@draft.balance(store.ledger, reader.decimal_mark)}
        waste={edit @draft.waste}
        on.settle={@problem = ""}
      />
    }
    <div class="fields">
      <label>"Date" <input type="date" value={edit @date}/></label>
      <label class="grow">"Note, if any" <input value={edit @note}/></label>
    </div>
  </EntryForm>
}
