import time { Date }
import ../calendar { today }
import ../problems { Problem }
import ../reader
import ../rules/entries { Entry }
import ../rules/records { Delivery, GrowerId }
import ../shell { Shell }
import ../store
import ../words
import ./entry_form { EntryForm }
import ./party_forms { GrowerDialog }
import ./typed { TypedWeight }
import ./weight_field { WeightField }

view DeliveryForm() at "/record/delivery" in Shell {
  var grower: GrowerId? = none
  var date: Date? = today()
  var weight = TypedWeight {}
  var wants_organic = false
  var note = ""
  var problem = ""
  var is_adding_grower = false
  live is_certified = @grower is some(id) and store.current.growers[id].is_certified()
  live is_organic = @wants_organic and @is_certified

  fn read_entry(day: Date) -> Entry {
    :delivery(Delivery {
      grower: @grower else fail Problem("Choose the grower."),
      date: typed.date(@date, day),
      grams: typed.weight(@weight, reader.decimal_mark, "the net weight"),
      is_organic: @is_organic,
      note: @note.trim(),
    })
  }

  <EntryForm
    title="Record a delivery"
    hint="Each delivery becomes a lot with a code of its own."
    accept="Record the delivery"
    problem={edit @problem}
    read={read_entry}
  >
    <div class="fields">
      <label class="grow">
        "Grower"
        <select value={edit @grower}>
          <option value="">"Choose a grower"</option>
          for id, known in store.current.growers key id {
            <option value="{id}">{words.grower(known)}</option>
          }
        </select>
      </label>
      <button type="button" on.click={@is_adding_grower = true}>"New grower"</button>
    </div>
    <div class="fields">
      <label>"Net weight in kg" <WeightField weight={edit @weight}/></label>
      <label>"Date" <input type="date" value={edit @date}/></label>
    </div>
    <div>
      <label>
        <input
          type="checkbox"
          disabled={not @is_certified}
          checked={@is_organic}
          on.change={@wants_organic = checked}
        />
        "This fruit is organic"
      </label>
      if @grower is not none and not @is_certified {
        <small class="muted">"This grower has no organic certificate in the book."</small>
      }
    </div>
    <label>"Note, if any" <input value={edit @note}/></label>
  </EntryForm>
  if @is_adding_grower {
    <GrowerDialog
      on.save={@grower = store.current.growers.size - 1}
      on.close={@is_adding_grower = false}
    />
  }
}
