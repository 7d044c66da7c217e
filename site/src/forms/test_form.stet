import time { Date }
import ../calendar { today }
import ../problems { Problem }
import ../reader
import ../recall/report { Report }
import ../recall/wording
import ../rules/entries { Entry }
import ../rules/lab { Hazard, Inquiry, LabTest }
import ../rules/records { LotId }
import ../shell { Shell }
import ../store
import ./entry_form { EntryForm }
import ./lot_picker { LotPicker, every_lot }
import ./typed

// A result often comes back after its lot has been used up, so every lot is offered.
view TestForm(lot: Int? = none) at "/record/test" in Shell {
  var tested: LotId? = every_lot().first_where(id => lot == id + 1)
  var hazard = Hazard.aflatoxin
  var has_failed: Bool? = none
  var date: Date? = today()
  var finding = ""
  var problem = ""

  fn read_entry(day: Date) -> Entry {
    id = @tested else fail Problem("Choose the tested lot from the list.")
    :lab_test(LabTest {
      lot: id,
      hazard: @hazard,
      has_failed: @has_failed else fail Problem("Say whether it passed or failed."),
      date: typed.test_date(@date, day, store.lots[id].date),
      finding: @finding.trim(),
    })
  }

  <EntryForm
    title="Record a lab test"
    hint="A failed test holds its lot, that lot's sources, and all that was made from any of them."
    accept="Record the test"
    problem={edit @problem}
    read={read_entry}
  >
    <div class="fields">
      <LotPicker
        label="Tested lot"
        first={@tested}
        among={every_lot()}
        on.choose={@tested = value}
      />
      <label>
        "Tested for"
        <select value={edit @hazard}>
          for choice in Hazard.all { <option value={choice.name}>{choice.label}</option> }
        </select>
      </label>
    </div>
    <fieldset class="panel">
      <legend>"The result"</legend>
      <label>
        <input
          type="radio"
          name="result"
          checked={@has_failed == false}
          on.change={@has_failed = false}
        />
        "Passed"
      </label>
      <label>
        <input
          type="radio"
          name="result"
          checked={@has_failed == true}
          on.change={@has_failed = true}
        />
        "Failed"
      </label>
      if @has_failed == true and @tested is some(id) { <Preview lot={id} hazard={@hazard}/> }
    </fieldset>
    <div class="fields">
      <label>"Date of the result" <input type="date" value={edit @date}/></label>
      <label class="grow">
        "What the lab found, or its report's number" <input value={edit @finding}/>
      </label>
    </div>
  </EntryForm>
}

// Says what a failure would reach, before it's recorded.
view Preview(lot: LotId, hazard: Hazard) {
  live inquiry = Inquiry {
    test: LabTest { date: store.lots[lot].date, lot, hazard, has_failed: true },
  }

  live found = Report.of(store.ledger, store.current.inquiries.size, @inquiry)

  <p class="alert warning">
    "This would reach {wording.reach(store.current, @found, reader.decimal_mark)}."
  </p>
}
