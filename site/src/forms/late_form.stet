import time { Date }
import unicode
import ../problems { Problem }
import ../reader { kg }
import ../rules/entries { Entry }
import ../rules/impact { Impact }
import ../rules/lab { Reason }
import ../rules/records { LateTipBack, LotId }
import ../shell { Shell }
import ../store
import ../words
import ./entry_form { EntryForm }
import ./lot_picker { LotPicker, every_lot }
import ./portion_fields { AmountField, stock_note }
import ./portion_line { Amount, PortionLine }

// Every lot is offered, so that one which can't be taken is refused with the reason.
view LateForm(lot: Int? = none) at "/record/late" in Shell {
  var batch: LotId? = every_lot().first_where(id => lot == id + 1)
  var source = PortionLine { id: 0 }
  var is_unweighed = false
  var reason = ""
  var problem = ""

  fn read(given: Reason) -> LateTipBack {
    LateTipBack {
      batch: @batch else fail Problem("Choose the batch from the list."),
      source: @source.amount.lot else fail Problem("Choose the source lot from the list."),
      grams: if @is_unweighed {
        none
      } else {
        @source.amount.read(store.ledger, reader.decimal_mark).grams
      },
      reason: given,
    }
  }

  // The reason changes no figure, so the preview doesn't wait for it.
  fn unexplained() -> LateTipBack? {
    date = store.lots[try @batch].date
    read(Reason { date, text: "To be given" }) catch _ { none }
  }

  fn read_entry(day: Date) -> Entry {
    :late_tip_back(read(Reason { date: day, text: unicode.trim(@reason) }))
  }

  <EntryForm
    title="Record a late tip back"
    hint="For fruit that went into a batch, and wasn't written down. It joins every output of that step."
    accept="Record the tip back"
    problem={edit @problem}
    read={read_entry}
  >
    <fieldset class="panel">
      <legend>"The batch that it went into"</legend>
      <LotPicker label="Batch" first={@batch} among={every_lot()} on.choose={@batch = value}/>
    </fieldset>
    <SourceFields source={edit @source} is_unweighed={edit @is_unweighed}/>
    <label>"Reason" <input placeholder="How it came to light" value={edit @reason}/></label>
    if @problem.is_empty() and unexplained() is some(tip) { <Preview tip={tip}/> }
  </EntryForm>
}

view SourceFields(edit source: PortionLine, edit is_unweighed: Bool) {
  // It's seldom the whole lot, so no weight is filled in.
  fn choose(lot: LotId?) { @source.choose(Amount { lot }) }

  <fieldset class="panel">
    <legend>"What was tipped in"</legend>
    <div class="fields">
      <LotPicker label="Source lot" first={none} among={every_lot()} on.choose={choose(value)}/>
      if not @is_unweighed { <AmountField line={edit @source}/> }
    </div>
    if @source.amount.lot is some(lot) {
      <small class="muted">
        {stock_note(lot, if @is_unweighed { 0 } else { @source.amount.cartons else 0 })}
      </small>
    }
    <label><input type="checkbox" checked={edit @is_unweighed}/>"Not weighed"</label>
  </fieldset>
}

// Says what the entry would change, or why it would be refused.
view Preview(tip: LateTipBack) {
  <p class="alert warning" role="status">{forecast(tip)}</p>
}

fn forecast(tip: LateTipBack) -> Text {
  var after = copy store.current
  after.record(:late_tip_back(tip)) catch refusal {
    return problems.explain(store.current, refusal, reader.decimal_mark)
  }

  found = Impact.between(store.current, after)
  labels = if found.labels_lost == 0 {
    "no lot"
  } else {
    found.labels_lost.with_noun("lot", "lots")
  }

  "{kg(found.grams_held)} of stock will be newly held, {words.cartons(found.cartons_recalled)} will be newly recalled, and {labels} will lose the organic label."
}
