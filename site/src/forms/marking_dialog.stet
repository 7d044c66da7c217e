import unicode
import ../calendar { today }
import ../rules/lab { Reason }
import ../rules/lineage
import ../rules/records { Grower, LotId, Marking }
import ../store
import ../words
import ./dialog_form { DialogFrame }

// `grower` is the one who delivered the lot.
pub view MarkingDialog(lot: LotId, grower: Grower, on.close) {
  var reason = ""
  var problem = ""

  // The entry is made here, so that it has today's date however long the dialog has been open.
  fn save() {
    given = Reason { date: today(), text: unicode.trim(@reason) }
    store.record(:marking(Marking {
      lot,
      certificate: grower.certificate,
      reason: given,
      spares_unlabeled: true,
    }))

    on.close()
  }

  <DialogFrame
    title="Mark {words.code(store.current, lot)} as organic"
    accept="Mark it as organic"
    problem={edit @problem}
    on.save={save() catch refused { @problem = refused.message }}
    on.close={on.close()}
  >
    if grower.is_certified() {
      <Preview lot={lot} certificate={grower.certificate}/>
    } else {
      <p>"Enter {grower.name}'s certificate number under Growers first."</p>
    }
    <label>"Reason" <input value={edit @reason}/></label>
  </DialogFrame>
}

view Preview(lot: LotId, certificate: Str) {
  live labeled = store.ledger.labeled_by_marking(lot)
  live below = lineage.descendants_of(store.ledger.lots, lot)
  live has_unlabeled = store.ledger.containing_left_unlabeled()
  live unlabeled = lineage.flagged(@below).count(id => @has_unlabeled[id])
  live others = lineage.flagged(@below).size - @labeled.size - @unlabeled
  live batches = store.ledger.left_unlabeled_in(@below)

  <p>
    "{words.codes(store.current, @labeled)} will become organic, under certificate {certificate}."
  </p>
  if @unlabeled > 0 {
    were = if @batches.size == 1 { "was" } else { "were" }
    <p class="muted">
      "{@unlabeled.with_noun("lot", "lots")} made from it won't, because {words.codes(store.current, @batches)} {were} left unlabeled by choice."
    </p>
  }
  if @others > 0 {
    <p class="muted">
      "{@others.with_noun("lot", "lots")} made from it won't, because of other fruit that isn't organic."
    </p>
  }
}
