import ../rules/records { LotId }
import ../store
import ../words
import ./consignments { ConsignmentTable }

// Says why a lot that has been organic no longer is, and who was sent it as organic.
pub view LostLabel(id: LotId) {
  loss = store.ledger.why_label_is_lost(id) else return

  <section id="lost-label">
    <h2>"No longer organic"</h2>
    <p>
      match loss {
        :tipped_back(tip) => {
          (source, batch) =
            (words.code(store.current, tip.source), words.code(store.current, tip.batch))
          "{source} isn't organic, and went into the step that made {batch}. "
          if id != tip.batch { "This lot has fruit from that step. " }
          "It was recorded on {tip.reason.date}: {tip.reason.text}"
        }
        :left_unlabeled(batch) => {
          "{words.code(store.current, batch)} was left unlabeled by choice. "
          if id != batch { "This lot has fruit from it. " }
          "A late tip back took the label that an earlier marking gave, and no marking gives it back."
        }
      }
    </p>
    left = store.ledger.left_as_organic(id)
    if left.is_empty() {
      <p class="muted">"None of this fruit left as organic."</p>
    } else {
      <p class="alert warning">"These cartons left as organic, so their buyers must be told."</p>
      <ConsignmentTable consignments={left} label="Cartons that left as organic"/>
    }
  </section>
}
