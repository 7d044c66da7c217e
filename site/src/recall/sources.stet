import ../calendar { today }
import ../parts/tags { LotLink }
import ../rules/records { LotId }
import ../rules/shares
import ../store
import ../words
import ./reason_dialogs { RuleOutDialog }
import ./report { Report }

pub view Sources(found: Report) {
  var ruling_out: LotId? = none
  live tested = words.code(store.current, found.inquiry.test.lot)
  live fractions = shares.within(store.ledger.lots, found.inquiry.test.lot)

  <p class="muted">
    if found.sources.is_empty() {
      "{@tested} came straight from {words.lot_title(store.current, found.inquiry.test.lot)}, so there's no earlier lot to suspect."
    } else {
      "The fault may have come in with any of these, so all that was made from them is held too."
    }
  </p>
  <ul class="list">
    for id in found.sources {
      ruling = found.inquiry.ruled_out.first_where(ruled => ruled.lot == id)?.reason
      <li>
        <LotLink id={id} tone={found.standings[id]}/>
        <div>
          {words.lot_title(store.current, id)}
          <small>"{shares.percent(@fractions[id])} of {@tested}"</small>
          if ruling is some(reason) {
            <small class="success">"Ruled out on {reason.date}: {reason.text}"</small>
          }
        </div>
        code = words.code(store.current, id)
        if ruling is none {
          <button class="small" aria-label="Rule out {code}" on.click={@ruling_out = id}>
            "Rule out"
          </button>
        } else {
          <button
            class="small"
            aria-label="Suspect {code} again"
            on.click={store.record_or_warn(:suspect_again(found.id, id, today()))}
          >
            "Suspect again"
          </button>
        }
      </li>
    }
  </ul>
  if @ruling_out is some(id) {
    <RuleOutDialog found={found} lot={id} on.close={@ruling_out = none}/>
  }
}
