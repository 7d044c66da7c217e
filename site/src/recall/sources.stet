import ../parts/tags { LotLink }
import ../rules/shares
import ../store
import ../words
import ./report { Report }

pub view Sources(found: Report) {
  live tested = words.code(store.current, found.inquiry.test.lot)
  live fractions = shares.within(store.lots, found.inquiry.test.lot)

  <p class="muted">
    if found.sources.is_empty() {
      "{@tested} came straight from {words.lot_title(store.current, found.inquiry.test.lot)}, so there's no earlier lot to suspect."
    } else {
      "The fault may have come in with any of these, so all that was made from them is held too."
    }
  </p>
  <ul class="list">
    for id in found.sources {
      <li>
        <LotLink id={id} tone={found.standings[id]}/>
        <div>
          {words.lot_title(store.current, id)}
          <small>"{shares.percent(@fractions[id])} of {@tested}"</small>
        </div>
      </li>
    }
  </ul>
}
