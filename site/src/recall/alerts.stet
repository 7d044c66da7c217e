// The notices of failed tests that other screens show.
import icons { Icon }
import ../reader
import ../rules/records { LotId }
import ../store
import ../words
import ./report { Report }
import ./trail_view { TrailView }
import ./wording

live open_reports = report.all_open(store.current)

pub view OpenRecalls() {
  for found in @open_reports key found.id {
    if not found.needs_attention(store.ledger) { continue }
    <Alert found={found}>
      "It reaches {wording.reach(store.current, found, reader.decimal_mark)}."
    </Alert>
  }
}

pub view WhyHeld(lot: LotId) {
  for found in @open_reports key found.id {
    if found.trail_to(store.ledger, lot) is some(trail) {
      <Alert found={found}><TrailView trail={trail} standings={found.standings}/></Alert>
    }
  }
}

view Alert(found: Report, children: view()) {
  <div class="recall-alert">
    <Icon name={icons.triangle_alert}/>
    <p><strong>"{words.verdict(store.current, found.inquiry.test)}. "</strong> children()</p>
    <a class="button" href="/tests/{found.id + 1}">"Open the recall"</a>
  </div>
}
