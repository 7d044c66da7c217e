import icons { Icon }
import widgets/toasts
import ../calendar { today }
import ../rules/holds { RecallLine }
import ../rules/records { BuyerId }
import ../store
import ../words
import ./papers
import ./report { Report }
import ./trail_view { TrailView }
import ./wording

pub view BuyerCards(found: Report) {
  if found.lines.is_empty() {
    <p class="muted">"None of the held fruit has been shipped."</p>
  }
  for buyer, lines in found.by_buyer() key buyer {
    <BuyerCard found={found} id={buyer} lines={lines}/>
  }
}

action copy_notice(text: Text) {
  queue if running

  if await Clipboard.write(text) {
    toasts.show("The notice is copied, ready to paste into a message.")
  } else {
    toasts.show("This browser wouldn't copy it. Download the list instead.", kind: :error)
  }
}

view BuyerCard(found: Report, id: BuyerId, lines: [RecallLine]) {
  live buyer = store.current.buyers[id]

  <article class="recalled">
    <div class="who">
      <h3>{words.buyer(@buyer)}</h3>
      <p class="muted">
        if @buyer.contact.is_empty() { "The book has no contact." } else { "{@buyer.contact}" }
      </p>
      <div class="row">
        <button
          class="small"
          aria-label="Copy a notice for {@buyer.name}"
          on.click={copy_notice(papers.notice(store.current, found, id))}
        >
          <Icon name={icons.clipboard}/>"Copy a notice"
        </button>
        if found.has_told(lines) {
          <span class="badge success"><Icon name={icons.check}/>"Told"</span>
        } else {
          <button
            class="small"
            aria-label="Mark {@buyer.name} as told"
            on.click={store.record_or_warn(:tell(found.id, id, today()))}
          >
            "Mark as told"
          </button>
        }
      </div>
    </div>
    <ul class="list">
      for i, line in lines key i {
        <li>
          <div>
            <strong>{wording.which_cartons(store.current, line)}</strong>
            <small>{wording.when_shipped(line)}</small>
          </div>
          <div class="why">
            <TrailView trail={line.trail} standings={found.standings}/>
            <small>{wording.why(store.current, found, line)}</small>
          </div>
        </li>
      }
    </ul>
  </article>
}
