import ../chart/flow_chart { FlowChart }
import ../chart/graph { Node, Spotlight }
import ../reader { kg }
import ../recall/alerts { OpenRecalls }
import ../shell { Shell }
import ../store

// A whole season's lots would be too small to read.
const most_lots_drawn = 40

view Overview() at "/" in Shell {
  <title>"Apricot Lot Trace Book"</title>
  if store.lots.is_empty() { <FirstSteps/> } else { <Season/> }
}

view FirstSteps() {
  // If another tab has written first, the screen shows its book, which says enough.
  fn show_sample() {
    store.show_sample() catch refused {
      if not refused.is_overtaken { store.warn(refused) }
    }
  }

  <div class="empty">
    <img src="/apricot.svg" alt="" width="88" height="88"/>
    <h1>"The book is open"</h1>
    <p>
      "Begin with a grower's delivery. As you sort, blend, box and ship it, its path is drawn here."
    </p>
    <div class="row">
      <a class="button primary" href="/record/delivery">"Record the first delivery"</a>
      if store.kept.entries.is_empty() and store.kept.struck.is_empty() {
        <button on.click={show_sample()}>"Show the sample season"</button>
      }
    </div>
  </div>
}

view Season() {
  <header>
    <hgroup>
      <h1>"From orchard to buyer"</h1>
      <p>"Point at a lot or a buyer to follow the fruit. Open a lot for its whole story."</p>
    </hgroup>
  </header>
  <OpenRecalls/>
  <Totals/>
  <HouseChart/>
}

view HouseChart() {
  var pointed: Node? = none
  live shown = List.filled_by(store.lots.size, id => id >= store.lots.size - most_lots_drawn)
  live drawn = graph.draw(store.ledger, @shown, @shown)

  <FlowChart
    drawn={@drawn}
    standings={store.standings}
    label="The flow of fruit"
    spotlight={@pointed.map(node => Spotlight(store.ledger, node))}
    on.point={@pointed = value}
  />
  if store.lots.size > most_lots_drawn {
    <p class="muted">
      "These are the latest {most_lots_drawn} of " <a href="/lots">"{store.lots.size} lots"</a> "."
    </p>
  }
}

view Totals() {
  live in_stock = store.ledger.stock.sum()
  live on_hold = store.ledger.stock_of(store.held)

  <dl class="stats">
    <div>
      <dt>"Delivered"</dt><dd>{kg(store.ledger.deliveries.sum(delivery => delivery.grams))}</dd>
    </div>
    <div><dt>"Shipped"</dt><dd>{kg(store.ledger.consignments.sum(sent => sent.grams))}</dd></div>
    <div><dt>"Free in stock"</dt><dd>{kg(@in_stock - @on_hold)}</dd></div>
    <div><dt>"On hold"</dt><dd class.danger={@on_hold > 0}>{kg(@on_hold)}</dd></div>
    <div><dt>"Waste"</dt><dd>{kg(store.ledger.waste.sum())}</dd></div>
  </dl>
}
