// One lab test. If it failed, this follows it back to its sources and forward to the buyers.
import browser
import icons { Icon }
import ../chart/flow_chart { TraceChart }
import ../parts/tags { LotLink }
import ../reader { kg }
import ../shell { Missing, Shell }
import ../store
import ../words
import ./buyer_cards { BuyerCards }
import ./papers
import ./reason_dialogs { WithdrawDialog }
import ./report { Report }
import ./sources { Sources }

view TestScreen(number: Int) at "/tests/{number}" in Shell {
  if 1 <= number <= store.current.inquiries.size {
    <TestPage found={Report(store.current, number - 1)}/>
  } else {
    <Missing what="lab test"/>
  }
}

view TestPage(found: Report) {
  live tested = found.inquiry.test
  live verdict = words.verdict(store.current, @tested)

  <title>"{@verdict} · Trace Book"</title>
  <header>
    <hgroup>
      <h1>{@verdict}</h1>
      <p>
        "Lab test {found.id + 1} · {@tested.date}"
        if not @tested.finding.is_empty() { " · {@tested.finding}" }
      </p>
    </hgroup>
    if found.inquiry.is_open() { <RecallActions found={found}/> }
  </header>
  if found.inquiry.withdrawal is some(reason) {
    <p class="alert">
      "This result was withdrawn on {reason.date}, and holds nothing: {reason.text}"
    </p>
  } else if @tested.has_failed {
    <Recall found={found}/>
  } else {
    <p class="alert success">"A pass holds nothing. Nor does it lift a hold from another test."</p>
  }
}

view RecallActions(found: Report) {
  var is_withdrawing = false

  fn download() {
    name = "recall-{words.code(store.current, found.inquiry.test.lot)}.csv"
    Files.download(File([papers.spreadsheet(store.current, found, reader.decimal_mark)], name))
  }

  <div class="row actions">
    <button on.click={download()}><Icon name={icons.download}/>"Download the list"</button>
    <button on.click={Window.print()}><Icon name={icons.printer}/>"Print"</button>
    <button class="ghost" on.click={@is_withdrawing = true}>"Withdraw the result"</button>
  </div>
  if @is_withdrawing {
    <WithdrawDialog found={found} on.close={@is_withdrawing = false}/>
  }
}

view Recall(found: Report) {
  live shown = List.filled_by(found.held.size, id => found.held[id] or found.sources.has(id))

  <dl class="stats">
    <div>
      <dt>"Buyers still to tell"</dt>
      <dd>"{found.by_buyer().count((_, lines) => not found.has_told(lines))}"</dd>
    </div>
    <div><dt>"Cartons to recall"</dt><dd>{found.cartons().with_commas()}</dd></div>
    <div><dt>"Stock on hold"</dt><dd>{kg(store.ledger.stock_of(found.held))}</dd></div>
    <div>
      <dt>"Possible sources"</dt>
      <dd>"{found.sources.count(id => not found.inquiry.has_ruled_out(id))}"</dd>
    </div>
  </dl>
  <TraceChart
    shown={@shown}
    shipped={found.held}
    standings={found.standings}
    label="What this test reaches"
    subject={found.inquiry.test.lot}
  />
  <section><h2>"Forward: buyers to tell"</h2><BuyerCards found={found}/></section>
  <div class="columns">
    <section id="sources"><h2>"Back: possible sources"</h2><Sources found={found}/></section>
    <section id="held-stock">
      <h2>"In the house: stock to set aside"</h2><HeldStock found={found}/>
    </section>
  </div>
}

view HeldStock(found: Report) {
  live ids = store.ledger.in_stock().filter(id => found.held[id])

  <p class="muted">
    if @ids.is_empty() {
      "None of the held fruit is still in stock."
    } else {
      "None of this may be used or shipped. It can be written off."
    }
  </p>
  <ul class="list">
    for id in @ids {
      (lot, left) = (store.lots[id], store.ledger.stock[id])
      <li>
        <LotLink id={id} tone={found.standings[id]}/>
        <div>{words.lot_title(store.current, id)}<small>{found.standings[id].label}</small></div>
        <div class="amount">
          <strong>{words.amount(lot, left, reader.decimal_mark)}</strong>
          if store.ledger.next_carton(id) is some(first) and lot.cartons_in(left) is some(count) {
            <small>"no. {words.carton_numbers(first, count)}"</small>
          }
        </div>
      </li>
    }
  </ul>
}
