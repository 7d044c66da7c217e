// One lot, with its ancestors and its descendants.
import icons { Icon }
import ../chart/flow_chart { TraceChart }
import ../forms/marking_dialog { MarkingDialog }
import ../parts/consignments { ConsignmentTable }
import ../parts/lost_label { LostLabel }
import ../parts/tags { HoldBadge, LotLink, OrganicBadge }
import ../reader { kg }
import ../recall/alerts { WhyHeld }
import ../rules/lineage
import ../rules/records { GrowerId, LotId }
import ../rules/shares { Share }
import ../shell { Missing, Shell }
import ../store
import ../words

view LotScreen(number: Int) at "/lots/{number}" in Shell {
  if 1 <= number <= store.lots.size { <LotPage id={number - 1}/> } else { <Missing what="lot"/> }
}

view LotPage(id: LotId) {
  live ancestors = lineage.ancestors_of(store.ledger.lots, id)
  live descendants = lineage.descendants_of(store.ledger.lots, id)
  live family = List.filled_by(store.lots.size, other => @ancestors[other] or @descendants[other])

  <LotHeader id={id}/>
  <WhyHeld lot={id}/>
  <LotFigures id={id}/>
  <LostLabel id={id}/>
  <TraceChart
    shown={@family}
    shipped={@descendants}
    standings={store.standings}
    label="Ancestors and descendants"
    subject={id}
    current={id}
  />
  <div class="columns">
    <section id="ancestors">
      <h2>"Where it came from"</h2>
      <Origin id={id}/>
      <Relatives
        ids={others(@ancestors, id)}
        fractions={shares.within(store.ledger.lots, id)}
        phrase="of this lot"
      />
    </section>
    <section id="descendants">
      <h2>"What it went into"</h2>
      later = others(@descendants, id)
      <p class="muted">
        if later.is_empty() {
          "No other lot has been made from this one."
        } else {
          "A hold on this lot reaches every one of these. The shares are estimates, which suppose even mixing."
        }
      </p>
      <Relatives
        ids={later}
        fractions={shares.of_source(store.ledger.lots, id)}
        phrase="from this lot"
      />
    </section>
  </div>
  <section>
    <h2>"Who received it"</h2>
    <ConsignmentTable
      consignments={store.ledger.consignments.filter(sent => @descendants[sent.lot])}
      label="Shipped cartons"
      empty="None of this fruit has been shipped."
    />
  </section>
}

fn others(flags: [Bool], id: LotId) -> List<LotId> {
  lineage.flagged(flags).filter(other => other != id)
}

view LotHeader(id: LotId) {
  live lot = store.lots[id]
  live code = words.code(store.current, id)

  <title>"{@code} · Trace Book"</title>
  <header>
    <hgroup>
      <h1>"Lot {@code}"</h1>
      <p class="row">
        "{words.lot_title(store.current, id)} · {@lot.date}"
        if @lot.is_organic() { <OrganicBadge/> }
        if @lot.label.is_lost() { <span class="badge warning">"No longer organic"</span> }
        if store.held[id] { <HoldBadge/> }
      </p>
    </hgroup>
    <LotActions id={id}/>
  </header>
}

view LotActions(id: LotId) {
  live number = id + 1

  <div class="row actions">
    if store.ledger.stock[id] > 0 {
      if store.held[id] {
        <a class="button" href="/record/step?lot={@number}&kind=write_off">"Write off"</a>
      } else if store.lots[id].carton_grams is none {
        <a class="button" href="/record/step?lot={@number}">"Sort"</a>
        <a class="button" href="/record/step?lot={@number}&kind=blend">"Blend"</a>
        <a class="button" href="/record/step?lot={@number}&kind=box">"Box"</a>
      } else {
        <a class="button" href="/record/shipment?lot={@number}">"Ship"</a>
        <a class="button" href="/record/step?lot={@number}&kind=tip_back">"Tip back"</a>
      }
    }
    if store.lots[id].origin is :made(_, _) {
      <a class="button" href="/record/late?lot={@number}">"A late tip back"</a>
    }
    if store.lots[id].origin is :delivered(grower, _) and not store.lots[id].is_organic() {
      <MarkButton id={id} grower={grower}/>
    }
    <a class="button" href="/record/test?lot={@number}">
      <Icon name={icons.flask_conical}/>"Record a test"
    </a>
  </div>
}

view MarkButton(id: LotId, grower: GrowerId) {
  var is_asking = false

  <button on.click={@is_asking = true}><Icon name={icons.leaf}/>"Mark as organic"</button>
  if @is_asking {
    <MarkingDialog lot={id} grower={store.current.growers[grower]} on.close={@is_asking = false}/>
  }
}

view LotFigures(id: LotId) {
  live lot = store.lots[id]
  live left = store.ledger.stock[id]
  live shipped = store.ledger.consignments.filter(sent => sent.lot == id).sum(sent => sent.grams)

  <dl class="stats">
    for (term, grams) in [
      ("Weight", Int(@lot.grams)),
      ("Used in steps", @lot.grams - @shipped - @left),
      ("Shipped", @shipped),
      ("Left", @left),
    ]
        key term {
      <div>
        <dt>{term}</dt>
        <dd>{kg(grams)}</dd>
        if @lot.cartons_in(grams) is some(count) { <dd>{words.cartons(count)}</dd> }
      </div>
    }
  </dl>
}

view Origin(id: LotId) {
  <p class="muted">
    match store.lots[id].origin {
      :delivered(
        grower, note,
      ) => "Delivered by {words.grower(store.current.growers[grower])}. {note}"
      :made(
        _, step,
      ) => "{words.step_now(store.current, step, store.lots[id].inputs, reader.decimal_mark)} {store.ledger.steps[step].note}"
    }
  </p>

  :made(_, step) = store.lots[id].origin else return
  tips = store.ledger.late_tip_backs.filter(tip => store.lots[tip.batch].is_output_of(step))

  for i, tip in tips key i {
    <p>
      <span class="badge warning">"Late tip back"</span>
      " {words.tipped(store.current, tip, reader.decimal_mark)}, recorded on {tip.reason.date}: {tip.reason.text}"
    </p>
  }
}

view Relatives(ids: [LotId], fractions: [Share], phrase: Str) {
  <ul class="list">
    for id in ids {
      <li>
        <LotLink id={id}/>
        <div>{words.lot_title(store.current, id)}</div>
        <span class="muted">"{shares.percent(fractions[id])} {phrase}"</span>
        <span class="share wide-only">
          <i style.width="{(fractions[id] else 0.0) * 100.0}%"></i>
        </span>
      </li>
    }
  </ul>
}
