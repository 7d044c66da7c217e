// The picture of how fruit went from growers, through the house, to buyers.
import page
import viewport
import extra/zoomable { Zoom, Zoomable }
import ../reader { kg }
import ../rules/records { BuyerId, LotId }
import ../rules/standing { Standing }
import ../store
import ../words
import ./graph { Graph, Node, Ribbon, Spotlight }
import ./layout { card_height, card_width }

// Past this, the picture is too fine to follow, and slow to lay out.
const most_lots_drawn = 400

// A card that's drawn this many pixels wide can be read.
const readable_width = 120.0

// The chart for a screen that also lists its lots. The flags are as for `graph.draw`.
pub view TraceChart(
  shown: [Bool],
  shipped: [Bool],
  standings: [Standing],
  label: Str,
  subject: LotId,
  current: LotId? = none,
) {
  live count = shown.count(is_shown => is_shown)

  if @count > most_lots_drawn {
    <p class="alert">
      "This reaches {@count.with_commas()} lots, which is too many to draw. The lists below are complete."
    </p>
  } else {
    <FlowChart
      drawn={graph.draw(store.ledger, shown, shipped)}
      standings={standings}
      label={label}
      subject={subject}
      current={current}
    />
  }
}

// `on.point` has the node that the pointer or the focus is on. A phone starts close up on the lot
// that's the `subject`.
pub view FlowChart(
  drawn: Graph,
  standings: [Standing],
  label: Str,
  subject: LotId? = none,
  current: LotId? = none,
  spotlight: Spotlight? = none,
  on.point: Node?,
) {
  var zoom = Zoom()
  live is_phone = viewport.width <= 640 or viewport.height <= 480
  live close_on = if @is_phone { subject } else { none }

  // The subject may have moved when this changes.
  live framing = @close_on.map(
    id => (
      id,
      viewport.width,
      drawn.width,
      drawn.height,
      drawn.cards.first_where(card => card.node == :lot(id))?.at,
    )
  )

  task start_close_up {
    restart on @framing

    await next_draw()
    @zoom = if @close_on is some(id) { close_up(id) else Zoom() } else { Zoom() }
  }

  fn is_faded(ends: [Node]) -> Bool { spotlight is some(light) and not light.lights(ends) }

  <figure class="chart">
    <Zoomable
      label={label}
      zoom={edit @zoom}
      most={max(4.0, F64(max(drawn.width, drawn.height)) / 250.0)}
    >
      <svg
        class="picture"
        viewBox="0 0 {drawn.width} {drawn.height}"
        width={drawn.width}
        height={drawn.height}
      >
        for i, ribbon in drawn.ribbons key i {
          <path
            class="ribbon tone-{tone(ribbon, standings).name}"
            class.faded={is_faded([ribbon.from, ribbon.to])}
            d={ribbon.path()}
            stroke-width={ribbon.width}
          >
            <title>"{name(ribbon.from)} to {name(ribbon.to)}"</title>
          </path>
        }
        for card in drawn.cards key card.node {
          <g
            transform="translate({card.at.x} {card.at.y - card_height / 2})"
            class.faded={is_faded([card.node])}
            on.pointerenter={on.point(card.node)}
            on.pointerleave={on.point(none)}
            on.focusin={on.point(card.node)}
            on.focusout={on.point(none)}
          >
            match card.node {
              :lot(id) => <LotCard id={id} tone={standings[id]} is_current={current == id}/>
              :buyer(id) => <BuyerCard id={id} cartons={card.cartons}/>
            }
          </g>
        }
      </svg>
    </Zoomable>
    <figcaption>
      for key_tone in Standing.all.reversed() if has_tone(drawn, standings, key_tone) {
        <span><i class="swatch tone-{key_tone.name}"></i>{key_tone.label}</span>
      }
      <span><svg viewBox="0 0 12 12" width="12" height="12"><Leaf/></svg>"Organic"</span>
      <span>"A wider ribbon is more fruit"</span>
    </figcaption>
  </figure>
}

// Measures the lot's card against the picture, so it doesn't matter how that's zoomed now.
fn close_up(id: LotId) -> Zoom? {
  card = try page.rect(".chart a[href='/lots/{id + 1}']")
  (zoomed, fitted) =
    (try page.rect(".chart .zoomable-picture"), try page.rect(".chart .zoomable-fit"))
  Zoom(
    scale: readable_width / (card.width * fitted.width / zoomed.width),
    x: (card.x + card.width / 2.0 - zoomed.x) / zoomed.width,
    y: (card.y + card.height / 2.0 - zoomed.y) / zoomed.height,
  )
}

view LotCard(id: LotId, tone: Standing, is_current: Bool) {
  lot = store.lots[id]

  // Without the group round it, the link would be an HTML one, which a picture doesn't draw.
  <g>
    <a
      class="node tone-{tone.name}"
      href="/lots/{id + 1}"
      aria-current={if is_current { "page" }}
      aria-label="{name(:lot(id))}: {tone.label}"
    >
      <rect width={card_width} height={card_height} rx="7"/>
      <text class="code" x="10" y="19">{name(:lot(id))}</text>
      <text x="10" y="35">{shorten(words.lot_title(store.current, id))}</text>
      <text class="figure" x="10" y="50">{kg(lot.grams)}</text>
      if lot.is_organic() { <g transform="translate({card_width - 21} 8)"><Leaf/></g> }
    </a>
  </g>
}

view BuyerCard(id: BuyerId, cartons: Int) {
  buyer = store.current.buyers[id]

  <g class="node buyer">
    <rect width={card_width} height={card_height} rx="7"/>
    <text class="name" x="10" y="19">{shorten(buyer.name, most: 16)}</text>
    <text x="10" y="35">{shorten(buyer.place)}</text>
    <text class="figure" x="10" y="50">{words.cartons(cartons)}</text>
  </g>
}

view Leaf() { <path class="leaf" d="M0 12C0 4 4 0 12 0C12 8 8 12 0 12Z"/> }

fn name(node: Node) -> Text {
  match node {
    :lot(id) => words.code(store.current, id)
    :buyer(id) => store.current.buyers[id].name
  }
}

// A ribbon takes its color from the lot whose fruit it carries.
fn tone(ribbon: Ribbon, standings: [Standing]) -> Standing {
  :lot(id) = ribbon.from else panic("nothing flows out of a buyer")
  standings[id]
}

fn has_tone(drawn: Graph, standings: [Standing], wanted: Standing) -> Bool {
  drawn.cards.any(card => card.node is :lot(id) and standings[id] == wanted)
}

// SVG's text neither wraps nor clips.
fn shorten(text: Str, most: Int = 20) -> Text {
  if text.char_count() <= most { return text }
  var short = ""
  for character in text.chars {
    if short.char_count() == most - 1 { break }
    short.push_char(character)
  }

  "{short}…"
}
