// Turns part of the ledger into the cards and ribbons of a flow chart.
import ../rules/ledger { Ledger }
import ../rules/lineage
import ../rules/lots { Lot }
import ../rules/records { BuyerId, LotId }
import ./layout { Link, Point, card_width }

pub type Node = lot(LotId) | buyer(BuyerId)

// `cartons` is how many a buyer got from the lots whose shipments are drawn.
pub data Card { node: Node, at: Point, cartons: Int }
pub data Ribbon { from: Node, to: Node, grams: Int, width: F64, route: List<Point> }
pub data Graph { cards: List<Card>, ribbons: List<Ribbon>, width: Int, height: Int }

// The thinnest ribbon stays easy to see, since the smallest share matters as much as any.
const thinnest = 2.5
const thickest = 20.0

// Draws the lots that are `shown`, and the buyers of those that are also flagged in `shipped`.
pub fn draw(ledger: Ledger, shown: [Bool], shipped: [Bool]) -> Graph {
  var places = Map<Node, Size>(), flows = Map<(Node, Node), Int>(), cartons = Map<Node, Int>()
  for id in lineage.in_order(ledger.lots) {
    if not shown[id] { continue }
    lot = ledger.lots[id]
    add_card(edit places, :lot(id))
    for input in lot.inputs {
      if shown[input.lot] {
        flows.get_or_insert((:lot(input.lot), :lot(id)), 0) += part_for(ledger, lot, input.grams)
      }
    }
  }

  first_buyer = places.size
  for sent in ledger.consignments {
    if not (shown[sent.lot] and shipped[sent.lot]) { continue }
    add_card(edit places, :buyer(sent.buyer))
    flows.get_or_insert((:lot(sent.lot), :buyer(sent.buyer)), 0) += sent.grams
    cartons.get_or_insert(:buyer(sent.buyer), 0) += sent.cartons
  }

  links = flows.keys()
    .map(((from, to)) => Link { from: place_of(places, from), to: place_of(places, to) })
  arranged = layout.arrange(places.size, links, first_buyer)
  Graph {
    cards: places.map((node, place) => Card {
      node,
      at: arranged.cards[place],
      cartons: cartons.get(node) else 0,
    }),
    ribbons: ribbons_for(flows, arranged.routes),
    width: arranged.width,
    height: arranged.height,
  }
}

fn add_card(edit places: Map<Node, Size>, node: Node) {
  next = places.size
  if not places.has(node) { places[node] = next }
}

fn place_of(places: Map<Node, Size>, node: Node) -> Size {
  places.get(node) else panic("each end of a flow has a card")
}

// A step's input is shared among its outputs by their weights.
fn part_for(ledger: Ledger, output: Lot, grams: Int) -> Int {
  :made(_, step) = output.origin else panic("only a step's outputs have inputs")
  Int(i128(grams) * output.grams / ledger.steps[step].grams_out())
}

fn ribbons_for(flows: Map<(Node, Node), Int>, routes: [List<Point>]) -> List<Ribbon> {
  heaviest = max(flows.values().max() else 0, 1)
  var ribbons = List<Ribbon>()
  for (from, to), grams in flows {
    width = max(thinnest, thickest * F64(grams) / F64(heaviest))
    ribbons.push(Ribbon { from, to, grams, width, route: routes[ribbons.size] })
  }

  ribbons
}

// Returns the ribbon's middle line as an SVG path. It curves between columns, and is level in them.
pub fn Ribbon.path(self) -> Text {
  var drawn = "M{@route[0].x + card_width} {@route[0].y}"
  for i in 1..@route.size {
    (start, end) = (@route[i - 1], @route[i])
    middle = (start.x + card_width + end.x) / 2
    drawn.add("C{middle} {start.y} {middle} {end.y} {end.x} {end.y}")
    if i < @route.size - 1 { drawn.add("h{card_width}") }
  }

  drawn
}

// A node with all that flowed into it, and the same node with all that it flowed into.
pub type Spotlight { upstream: Set<Node>, downstream: Set<Node> }

pub fn Spotlight.new(ledger: Ledger, node: Node) -> Spotlight {
  var upstream = Set.of([node]), downstream = Set.of([node])
  match node {
    :lot(id) => {
      below = lineage.descendants_of(ledger.lots, id)
      add_lots(edit downstream, below)
      add_lots(edit upstream, lineage.ancestors_of(ledger.lots, id))
      for sent in ledger.consignments {
        if below[sent.lot] { downstream.add(:buyer(sent.buyer)) }
      }
    }
    :buyer(id) => for sent in ledger.consignments {
      if sent.buyer == id {
        add_lots(edit upstream, lineage.ancestors_of(ledger.lots, sent.lot))
      }
    }
  }

  Spotlight { upstream, downstream }
}

// A ribbon that goes from upstream straight to downstream has passed the node by, so it isn't lit.
pub fn Spotlight.lights(self, ends: [Node]) -> Bool {
  ends.all(end => @upstream.has(end)) or ends.all(end => @downstream.has(end))
}

fn add_lots(edit nodes: Set<Node>, flags: [Bool]) {
  for id in lineage.flagged(flags) { nodes.add(:lot(id)) }
}
