import ../rules/fixtures { family, late, shipment }
import ../rules/lineage { descendants_of }

test "ribbons join the lots that are shown, and add up a buyer's shipments" {
  var shipping = family()
  for lot in [6, 6, 7, 8] { shipping.ship(shipment(lot, 200)) }
  shown = descendants_of(shipping.lots, 0)
  drawn = draw(shipping, shown, shown)
  expect drawn.ribbons.map(ribbon => (ribbon.from, ribbon.to, ribbon.grams)) == [
    (:lot(0), :lot(3), 600),
    (:lot(0), :lot(4), 400),
    (:lot(3), :lot(5), 1),
    (:lot(5), :lot(6), 1000),
    (:lot(4), :lot(7), 400),
    (:lot(6), :buyer(0), 400),
    (:lot(7), :buyer(0), 200),
  ]
  expect drawn.ribbons.map(ribbon => ribbon.width) == [12.0, 8.0, 2.5, 20.0, 8.0, 8.0, 4.0]
  expect drawn.cards.last()?.cartons == 6
  for ribbon in drawn.ribbons {
    expect ribbon.route.first() == drawn.cards.first_where(card => card.node == ribbon.from)?.at
    expect ribbon.route.last() == drawn.cards.first_where(card => card.node == ribbon.to)?.at
  }
}

test "a ribbon runs from one card's right edge, along its lane, to the other's left edge" {
  route: List<Point> = [Point { x: 0, y: 10 }, Point { x: 186, y: 50 }, Point { x: 372, y: 20 }]
  ribbon = Ribbon { from: :lot(0), to: :lot(1), grams: 1, width: 1.0, route }
  expect ribbon.path() == "M134 10C160 10 160 50 186 50h134C346 50 346 20 372 20"
}

test "a late ingredient is drawn to the left of its batch, in one ribbon, even with no weight" {
  var tipped = family()
  for grams in [100, 200] { tipped.tip_back_late(late(9, 3, grams: grams)) }
  tipped.tip_back_late(late(8, 3))
  shown = List.filled_by(10, id => id is 3 | 4 | 8 | 9)
  drawn = draw(tipped, shown, shown)
  expect drawn.ribbons.map(ribbon => (ribbon.from, ribbon.to, ribbon.grams)) == [
    (:lot(9), :lot(3), 180), (:lot(8), :lot(3), 0), (:lot(9), :lot(4), 120), (:lot(8), :lot(4), 0),
  ]
  expect drawn.ribbons.all(ribbon => ribbon.route[0].x < ribbon.route[1].x and ribbon.width >= 2.5)
}
