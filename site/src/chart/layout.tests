test "a link that skips a column goes round the card there" {
  layout =
    arrange(3, [Link { from: 0, to: 1 }, Link { from: 1, to: 2 }, Link { from: 0, to: 2 }], 2)
  expect layout.cards.map(card => card.x) == [16, 202, 388]
  expect layout.routes.map(route => route.size) == [2, 2, 3]
}

expect arrange(0, [], 0).cards == []

test "nothing overlaps or leaves the picture, and links join their own cards" (
  pairs: List<(u8, u8)>,
) {
  var links = List<Link>()
  for (a, b) in pairs {
    if a % 10 < b % 12 { links.push(Link { from: a % 10, to: b % 12 }) }
  }

  layout = arrange(12, links, 10)
  for i, card in layout.cards {
    expect card.y >= card_height / 2 and card.y + card_height / 2 <= layout.height
    expect card.x + card_width <= layout.width
    expect layout.cards[..i].all(
      other => other.x != card.x or (other.y - card.y).abs() > card_height
    )
  }

  for i, route in layout.routes {
    expect route.first() == layout.cards[links[i].from]
      and route.last() == layout.cards[links[i].to]
    for lane in route[1..route.size - 1] {
      clearance = (card_height + lane_height) / 2
      expect layout.cards.all(card => card.x != lane.x or (card.y - lane.y).abs() > clearance)
    }
  }
}
