// Lays out a graph that flows from left to right. A link that skips a column is given a lane of its
// own there, so that it never runs behind a card and seems to belong to it.
import random

pub const card_width = 134
pub const card_height = 58
pub const lane_height = 22

const column_gap = 52
const row_gap = 14
const margin = 16
const sweeps = 4

pub data Link { from: Size, to: Size } where from < to

// The middle of a card's or a lane's left edge.
pub data Point { x: Int, y: Int }

// Each link's route goes from its first card, through any lanes, to its last.
pub data Layout { cards: List<Point>, routes: List<List<Point>>, width: Int, height: Int }

// A card or a lane, with the cells that it's joined to on each side.
type Cell { column: Int, height: Int, y: Int = 0, left: List<Size> = [], right: List<Size> = [] }

// The cards from `first_end` on all go in the last column, and no link may start at one.
pub fn arrange(count: Size, links: [Link], first_end: Size) -> Layout {
  var cells =
    columns_of(count, links, first_end).map(column => Cell { column, height: card_height })
  var chains = List<List<Size>>()
  for link in links { chains.push(add_lanes(edit cells, link)) }

  last_column = cells.map(cell => cell.column).max() else 0
  cells = untangled(cells, last_column)
  top = cells.map(cell => cell.y - cell.height / 2).min() else 0
  bottom = cells.map(cell => cell.y + cell.height / 2).max() else 0
  points = cells.map(cell => Point { x: left_of(cell.column), y: margin + cell.y - top })
  Layout {
    cards: points[..count],
    routes: chains.map(chain => chain.map(cell => points[cell])),
    width: left_of(last_column) + card_width + margin,
    height: bottom - top + 2 * margin,
  }
}

fn left_of(column: Int) -> Int { margin + column * (card_width + column_gap) }

fn columns_of(count: Size, links: [Link], first_end: Size) -> List<Int> {
  var columns = List.filled(count, 0)
  push_right(edit columns, links)

  // A card moves up to the first one that carries its flow on, which keeps the links short.
  var next = List.filled(count, List<Size>())
  for link in links { next[link.from].push(link.to) }
  for card in reverse 0..count {
    onward = next[card].filter(other => not next[other].is_empty())
    if onward.map(other => columns[other]).min() is some(nearest) { columns[card] = nearest - 1 }
  }

  push_right(edit columns, links)
  last = columns.max() else 0
  for end in first_end..count { columns[end] = last }
  columns
}

// Moves each card to the right of all that link to it.
fn push_right(edit columns: List<Int>, links: [Link]) {
  for link in links.sorted_by(link => link.to) {
    columns[link.to] = max(columns[link.to], columns[link.from] + 1)
  }
}

// Returns the cells that the link passes through, with both ends.
fn add_lanes(edit cells: List<Cell>, link: Link) -> List<Size> {
  var chain: List<Size> = [link.from]
  for column in cells[link.from].column + 1..cells[link.to].column {
    chain.push(cells.size)
    cells.push(Cell { column, height: lane_height })
  }

  chain.push(link.to)
  for i in 1..chain.size {
    cells[chain[i - 1]].right.push(chain[i])
    cells[chain[i]].left.push(chain[i - 1])
  }

  chain
}

// Where the cells settle depends on where they start. A small graph can afford several starts, and
// keeps the tidiest. The seed is fixed, so that a graph always looks the same.
fn untangled(cells: [Cell], last_column: Int) -> List<Cell> {
  var rng = random.new(1), tries = List<List<Cell>>()
  for _ in 0..(1500 / (cells.size + 1)).clamp(1, 30) {
    var placed = cells.map(cell => Cell { ..cell, y: rng.below(1000) })
    for _ in 0..sweeps {
      for column in 0..=last_column { settle(edit placed, column, follows_left: true) }
      for column in reverse 0..last_column { settle(edit placed, column, follows_left: false) }
    }

    tries.push(placed)
  }

  tries.min_by(placed => untidiness(placed)) else panic("there's always one try")
}

// Steep links count for the most, since they cross the most others.
fn untidiness(cells: [Cell]) -> Int {
  cells.sum(cell => cell.right.sum(other => (cells[other].y - cell.y).pow(2)))
}

// Moves a column's cells as near as they can get to being level with their neighbors on one side.
fn settle(edit cells: List<Cell>, column: Int, follows_left: Bool = true) {
  var wishes = List<(Int, Size)>(), loners = List<Size>()
  for id, cell in cells {
    if cell.column != column { continue }
    uses_left = cell.right.is_empty() or (follows_left and not cell.left.is_empty())
    neighbors = if uses_left { cell.left } else { cell.right }
    if neighbors.is_empty() {
      loners.push(id)
    } else {
      wishes.push((neighbors.sum(other => cells[other].y) / neighbors.size, id))
    }
  }

  wishes.sort()
  for id in loners { wishes.push((wishes.last()?.0 else 0, id)) }
  levels = spread(wishes.map(wish => wish.0), wishes.map(wish => cells[wish.1].height))
  for i, (_, id) in wishes { cells[id].y = levels[i] }
}

// Crowded cells could be pushed down or up. Halfway between the two keeps them apart and centered.
fn spread(wanted: [Int], heights: [Int]) -> List<Int> {
  var down: List<Int> = copy wanted, up: List<Int> = copy wanted
  for i in 1..wanted.size {
    down[i] = max(down[i], down[i - 1] + (heights[i - 1] + heights[i]) / 2 + row_gap)
  }

  for i in reverse 1..wanted.size {
    up[i - 1] = min(up[i - 1], up[i] - (heights[i - 1] + heights[i]) / 2 - row_gap)
  }

  List.filled_by(wanted.size, i => (down[i] + up[i]).floor_div(2))
}
