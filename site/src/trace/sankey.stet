// Lays out a flow diagram from left to right. It knows nothing about wine or about the page.

pub const node_width = 138.0
pub const caption_height = 34.0

const least_width = 1240.0
const least_column_gap = 70.0
const row_gap = 8.0
const margin = 10.0

// A five-liter top-up has to be visible beside a whole tank.
const least_thickness = 1.5

// A node that `is_final` goes in the last column.
pub data Node { id: Size, amount: F64, is_final: Bool = false }
pub data Link { from: Size, to: Size, amount: F64 }

pub data Point { x: F64, y: F64 }

// A node's band, which has room above it for a caption.
pub data Band { node: Node, x: F64, y: F64, height: F64 }

// `points` run along the ribbon's top edge.
pub data Ribbon { link: Link, points: List<Point>, thickness: F64 }
pub data Diagram { width: F64, height: F64, bands: List<Band>, ribbons: List<Ribbon> }

// A place in a column. One that has no node lets a ribbon by, so that no ribbon crosses a band.
type Slot {
  node: Node?,
  column: Int,
  amount: F64,
  y: F64 = 0.0,
  height: F64 = 0.0,
  neighbors: List<Size> = [],
}

// Each link's route is the slots that it goes through, one in each column.
type Grid { slots: List<Slot>, routes: List<List<Size>> = [], column_count: Int }

// The links mustn't form a cycle, and each has to join two of the nodes.
pub fn lay_out(nodes: [Node], links: [Link]) -> Diagram {
  var grid = Grid.of(nodes, links)

  // The fullest column's bands add up to this, so a busy picture gets more room than a simple one.
  band_height = min(80.0 + 8.0 * F64(nodes.size), 480.0)
  scale = band_height / grid.tallest(slot => slot.amount)
  thicknesses = links.map(link => max(link.amount * scale, least_thickness))
  grid.set_heights(scale, thicknesses)
  height = grid.tallest(slot => slot.room_above() + slot.height)
  grid.settle(height)

  width = max(least_width, F64(grid.column_count) * (node_width + least_column_gap))
  pitch = (width - node_width - 2.0 * margin) / F64(max(grid.column_count - 1, 1))
  bands = grid.slots.filter_map(slot => Band {
    node: try slot.node,
    x: slot.left(pitch),
    y: slot.y,
    height: slot.height,
  })

  Diagram {
    width,
    height: height + 2.0 * margin,
    bands,
    ribbons: grid.ribbons(links, thicknesses, pitch),
  }
}

fn Slot.room_above(self) -> F64 {
  row_gap + if @node is none { 0.0 } else { caption_height }
}

fn Slot.middle(self) -> F64 { @y + @height / 2.0 }
fn Slot.left(self, pitch: F64) -> F64 { margin + F64(@column) * pitch }

// Puts each node one column to the right of the furthest that feeds it.
fn columns_of(nodes: [Node], links: [Link]) -> Map<Size, Int> {
  var columns = Map.of(nodes, node => (node.id, 0))
  loop {
    var has_moved = false
    for link in links {
      if columns[link.to] > columns[link.from] { continue }
      columns[link.to] = columns[link.from] + 1
      has_moved = true
    }

    if not has_moved { return columns }
  }
}

fn Grid.of(nodes: [Node], links: [Link]) -> Grid {
  columns = columns_of(nodes, links)
  last = columns.values().max() else 0
  var grid = Grid { slots: [], column_count: last + 1 }, slot_of = Map<Size, Size>()
  for node in nodes {
    slot_of[node.id] = grid.slots.size
    column = if node.is_final { last } else { columns[node.id] }
    grid.slots.push(Slot { node, column, amount: node.amount })
  }

  for link in links {
    grid.add_route(slot_of[link.from], slot_of[link.to], link.amount)
  }

  grid
}

fn Grid.add_route(edit self, from: Size, to: Size, amount: F64) {
  var route: List<Size> = [from]
  for column in @slots[from].column + 1..@slots[to].column {
    route.push(@slots.size)
    @slots.push(Slot { node: none, column, amount })
  }

  route.push(to)
  for at in 1..route.size {
    @slots[route[at - 1]].neighbors.push(route[at])
    @slots[route[at]].neighbors.push(route[at - 1])
  }

  @routes.push(route)
}

fn Grid.tallest(self, measure: fn(Slot) -> F64) -> F64 {
  var totals = List.filled(@column_count, 0.0), most = 0.0
  for slot in @slots {
    totals[slot.column] += measure(slot)
    most = max(most, totals[slot.column])
  }

  most
}

// Thin ribbons are drawn thicker than their amounts, so a slot may have to grow to fit them.
fn Grid.set_heights(edit self, scale: F64, thicknesses: [F64]) {
  var arriving = List.filled(@slots.size, 0.0), leaving = List.filled(@slots.size, 0.0)
  for link, route in @routes {
    for at in 1..route.size {
      leaving[route[at - 1]] += thicknesses[link]
      arriving[route[at]] += thicknesses[link]
    }
  }

  for at, edit slot in @slots {
    slot.height = max(slot.amount * scale, max(arriving[at], leaving[at]))
  }
}

// Sweeps to and fro, moving each slot toward its neighbors, which untangles most ribbons.
fn Grid.settle(edit self, height: F64) {
  var columns = List.filled(@column_count, List<Size>())
  for at, slot in @slots { columns[slot.column].push(at) }
  for column in columns { @stack(column, height) }
  for _ in 0..8 {
    for column in columns { @follow_neighbors(column, height) }
    for column in reverse columns { @follow_neighbors(column, height) }
  }
}

fn Grid.follow_neighbors(edit self, column: [Size], height: F64) {
  for at in column {
    var pull = 0.0, total = 0.0
    for neighbor in @slots[at].neighbors {
      weight = min(@slots[at].height, @slots[neighbor].height).sqrt()
      pull += weight * (@slots[neighbor].middle() - @slots[at].middle())
      total += weight
    }

    if total > 0.0 { @slots[at].y += pull / total }
  }

  @stack(column.sorted_by(at => @slots[at].middle()), height)
}

// Pushes slots apart. Going only downward would make the picture sag, so this takes the mean of
// pushing down and pushing up.
fn Grid.stack(edit self, column: [Size], height: F64) {
  var packed = List<F64>(), used = 0.0
  for at in column {
    packed.push(used + @slots[at].room_above())
    used += @slots[at].room_above() + @slots[at].height
  }

  // A slot's slack is how far it is below its packed place. None overlap if that never decreases.
  var down = List.filled_by(column.size, row => @slots[column[row]].y - packed[row])
  var up = copy down
  for row in 1..column.size { down[row] = max(down[row], down[row - 1]) }
  for row in reverse 1..column.size { up[row - 1] = min(up[row - 1], up[row]) }
  for row, at in column {
    @slots[at].y = packed[row] + max(0.0, min((down[row] + up[row]) / 2.0, height - used))
  }
}

// Ribbons meet a slot in the order of their other ends, so that they don't cross there.
fn Grid.ribbons(self, links: [Link], thicknesses: [F64], pitch: F64) -> List<Ribbon> {
  starts = @ports(thicknesses, route => (route[0], route[1]))
  ends = @ports(thicknesses, route => (route[route.size - 1], route[route.size - 2]))
  List.filled_by(links.size, at => {
    route = @routes[at]
    var points: List<Point> = [
      Point { x: @slots[route[0]].left(pitch) + node_width, y: starts[at] },
    ]
    for passed in route[1..route.size - 1] {
      (x, y) = (@slots[passed].left(pitch), @slots[passed].y)
      points.extend([Point { x, y }, Point { x: x + node_width, y }])
    }

    points.push(Point { x: @slots[route[route.size - 1]].left(pitch), y: ends[at] })
    Ribbon { link: links[at], points, thickness: thicknesses[at] }
  })
}

// Where each route meets the slot at one of its ends. `end` gives that slot and the one next to it.
fn Grid.ports(self, thicknesses: [F64], end: fn([Size]) -> (Size, Size)) -> List<F64> {
  pairs = @routes.map(route => end(route))
  var next_free = @slots.map(slot => slot.y), found = List.filled(pairs.size, 0.0)
  for link in List.filled_by(pairs.size, at => at).sorted_by(at => @slots[pairs[at].1].middle()) {
    found[link] = next_free[pairs[link].0]
    next_free[pairs[link].0] += thicknesses[link]
  }

  found
}

// The SVG path of a stripe along a ribbon, between two fractions of its thickness.
pub fn Ribbon.stripe(self, from: F64, to: F64) -> Text {
  "M{edge(@points, from * @thickness)} L{edge(@points.reversed(), to * @thickness)} Z"
}

fn edge(points: [Point], drop: F64) -> Text {
  var path = pair(points[0].x, points[0].y + drop)
  for at in 1..points.size {
    (a, b) = (points[at - 1], points[at])
    halfway = (a.x + b.x) / 2.0
    path.add(" C{pair(halfway, a.y + drop)} {pair(halfway, b.y + drop)} {pair(b.x, b.y + drop)}")
  }

  path
}

fn pair(x: F64, y: F64) -> Text { "{x.to_fixed(1)},{y.to_fixed(2)}" }
