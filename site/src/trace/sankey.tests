const slop = 0.001

type Id = Size where it < 8

fn Diagram.band(self, id: Size) -> Band {
  @bands.first_where(band => band.node.id == id) else panic("no such band")
}

fn Band.holds(self, y: F64, thickness: F64) -> Bool {
  @y - slop <= y and y + thickness <= @y + @height + slop
}

test "ribbons are as thick as their amounts, and a final node goes last" {
  nodes = [
    Node { id: 0, amount: 100.0 },
    Node { id: 1, amount: 75.0 },
    Node { id: 2, amount: 75.0 },
    Node { id: 3, amount: 25.0, is_final: true },
  ]
  links = [
    Link { from: 0, to: 1, amount: 75.0 },
    Link { from: 1, to: 2, amount: 75.0 },
    Link { from: 0, to: 3, amount: 25.0 },
  ]
  diagram = lay_out(nodes, links)
  expect diagram.ribbons.map(ribbon => ribbon.thickness.to_fixed(1)) == ["84.0", "84.0", "28.0"]
  expect diagram.band(3).x == diagram.band(2).x
}

test "no bands overlap, and each ribbon joins its own two" (pairs: List<(Id, Id, u8)>) {
  links =
    pairs.filter(it => it.0 < it.1).map(it => Link { from: it.0, to: it.1, amount: F64(it.2) })
  diagram = lay_out(List.filled_by(8, id => Node { id, amount: 100.0 }), links)
  for a in diagram.bands {
    expect a.y >= caption_height and a.y + a.height <= diagram.height
    for b in diagram.bands {
      if a.node.id != b.node.id and a.x == b.x and a.y <= b.y {
        expect a.y + a.height + caption_height <= b.y
      }
    }
  }

  for ribbon in diagram.ribbons {
    (from, to) = (diagram.band(ribbon.link.from), diagram.band(ribbon.link.to))
    (start, end) = (ribbon.points[0], ribbon.points[ribbon.points.size - 1])
    expect start.x == from.x + node_width and end.x == to.x and start.x < end.x
    expect from.holds(start.y, ribbon.thickness) and to.holds(end.y, ribbon.thickness)
  }
}
