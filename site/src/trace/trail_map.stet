// A trail, drawn as rivers of wine that run from the fields on the left to bottles on the right.
import locale
import extra/zoomable { Zoom, Zoomable }
import ../parts/colors
import ../parts/vessel_art { layers }
import ../rules/history { History, Stop }
import ../rules/trail { Direction, Trail }
import ../store
import ../words
import ./sankey { Band, Diagram, Link, Node, Ribbon, caption_height, node_width }

// A barrel's twelve top-ups from one keg make one link. Losses aren't drawn.
fn diagram_of(history: History, trail: Trail) -> Diagram {
  var totals = Map<(Size, Size), F64>()
  for at, flow in history.flows {
    if flow.to is some(to) and trail.carried[at] > 0.0 {
      totals.get_or_insert((flow.from, to), 0.0) += trail.carried[at]
    }
  }

  var nodes = List<Node>()
  for id, amount in trail.liters_by_stop(history) {
    if amount > 0.0 {
      nodes.push(Node { id, amount, is_final: history.stops[id].place is :bottles(_) })
    }
  }

  sankey.lay_out(nodes, totals.map((ends, amount) => Link { from: ends.0, to: ends.1, amount }))
}

// On a phone, a stop's map would be too small to read, so it opens zoomed in on that stop.
fn opening_zoom(diagram: Diagram, start: Size?, window_width: F64) -> Zoom {
  if window_width >= 640.0 { return Zoom() }
  band = diagram.bands.first_where(it => it.node.id == start) else return Zoom()
  scale = diagram.width / window_width
  edge = 0.5 / scale
  Zoom(scale, max(edge, min((band.x + node_width / 2.0) / diagram.width, 1.0 - edge)))
}

// Years of top-ups would bury the rest, so a map with more flows than this starts without them.
const most_flows = 150

// With no `start`, it maps the whole book.
pub view TrailMap(start: Size?, direction: Direction = :both) {
  var with_top_ups =
    Trail.through(store.history, start, :both).carried.count(liters => liters > 0.0) <= most_flows

  <div class="row">
    <label>
      <input type="checkbox" role="switch" checked={edit @with_top_ups}/>"Follow top-ups"
    </label>
    if start is not none {
      <small class="muted end">
        "The liters count only wine that passed through the outlined stop."
      </small>
    }
  </div>
  <Picture
    key="{direction.name} {@with_top_ups}"
    trail={Trail.through(store.history, start, direction, @with_top_ups)}
  />
}

view Picture(trail: Trail) {
  live diagram = diagram_of(store.history, trail)
  var zoom = opening_zoom(@diagram, trail.start, F64(Window.size().0))

  <Zoomable
    label="Map of the wine's journey"
    zoom={edit @zoom}
    most={max(8.0, @diagram.width / 150.0)}
  >
    <svg
      class="map"
      viewBox="0 0 {@diagram.width} {@diagram.height}"
      width={@diagram.width}
      height={@diagram.height}
    >
      for ribbon in @diagram.ribbons key "{ribbon.link.from}-{ribbon.link.to}" {
        <River ribbon={ribbon}/>
      }
      for band in @diagram.bands key band.node.id {
        <StopBand band={band} is_current={band.node.id == trail.start}/>
      }
    </svg>
  </Zoomable>

  // A river's tooltip needs a pointer, and a stop for Tab at each river would bury the links.
  <details class="flows">
    <summary>"List the flows"</summary>
    <ul>
      for ribbon in @diagram.ribbons key "{ribbon.link.from}-{ribbon.link.to}" {
        if describe(ribbon.link) is some(flow) { <li>{flow}</li> }
      }
    </ul>
  </details>
}

fn describe(link: Link) -> Text? {
  (from, to) = (try store.history.stops.get(link.from), try store.history.stops.get(link.to))
  "{words.rough_liters(link.amount)} from {words.place(from.place)} to {words.place(to.place)}"
}

view River(ribbon: Ribbon) {
  from = store.history.stops.get(ribbon.link.from) else return

  <g class="river" data-tip={describe(ribbon.link)}>
    for layer in layers(from.latest().blend) {
      <path class="tone-{layer.tone}" d={ribbon.stripe(layer.start, layer.start + layer.size)}/>
    }
  </g>
}

view StopBand(band: Band, is_current: Bool) {
  stop = store.history.stops.get(band.node.id) else return
  blend = stop.latest().blend
  (name, detail) = caption(stop)

  // A link at the top of a view is made as HTML, which an SVG doesn't draw, so it needs a group.
  <g>
    <a
      href="/stops/{stop.id}"
      aria-current={if is_current { "page" }}
      data-tip="{words.place(stop.place)}: {words.main_portion(blend, colors.facet)}"
    >
      <rect
        class="frame"
        x={band.x - 5.0}
        y={band.y - caption_height - 1.0}
        width={node_width + 10.0}
        height={band.height + caption_height + 6.0}
        rx="6"
      />
      <text class="name" x={band.x} y={band.y - 19.0}>{shorten(name, 20)}</text>
      <text class="detail" x={band.x} y={band.y - 6.0}>
        {shorten("{words.rough_liters(band.node.amount)} · {detail}", 28)}
      </text>
      for layer in layers(blend) {
        <rect
          class="wine tone-{layer.tone}"
          x={band.x}
          y={band.y + band.height * layer.start}
          width={node_width}
          height={band.height * layer.size}
        />
      }
    </a>
  </g>
}

fn caption(stop: Stop) -> (Text, Text) {
  match stop.place {
    :harvest(origin) => ("{shorten(origin.field, 15)} {origin.year}", origin.grape)
    :vessel(vessel) => (vessel.name, locale.date(stop.steps[0].date))
    :bottles(bottling) => (bottling.name, "in bottles")
  }
}

// SVG has no way to end a long line with an ellipsis.
fn shorten(text: Str, most: Int) -> Text {
  if text.char_count() <= most { return text }
  var kept = ""
  for letter in text.chars {
    if kept.char_count() == most - 1 { break }
    kept.push_char(letter)
  }

  "{kept}…"
}

expect shorten("Carménère", 9) == "Carménère" and shorten("Carménère", 6) == "Carmé…"
