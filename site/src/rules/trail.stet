// Follows all the wine that passed through one stop, back to its fields and on to its bottles.
// These liters are floats. They're only shown, and no entry or claim is judged by them.
import ./history { Flow, History }
import ./units { to_float }

// How many liters of the followed wine each flow carried. It's zero for a flow off the trail.
pub data Trail { carried: List<F64>, start: Size?, with_top_ups: Bool }

pub table Direction | title: Str {
  back              | "Back to the vines"
  both              | "Both ways"
  forward           | "On to the bottles"
}

// With no `start`, it's the trail of all the wine there is.
pub fn Trail.through(
  history: History,
  start: Size?,
  direction: Direction,
  with_top_ups: Bool = true,
) -> Trail {
  var trail = Trail { carried: List.filled(history.flows.size, 0.0), start, with_top_ups }
  if start is some(stop) {
    if direction != :forward { trail.follow_back(history, stop) }
    if direction != :back { trail.follow_forward(history, stop) }
  } else {
    for at, flow in history.flows {
      if trail.takes(flow) { trail.carried[at] = to_float(flow.liters) }
    }
  }

  trail
}

fn Trail.takes(self, flow: Flow) -> Bool {
  @with_top_ups or flow.has_stayed or flow.entry.work is not :top_up(_, _)
}

// Wine is well mixed, so a flow that takes a third of a stop takes a third of the followed wine.
fn Trail.follow_forward(edit self, history: History, start: Size) {
  var present = List.filled(history.stops.size, 0.0)
  for at, flow in history.flows {
    fraction = to_float(flow.liters) / to_float(flow.source_level)
    liters = if flow.from == start { to_float(flow.liters) } else { present[flow.from] * fraction }
    present[flow.from] -= liters
    if not @takes(flow) { continue }
    if flow.to is some(to) { present[to] += liters }
    @carried[at] += liters
  }
}

// In the same way, a flow that made up a third of a stop brought a third of the followed wine.
fn Trail.follow_back(edit self, history: History, start: Size) {
  var present = List.filled(history.stops.size, 0.0)
  for at, flow in reverse history.flows {
    to = flow.to else continue
    fraction = to_float(flow.liters) / to_float(flow.destination_level)
    liters = if to == start { to_float(flow.liters) } else { present[to] * fraction }
    present[to] -= liters
    if not @takes(flow) { continue }
    present[flow.from] += liters
    @carried[at] += liters
  }
}

// How many liters of the followed wine passed through each stop.
pub fn Trail.liters_by_stop(self, history: History) -> List<F64> {
  var totals = List.filled(history.stops.size, 0.0)
  for at, flow in history.flows {
    if history.stops[flow.from].place is :harvest(_) { totals[flow.from] += @carried[at] }
    to = flow.to else continue
    totals[to] += if to == @start { to_float(flow.liters) } else { @carried[at] }
  }

  totals
}

// Where the wine that entered a stop is now. `places` pairs a stop with its liters, largest first.
pub data Whereabouts { entered: F64, places: List<(Size, F64)>, lost: F64 }

// Anything less is float error, or too little to show as a milliliter.
const least_liters = 0.0005

pub fn whereabouts(history: History, start: Size) -> Whereabouts {
  trail = Trail.through(history, start, :forward)
  var present = List.filled(history.stops.size, 0.0), lost = 0.0
  for at, flow in history.flows {
    present[flow.from] -= trail.carried[at]
    if flow.to is some(to) { present[to] += trail.carried[at] } else { lost += trail.carried[at] }
  }

  gone = -present[start]
  present[start] = to_float(history.stops[start].held())

  var places = List<(Size, F64)>()
  for stop, liters in present {
    if liters >= least_liters { places.push((stop, liters)) }
  }

  places.sort_with((a, b) => a.1 > b.1)
  Whereabouts { entered: gone + present[start], places, lost }
}
