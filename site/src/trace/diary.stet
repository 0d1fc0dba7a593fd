// All that went into and out of one stop, with a link to each neighbor.
import locale
import ../rules/history { Flow, Step }
import ../store
import ../words

pub view Diary(position: Size) {
  stop = store.history.stops[position]

  <section class="panel diary">
    <h2>"What happened here"</h2>
    <ol class="list">
      for step in stop.steps key step.flow { <Line position={position} step={step}/> }
    </ol>
    if stop.place is :vessel(vessel) {
      others = store.history.stops.filter(other => other.is_in(vessel.id) and other.id != stop.id)
      if not others.is_empty() {
        <p class="row other-lots">
          <span class="muted">"Other lots in {vessel.name}:"</span>
          for other in others {
            <a href="/stops/{other.id}">{locale.date(other.steps[0].date)}</a>
          }
        </p>
      }
    }
  </section>
}

view Line(position: Size, step: Step) {
  flow = store.history.flows[step.flow]
  is_incoming = flow.from != position
  neighbor = if is_incoming { some(flow.from) } else { flow.to }

  <li>
    <div>
      <span class="what">
        {phrase(flow, is_incoming)}
        if neighbor is some(at) {
          other = store.history.stops[at]
          " "
          <a href="/stops/{other.id}">
            if not flow.has_stayed {
              {words.place(other.place)}
            } else if is_incoming {
              "the lot before"
            } else {
              "a new lot"
            }
          </a>
        }
      </span>
      <small>
        {locale.date(step.date)}
        if not flow.has_stayed and not flow.entry.note.is_empty() { " · {flow.entry.note}" }
      </small>
    </div>
    <span class="number">"{if is_incoming { "+" } else { "−" }}{words.liters(flow.liters)}"</span>
  </li>
}

fn phrase(flow: Flow, is_incoming: Bool) -> Text {
  (incoming, outgoing) = match flow.entry.work {
    _ if flow.has_stayed => ("Left from", "Stayed, to be blended into")
    :pressing(_, _) => ("Pressed from", "Pressed into")
    :transfer(_, _) => ("From", "To")
    :top_up(_, _) => ("Topped up from", "Used to top up")
    :bottling(_, _) => ("Bottled from", "Bottled as")
    :loss(_) => ("Lost", "Lost")
  }

  if is_incoming { incoming } else { outgoing }
}
