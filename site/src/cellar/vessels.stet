// The vessels, each filled as it was at the end of a day.
import time { Date }
import ../forms/vessel_form { VesselForm }
import ../parts/colors
import ../parts/vessel_art { VesselArt }
import ../rules/entry { Vessel }
import ../rules/units { to_float }
import ../store
import ../words
import ./retired { RetiredVessels }

// `day` is none while the book has no entries.
pub view Vessels(vessels: List<Vessel>, day: Date?) {
  // The form is drawn here, so that it stays open if another tab moves its vessel to the other
  // list.
  var edited: Vessel? = none

  if store.book.vessels.is_empty() {
    <p class="empty">
      "The cellar has no vessels yet. Add one, and then record a pressing into it."
    </p>
  } else if vessels.is_empty() {
    <p class="empty">"Every vessel has been retired."</p>
  }
  <ul class="vessels">
    for vessel in vessels {
      <VesselTile vessel={vessel} day={day} on.pick={@edited = vessel}/>
    }
  </ul>
  <RetiredVessels on.pick={@edited = value}/>
  if @edited is some(vessel) {
    <VesselForm key={vessel.id} saved={vessel} on.close={@edited = none}/>
  }
}

view VesselTile(vessel: Vessel, day: Date?, on.pick) {
  live stop = if day is some(date) { store.history.stop_in(vessel.id, date) } else { none }
  live step = if day is some(date) and @stop is some(stop) { stop.on(date) } else { none }
  live held = @step?.held else 0

  <li class={vessel.kind.name}>
    <div class="picture">
      <VesselArt
        kind={vessel.kind}
        blend={@step?.blend}
        fullness={to_float(@held) / to_float(vessel.capacity)}
      />
    </div>
    <strong>
      if @stop is some(stop) and day is some(date) {
        <a
          class="covering"
          href={
            if date < stop.latest().date {
              "/stops/{stop.id}?day={date}"
            } else {
              "/stops/{stop.id}"
            }
          }
        >
          {vessel.name}
        </a>
      } else {
        <button class="plain covering" on.click={on.pick()}>{vessel.name}</button>
      }
    </strong>
    if @step is some(step) and step.held > 0 {
      <span class="level">{words.liters(step.held)}</span>
      <small>{words.main_portion(step.blend, colors.facet)}</small>
    } else {
      <span class="level muted">"Empty"</span>
    }
  </li>
}
