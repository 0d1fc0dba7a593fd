// The vessels to tick for a round.
import ../rules/entry { VesselId }
import ../rules/levels { Levels }
import ../store
import ../words

pub view Ticks(main: VesselId?, levels: Levels?, edit ticks: Set<VesselId>) {
  live offered = store.book.vessels_as_shown().filter(vessel => vessel.id != main)

  fn tick(id: VesselId, is_ticked: Bool) {
    if is_ticked { _ = @ticks.add(id) } else { _ = @ticks.swap_remove(id) }
  }

  <div class="ticks" role="group" aria-label="Vessels to work on">
    for vessel in @offered {
      <label>
        <input
          type="checkbox"
          aria-label="Tick {vessel.name}"
          checked={@ticks.has(vessel.id)}
          on.change={tick(vessel.id, checked)}
        />
        <span>
          {vessel.name}
          if levels is some(then) { <small>{words.fullness(then, vessel)}</small> }
        </span>
      </label>
    }
  </div>
}
