// The vessels to tick for a round.
import locale
import text_search
import time { Date }
import ../rules/entry { Vessel, VesselId }
import ../rules/levels { Levels }
import ../rules/summary { rounds_in }
import ../store
import ../words

pub view Ticks(
  round_id: Int,
  date: Date?,
  main: VesselId?,
  levels: Levels?,
  edit ticks: Set<VesselId>,
) {
  var search = ""

  // The round that the ticks came from, until they're changed.
  var source_id: Int? = none
  live rounds = rounds_in(store.book.entries).filter(round => round.id != round_id).reversed()
  live offered = store.book.vessels_on(date).filter(vessel => vessel.id != main)
  live matching = @offered.filter(vessel => text_search.contains(vessel.name, @search.trim()))
  live ticked_count = @offered.count(vessel => @ticks.has(vessel.id))
  live hidden_count = @ticked_count - @matching.count(vessel => @ticks.has(vessel.id))

  // These were ticked before the date was changed, or before another tab retired them.
  live left_out = store.book.vessels.filter(it => @ticks.has(it.id) and not it.is_there_on(date))

  fn tick(vessels: [Vessel], is_ticked: Bool) {
    @source_id = none
    for vessel in vessels {
      if is_ticked { _ = @ticks.add(vessel.id) } else { _ = @ticks.swap_remove(vessel.id) }
    }
  }

  fn start_from(id: Int?) {
    @source_id = id
    source = @rounds.first_where(round => round.id == id) else return
    (@ticks, @search) = (Set.of(source.ticked), "")
    for vessel in copy @left_out { _ = @ticks.swap_remove(vessel.id) }
  }

  if not @rounds.is_empty() {
    <select
      aria-label="Start from an earlier round"
      value={@source_id}
      on.change={start_from(value)}
    >
      <option value="">"Start from an earlier round's ticks…"</option>
      for round in @rounds {
        <option value="{round.id}">
          "{locale.date(round.date)}: {words.round(store.book, round)}"
          if not round.note.is_empty() { " · {round.note}" }
        </option>
      }
    </select>
  }
  <div class="row finding">
    // Enter here would otherwise save the round.
    <input
      aria-label="Find vessels"
      placeholder="Find vessels"
      value={edit @search}
      on.keydown={if event.key == "Enter" { event.prevent_default() }}
    />
    <button type="button" on.click={tick(copy @matching, true)}>
      if @search.is_blank() { "Tick all" } else { "Tick matches" }
    </button>
    <button type="button" on.click={tick(@matching + @left_out, false)}>
      if @search.is_blank() { "Untick all" } else { "Untick matches" }
    </button>
  </div>
  <div class="ticks" role="group" aria-label="Vessels to work on">
    for vessel in @matching {
      <label>
        <input
          type="checkbox"
          aria-label="Tick {vessel.name}"
          checked={@ticks.has(vessel.id)}
          on.change={tick([vessel], checked)}
        />
        <span>
          {vessel.name}
          if levels is some(then) { <small>{words.fullness(then, vessel)}</small> }
        </span>
      </label>
    }
    if @matching.is_empty() { <span class="muted">"No vessel matches."</span> }
  </div>
  <small class="tick-count muted" role="status">
    "{@ticked_count} ticked"
    if @hidden_count > 0 { ", {@hidden_count} of them outside this search" }
  </small>
  if not @left_out.is_empty() {
    <small class="left-out warning" role="status">
      "Left out, as retired by then: {@left_out.map(vessel => vessel.name).join(", ")}."
    </small>
  }
}
