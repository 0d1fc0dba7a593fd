// One stop: what its wine is made of, where that came from and where it went.
import icons { Icon }
import locale
import time { Date }
import ../cellar/bottlings { Bottle }
import ../layout { Layout }
import ../parts/colors { Legend }
import ../parts/mixture_bar { Mixture }
import ../parts/verdicts { LabelReport }
import ../parts/vessel_art { VesselArt }
import ../rules/blend { Blend }
import ../rules/history { Step, Stop }
import ../rules/label { nearest }
import ../rules/trail { Direction, whereabouts }
import ../rules/units { to_float }
import ../store
import ../words
import ./diary { Diary }
import ./trail_map { TrailMap }
import ./vessel_buttons { VesselButtons }

pub view StopScreen(id: Text, day: Date? = none) at "/stops/{id}" in Layout {
  if store.history.position_of(id) is some(position) {
    stop = store.history.stops[position]
    step = (if day is some(date) { stop.on(date) } else { none }) else stop.latest()

    <title>"{words.place(stop.place)} · What Is in This Barrel"</title>
    <Heading stop={stop} step={step}/>
    <section class="panel" aria-label="Mixture">
      if step.flow != stop.latest().flow {
        <p class="alert">
          <span>
            "The mixture and the claims are as of {locale.date(day else step.date)}. "
            <a href="/stops/{id}">"Show the latest"</a>
          </span>
        </p>
      }
      if store.history.next_lot(stop) is some(next) {
        <p class="alert">
          <span>
            "More wine was poured in on {locale.date(next.steps[0].date)}. "
            <a href="/stops/{next.id}">"Show the new lot"</a>
          </span>
        </p>
      }
      <Mixture blend={step.blend}/>
    </section>
    <Journey position={position} has_two_ways={stop.place is :vessel(_)}/>
    <div class="panels">
      <Labels stop={stop} blend={step.blend}/>
      if stop.place is not :bottles(_) { <WhereItIs position={position}/> }
      <Diary position={position}/>
    </div>
  } else {
    <title>"Not found"</title>
    <div class="empty">
      <h1>"That wine isn't in the book"</h1><a href="/">"Back to the cellar"</a>
    </div>
  }
}

view Heading(stop: Stop, step: Step) {
  <header>
    <div class="picture">
      match stop.place {
        :harvest(_) => <Icon name={icons.grape} class="grapes"/>
        :vessel(vessel) => <VesselArt
          kind={vessel.kind}
          blend={step.blend}
          fullness={to_float(step.held) / to_float(vessel.capacity)}
        />
        :bottles(_) => <Bottle/>
      }
    </div>
    <hgroup><h1>{words.place(stop.place)}</h1><p>{summary(stop, step)}</p></hgroup>
    if stop.place is :vessel(vessel) {
      <VesselButtons vessel={vessel} has_wine={stop.held() > 0}/>
    }
  </header>
}

fn summary(stop: Stop, step: Step) -> Text {
  (began, changed) = (locale.date(stop.steps[0].date), locale.date(step.date))
  match stop.place {
    :harvest(_) => {
      pressed = stop.steps.sum(it => store.history.flows[it.flow].liters)
      "{words.liters(pressed)} pressed {if stop.steps.size == 1 { "on" } else { "since" }} {began}"
    }
    :bottles(bottling) => "{words.bottles(bottling.size, step.held)}, filled on {began}"
    :vessel(_) if step.held == 0 => "Held this wine from {began} to {changed}"
    :vessel(vessel) => {
      verb = if step.flow == stop.latest().flow { "Holds" } else { "Held" }
      "{verb} {words.liters(step.held)} of {words.liters(vessel.capacity)}, in a lot begun on {began}"
    }
  }
}

view Journey(position: Size, has_two_ways: Bool) {
  var direction = Direction.both

  <section class="panel" aria-label="Journey">
    <header>
      <Legend/>
      if has_two_ways {
        <div class="segmented" role="group" aria-label="Follow the wine">
          for choice in Direction.all {
            <button
              class="small"
              aria-pressed={choice == @direction}
              on.click={@direction = choice}
            >
              {choice.title}
            </button>
          }
        </div>
      }
    </header>
    <TrailMap key={position} start={position} direction={@direction}/>
  </section>
}

view Labels(stop: Stop, blend: Blend) {
  own_id = if stop.place is :bottles(bottling) { bottling.label_id } else { none }
  open_id = if own_id is none { nearest(store.book.labels, blend)?.id } else { own_id }

  <section class="panel labels">
    <h2>"Label claims"</h2>
    if store.book.labels.is_empty() {
      <p class="muted">"There are no labels to test it against yet."</p>
    }
    <div>
      for label in store.book.labels.sorted_by(it => it.id != open_id) {
        <LabelReport label={label} blend={blend} is_open={label.id == open_id}/>
      }
    </div>
    <small class="muted">"Shares are judged unrounded, and shown rounded down."</small>
  </section>
}

view WhereItIs(position: Size) {
  live found = whereabouts(store.history, position)

  <section class="panel whereabouts">
    <hgroup>
      <h2>"Where it is now"</h2>
      <p>"All {words.rough_liters(@found.entered)} that came through here"</p>
    </hgroup>
    <ul class="list">
      for (at, liters) in @found.places key at {
        stop = store.history.stops[at]
        <li>
          <div>
            <a href="/stops/{stop.id}">{words.place(stop.place)}</a>
            if at == position { " (still here)" } else if stop.place is :bottles(_) { " (bottled)" }
          </div>
          <span class="number">{words.rough_liters(liters)}</span>
        </li>
      }
      if @found.lost > 0.0 {
        <li><div>"Lost"</div><span class="number">{words.rough_liters(@found.lost)}</span></li>
      }
    </ul>
  </section>
}
