// The whole cellar at a glance, now or on any earlier day.
import icons { Icon }
import locale
import time { Date }
import ../book/backups { SampleNotice }
import ../forms/vessel_form { VesselForm }
import ../layout { Layout }
import ../parts/colors { Legend }
import ../rules/levels { Levels }
import ../store
import ../words
import ./bottlings { Bottlings }
import ./vessels { Vessels }

pub view CellarScreen(edit day: Date? = none) at "/" in Layout {
  var is_adding = false
  live days = Set.of(store.book.entries.map(entry => entry.date)).keys()
  live shown_day = @day else @days.last()

  <title>"What Is in This Barrel"</title>
  <header>
    <hgroup>
      <h1>"The cellar"</h1>
      <p>"Pick a vessel or a bottling to follow its wine from the vines to the glass."</p>
      <SampleNotice/>
    </hgroup>
    <Balance levels={if @shown_day is some(date) { store.book.levels_on(date) } else { Levels() }}/>
  </header>
  if @days.size > 1 { <Timeline days={@days} day={edit @day}/> }
  <section class="panel" aria-label="Vessels">
    <header>
      <Legend/>
      <button class="ghost" on.click={@is_adding = true}>
        <Icon name={icons.plus}/>"Add a vessel"
      </button>
    </header>
    <Vessels vessels={store.book.vessels_on(@day)} day={@shown_day}/>
  </section>
  if @shown_day is some(date) { <Bottlings day={date}/> }
  if @is_adding {
    <VesselForm key="new" saved={none} on.close={@is_adding = false}/>
  }
}

view Balance(levels: Levels) {
  <dl class="balance" aria-label="Every liter accounted for">
    <div><dt>"Pressed"</dt><dd>{words.liters(levels.pressed)}</dd></div>
    <div><dt>"In vessels"</dt><dd>{words.liters(levels.in_vessels())}</dd></div>
    <div><dt>"Bottled"</dt><dd>{words.liters(levels.bottled)}</dd></div>
    <div><dt>"Lost"</dt><dd>{words.liters(levels.lost)}</dd></div>
  </dl>
}

// Steps through the days that have entries. `day` is none for the latest of them.
view Timeline(days: List<Date>, edit day: Date?) {
  live last = days.size - 1
  live shown = @day else days[@last]
  live entries = store.book.entries.filter(entry => entry.date == @shown)

  fn go_to(position: Int) {
    @day = if position < @last { days.get(position) } else { none }
  }

  action replay() {
    restart if running

    for position in 0..days.size {
      go_to(position)
      await sleep(900ms)
    }
  }

  <div class="timeline">
    <button on.click={if replay.running { replay.stop() } else { replay() }}>
      if replay.running {
        <Icon name={icons.square}/>"Stop"
      } else {
        <Icon name={icons.play}/>"Replay"
      }
    </button>
    <input
      type="range"
      aria-label="Day"
      aria-valuetext={locale.date(@shown)}
      min="0"
      max={@last}
      value={days.count(date => date < @shown)}
      on.input={
        replay.stop()
        go_to(value)
      }
    />
    <p>
      <strong>{locale.date(@shown)}</strong>
      if @entries.first() is some(first) {
        <small>
          "A {words.entry(store.book, first)}"
          if @entries.size > 1 { ", and {@entries.size - 1} more" }
        </small>
      }
    </p>
  </div>
}
