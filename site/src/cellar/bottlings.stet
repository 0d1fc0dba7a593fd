// What had been bottled by the end of a day.
import time { Date }
import ../parts/colors
import ../parts/mixture_bar { MixtureBar }
import ../parts/verdicts { Verdict }
import ../rules/entry { Bottling }
import ../rules/history { Step }
import ../store
import ../words

pub view Bottlings(day: Date) {
  <ul class="bottlings" aria-label="Bottlings">
    for stop in store.history.stops {
      if stop.place is :bottles(bottling) and stop.on(day) is some(step) {
        <BottlingCard id={stop.id} bottling={bottling} step={step}/>
      }
    }
  </ul>
}

view BottlingCard(id: Str, bottling: Bottling, step: Step) {
  <li class="panel">
    <Bottle/>
    <div>
      <h2><a class="covering" href="/stops/{id}">{bottling.name}</a></h2>
      <small>
        "{words.bottles(bottling.size, step.held)} · {words.main_portion(step.blend, colors.facet)}"
      </small>
      <MixtureBar blend={step.blend} facet={colors.facet}/>
      if store.book.label(bottling.label_id) is some(label) {
        <p>"{label.name} label " <Verdict holds={label.holds_for(step.blend)}/></p>
      }
    </div>
  </li>
}

pub view Bottle() {
  <svg viewBox="0 0 30 100" aria-hidden="true">
    <path
      class="glass"
      d="M11 2 H19 V26 C19 32 28 32 28 43 V95 Q28 99 24 99 H6 Q2 99 2 95 V43 C2 32 11 32 11 26 Z"
    />
    <path class="paper" d="M2 55 H28 V85 H2 Z"/>
    <path
      class="foil"
      d="M10.5 1 H19.5 V19 H10.5 Z M6 74 L12 63 L16 69 L19 65 L24 74 Z M9 78 H21 V79 H9 Z"
    />
  </svg>
}
