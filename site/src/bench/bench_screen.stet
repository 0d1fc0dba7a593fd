// How much of each other wine could go into one, before its label fails.
import ../language
import ../layout { Layout }
import ../rules/entry { VesselId }
import ../rules/label { nearest }
import ../store
import ../words
import ./tasting { Tasting }
import ./trial { Trial, describe }

// Until they're chosen, it shows the most blended wine, its nearest label and the largest other.
pub view BenchScreen(
  edit into: VesselId? = none,
  edit from: VesselId? = none,
  edit keeping: Int? = none,
) at "/bench" in Layout {
  live wines = store.history.wines()
  live base = @wines.first_where(wine => wine.vessel.id == @into)
    else @wines.max_by(wine => wine.blend.parts.size)
  live others = @wines.filter(wine => wine.stop_id != @base?.stop_id)
  live other = @others.first_where(wine => wine.vessel.id == @from) else @others.first()

  <title>"Blending bench · What Is in This Barrel"</title>
  <header>
    <hgroup>
      <h1>"The blending bench"</h1>
      <p>
        "See how much of another wine could go in before a claim fails. "
        "Nothing is poured until you record it."
      </p>
    </hgroup>
  </header>
  if @base is some(base) and @other is some(other) {
    if (store.book.label(@keeping) else nearest(store.book.labels, base.blend)) is some(label) {
      <div class="bench">
        <section class="panel choices" aria-label="Wines">
          <label>
            "Wine to add to"
            <select value={base.vessel.id} on.change={(@into, @keeping) = (value, none)}>
              for wine in @wines {
                <option value="{wine.vessel.id}">
                  "{wine.vessel.name} ({words.liters(wine.held)})"
                </option>
              }
            </select>
          </label>
          <label>
            "Label to keep"
            <select value={label.id} on.change={(@into, @keeping) = (base.vessel.id, value)}>
              for choice in store.book.labels { <option value="{choice.id}">{choice.name}</option> }
            </select>
          </label>
          <div class="candidates" role="group" aria-label="Wine to add">
            for wine in @others {
              <Candidate
                trial={Trial { base, other: wine, label }}
                is_chosen={wine.stop_id == other.stop_id}
                on.choose={(@into, @from) = (base.vessel.id, wine.vessel.id)}
              />
            }
          </div>
        </section>
        <Answer trial={Trial { base, other, label }}/>
      </div>
    } else {
      <div class="empty">
        <p>"There's no label to keep yet."</p><a href="/labels">"Set one up"</a>
      </div>
    }
  } else {
    <p class="empty">"A blend takes wine in at least two vessels."</p>
  }
}

view Candidate(trial: Trial, is_chosen: Bool, on.choose) {
  <button class="plain candidate" aria-pressed={is_chosen} on.click={on.choose()}>
    <strong>{trial.other.vessel.name}</strong>
    <span class="limit">{describe(trial.allowed(), language.notation)}</span>
    <small>
      "{words.main_portion(trial.other.blend, :grape)} · "
      {words.main_portion(trial.other.blend, :year)}
    </small>
  </button>
}

view Answer(trial: Trial) {
  <section class="panel answer">
    <hgroup role="status">
      <p>"{trial.other.vessel.name} into {trial.base.vessel.name}, as {trial.label.name}"</p>
      <h2>{describe(trial.allowed(), language.notation)}</h2>
      <p class="reason">{trial.reason()}</p>
      <p class="supplies">{trial.supplies(language.notation)}</p>
    </hgroup>
    // The amount to try starts afresh whenever the question or its answer changes.
    <Tasting
      key="{trial.base.vessel.id} {trial.other.vessel.id} {trial.suggestion()}"
      trial={trial}
    />
  </section>
}
