// Tries an amount, and shows what each claim and the mixture would be.
import ../forms/entry_draft { EntryDraft }
import ../forms/entry_form
import ../forms/figure { Figure }
import ../forms/liters_field { LitersField }
import ../language
import ../parts/mixture_bar { Mixture }
import ../rules/units { Liters }
import ../store
import ../words
import ./claim_chart { ClaimChart }
import ./trial { Trial }

pub view Tasting(trial: Trial) {
  var figure = Figure.of(trial.suggestion(), language.notation)
  live amount = @figure.amount()
  live outcome = @amount.map(added => trial.outcome(added))
  live span = max(trial.span(), @amount else 0)
  live can_pour = @amount is some(added) and 0 < added <= trial.pourable()

  // The bench works from the book's last entry, so the transfer mustn't be dated before that.
  fn record() {
    added = @amount else return
    draft = entry_form.new_draft(:transfer)
    date = [draft.date, store.book.entries.last()?.date].filter_map(day => day).max()
    (from, into) = (trial.other.vessel.id, trial.base.vessel.id)
    liters = Figure.of(added, language.notation)
    entry_form.open(EntryDraft { ..draft, date, from, into, liters })
  }

  fn slide_to(percent: Int) {
    liters = Liters.units((trial.span().units * percent).ceil_div(100))
    @figure = Figure.of(liters, language.notation)
  }

  <div class="amount">
    <div class="fields">
      <LitersField title="Liters to try" aria-invalid={@amount is none} figure={edit @figure}/>
    </div>
    <input
      type="range"
      aria-label="Amount to try"
      aria-valuetext={
        @amount.map(added => "{words.figure_in(language.notation, added)} liters") else "No amount"
      }
      min="0"
      max="100"
      value={(@amount else 0).units * 100 / @span.units}
      on.input={slide_to(value)}
    />
    <button disabled={not @can_pour} on.click={record()}>"Record this transfer"</button>
  </div>
  if @figure.advice() is some(advice) {
    <p class="alert warning" role="alert">{advice}</p>
  } else if @amount is some(added) and added > trial.pourable() {
    <p class="alert warning">"That's more than can be poured, so it's only a trial."</p>
  }
  <div class="charts">
    for at, stated in trial.label.claims key at {
      <ClaimChart trial={trial} stated={stated} span={@span} outcome={@outcome}/>
    }
  </div>
  if @outcome is some(outcome) {
    <h3>"The blend would be"</h3>
    <Mixture blend={outcome.blend}/>
  }
}
