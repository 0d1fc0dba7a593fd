// A claim's share, drawn against the liters that are added.
import locale
import ../language
import ../parts/verdicts { Verdict }
import ../rules/label { Claim }
import ../rules/units { Level, to_float }
import ../words
import ./trial { Outcome, Trial, describe }

const width = 240.0
const height = 130.0

// `base`, `other` and `minimum` are fractions, and `held` and `span` are liters.
data Plot { base: F64, other: F64, minimum: F64, held: F64, span: F64 }

fn Plot.share_at(self, liters: F64) -> F64 { (@base * @held + @other * liters) / (@held + liters) }

fn Plot.x(self, liters: F64) -> F64 { width * min(liters / @span, 1.0) }

// The scale takes in the whole curve and the minimum, with a margin above and below.
fn Plot.y(self, share: F64) -> F64 {
  low = min(@minimum, min(@base, @share_at(@span)))
  high = max(@minimum, max(@base, @share_at(@span)))
  margin = max((high - low) * 0.2, 0.005)
  height * (high + margin - share) / (high - low + 2.0 * margin)
}

fn Plot.curve(self) -> Text {
  List
    .filled_by(41, step => {
      liters = @span * F64(step) / 40.0
      "{@x(liters).to_fixed(1)},{@y(@share_at(liters)).to_fixed(1)}"
    })
    .join(" ")
}

// Without an outcome, it shows just the claim's limits.
pub view ClaimChart(trial: Trial, stated: Claim, span: Level, outcome: Outcome?) {
  live allowed = trial.allowed_by(stated)
  live plot = Plot {
    base: trial.base.blend.share(stated.fruit).fraction(),
    other: trial.other.blend.share(stated.fruit).fraction(),
    minimum: F64(stated.minimum.units) / 10_000.0,
    held: to_float(trial.base.held),
    span: to_float(span),
  }

  live minimum_y = @plot.y(@plot.minimum)

  <figure>
    <figcaption>
      <strong>{words.fruit(stated.fruit)}</strong>
      <small>{describe(@allowed, language.notation)}</small>
    </figcaption>
    <svg viewBox="0 0 {width} {height + 16.0}" aria-hidden="true">
      <rect class="fails" width={width} height={height}/>
      if @allowed is :between(least, most) {
        left = @plot.x(to_float(least))
        <rect class="holds" x={left} width={@plot.x(to_float(most)) - left} height={height}/>
      }
      <line x2={width} y1={@minimum_y} y2={@minimum_y}/>
      <text x="5" y={@minimum_y + 13.0}>"needs {locale.number(stated.minimum)}%"</text>
      <polyline points={@plot.curve()}/>
      if outcome is some(Outcome { added, blend }) {
        share = blend.share(stated.fruit).fraction()
        <circle r="4.5" cx={@plot.x(to_float(added))} cy={@plot.y(share)}/>
      }
      <text y={height + 13.0}>"0 L"</text>
      <text x={width} y={height + 13.0} text-anchor="end">{words.rough_liters(@plot.span)}</text>
    </svg>
    if outcome?.blend is some(blend) {
      <p>
        <span class="share">{words.percent(blend.share(stated.fruit))}</span>
        <Verdict holds={stated.holds_for(blend)}/>
      </p>
    }
  </figure>
}
