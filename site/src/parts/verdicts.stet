// How a wine measures up to a label.
import icons { Icon }
import locale
import ../rules/blend { Blend }
import ../rules/label { Claim, Label }
import ../words

pub view Verdict(holds: Bool) {
  <span class="verdict badge" class.success={holds} class.danger={not holds}>
    if holds { <Icon name={icons.check}/>"Holds" } else { <Icon name={icons.x}/>"Fails" }
  </span>
}

// A bar of the wine's share, with a notch at the minimum.
pub view ClaimGauge(stated: Claim, blend: Blend) {
  share = blend.share(stated.fruit)
  holds = stated.holds_for(blend)

  <div class="claim" class.failing={not holds}>
    <strong>{words.fruit(stated.fruit)}</strong>
    <Verdict holds={holds}/>
    <div class="gauge" aria-hidden="true">
      <div class="filled" style.width="{share.fraction() * 100.0}%"></div>
      <div class="notch" style.left="{F64(stated.minimum.units) / 100.0}%"></div>
    </div>
    <small>"{words.percent(share)} of the wine, and needs {locale.number(stated.minimum)}%"</small>
  </div>
}

pub view LabelReport(label: Label, blend: Blend, is_open: Bool) {
  <details open={is_open}>
    <summary>
      <span class="name">{label.name}</span><Verdict holds={label.holds_for(blend)}/>
    </summary>
    for at, stated in label.claims key at { <ClaimGauge stated={stated} blend={blend}/> }
  </details>
}
