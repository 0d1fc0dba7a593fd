// A blend that's being thought about: one wine poured into another, with a label to keep.
import ../forms/figure { Notation }
import ../rules/allowance { Allowance, forecast_comes_true, would_hold }
import ../rules/blend { Blend, keeps_fruit, mix }
import ../rules/history { Wine }
import ../rules/label { Claim, Label, is_true_of }
import ../rules/origin { Fruit }
import ../rules/units { Level, Liters, max_volume }
import ../words

pub data Trial { base: Wine, other: Wine, label: Label }

pub fn Trial.allowed(self) -> Allowance {
  // An amount is within the limits just when the wine that it makes passes the label.
  claim every added: Level {
    if @outcome(added) returns outcome { result.allows(added) == @label.holds_for(outcome.blend) }
  }

  allowance.for_label(@label, @base.blend, @base.held, @other.blend)
}

pub fn Trial.allowed_by(self, stated: Claim) -> Allowance {
  claim every added: Level {
    if @outcome(added) returns outcome { result.allows(added) == stated.holds_for(outcome.blend) }
  }

  allowance.for_claim(stated, @base.blend, @base.held, @other.blend)
}

// `blend` is the wine once `added` liters have gone in.
pub data Outcome { added: Level, blend: Blend }

pub fn Trial.outcome(self, added: Level) -> Outcome {
  claim result.added == added
  claim every fruit: Fruit {
    keeps_fruit(result.blend, @base.blend, @base.held, @other.blend, added, fruit)
  }

  claim every stated: Claim {
    is_true_of(stated, result.blend)
      == would_hold(stated, @base.blend, @base.held, @other.blend, added)
  }

  if added == 0 { return Outcome { added, blend: @base.blend } }
  blend = mix(@base.blend, @base.held, @other.blend, added)
  prove every stated: Claim {
    is_true_of(stated, blend) == would_hold(stated, @base.blend, @base.held, @other.blend, added)
  } by {
    forecast_comes_true(stated, @base.blend, @base.held, @other.blend, added, blend)
  }

  Outcome { added, blend }
}

fn Trial.room(self) -> Liters { @base.vessel.capacity - @base.held }

// The most that could really be poured, whatever the label says.
pub fn Trial.pourable(self) -> Level {
  claim every added: Level {
    (added <= result) == (added <= @other.held and @base.held + added <= @base.vessel.capacity)
  }

  min(@other.held, @room())
}

// The amount at which the label's verdict first changes, if it ever does.
fn Trial.turning_point(self) -> Level? {
  :between(least, most) = @allowed() else return none
  if least > 0 { least } else if most < max_volume { most } else { none }
}

// The amount to try first.
pub fn Trial.suggestion(self) -> Level {
  claim result <= @pourable()

  // It never spoils the label if some amount that can be poured would keep it.
  claim every added: Level {
    if added <= @pourable() and @allowed().allows(added) { @allowed().allows(result) }
  }

  min(@turning_point() else max_volume, @pourable())
}

// How far the charts and the slider reach. It leaves the turning point in the middle if it can.
pub fn Trial.span(self) -> Level {
  if @turning_point() is some(point) and point > 0 {
    min(point * 2, @other.held)
  } else {
    @other.held
  }
}

pub fn describe(allowed: Allowance, notation: Notation) -> Text {
  :between(least, most) = allowed else return "No amount works"
  (lower, upper) = (words.liters_in(notation, least), words.liters_in(notation, most))
  match (least > 0, most < max_volume) {
    (false, false) => "Any amount"
    (false, true) => if most == 0 { "Not a drop" } else { "Up to {upper}" }
    (true, false) => "At least {lower}"
    (true, true) => "From {lower} to {upper}"
  }
}

// Says which claims set the limits.
pub fn Trial.reason(self) -> Text {
  failing = claim_names(@label.claims.filter(stated => not stated.holds_for(@base.blend)))
  fails_now = "{@base.vessel.name} falls short on {failing} as it is"
  :between(least, most) =
    @allowed() else return "{fails_now}, and this wine can't make every claim hold."

  var sentences = List<Text>()
  if least > 0 { sentences.push("{fails_now}, and this wine can mend that.") }
  if most < max_volume {
    tightest = @label.claims.filter(stated => not @allowed_by(stated).allows(most + 0.001))
    extra = if most == 0 { "of it" } else { "more" }
    sentences.push("A milliliter {extra}, and the blend falls short on {claim_names(tightest)}.")
  }

  if sentences.is_empty() {
    "Every claim holds, however much is added."
  } else {
    sentences.join(" ")
  }
}

pub fn Trial.supplies(self, notation: Notation) -> Text {
  room = if @room() == 0 { "is full" } else { "has room for {words.liters_in(notation, @room())}" }
  held = words.liters_in(notation, @other.held)
  "{@other.vessel.name} holds {held}, and {@base.vessel.name} {room}."
}

fn claim_names(claims: [Claim]) -> Text {
  claims.map(stated => words.fruit(stated.fruit)).join(" and ")
}
