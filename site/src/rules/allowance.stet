// How much of another wine can be added while a claim holds.
import big { Integer }
import ./blend { Blend, keeps_fruit, weight_of }
import ./label { Claim, Label, is_true_of }
import ./units { Level, Liters, Volume, max_volume }

// The amounts that may be added. `least` is above zero if the claim fails now and the other wine
// can mend it, and `most` is `max_volume` if no vessel could hold enough to break it.
pub type Allowance = between(least: Level, most: Level) | no_amount

pub fn Allowance.allows(self, added: Level) -> Bool {
  self is :between(least, most) and least <= added <= most
}

// How far a wine is above a claim's minimum, in units of 1 / (10,000 × its whole).
pub spec fn surplus(stated: Claim, blend: Blend) -> Int {
  weight_of(blend.parts, stated.fruit) * 10_000 - stated.minimum.units * blend.whole.value()
}

// Whether the two wines' surpluses, weighted by their liters, come to zero or more.
pub spec fn would_hold(
  stated: Claim,
  base: Blend,
  held: Level,
  other: Blend,
  added: Level,
) -> Bool {
  held.units * surplus(stated, base) * other.whole.value()
      + added.units * (surplus(stated, other) * base.whole.value())
    >= 0
}

// The forecast is the very verdict that the wine gets once it has been mixed.
pub proof fn forecast_comes_true(
  stated: Claim,
  base: Blend,
  held: Volume,
  other: Blend,
  added: Volume,
  mixed: Blend,
) {
  require keeps_fruit(mixed, base, held, other, added, stated.fruit)
  claim is_true_of(stated, mixed) == would_hold(stated, base, held, other, added)

  // The mixed wine's surplus is a positive multiple of the two wines' weighted surpluses.
  scale = (held.units + added.units) * base.whole.value() * other.whole.value()
  weighted = held.units * surplus(stated, base) * other.whole.value()
    + added.units * (surplus(stated, other) * base.whole.value())
  same_sign(surplus(stated, mixed), scale, weighted, mixed.whole.value())
}

pub proof fn same_sign(a: Int, a_scale: Int, b: Int, b_scale: Int) {
  require a_scale > 0 and b_scale > 0 and a * a_scale == b * b_scale
  claim (a >= 0) == (b >= 0)
}

pub fn for_claim(stated: Claim, base: Blend, held: Volume, other: Blend) -> Allowance {
  claim every added: Level {
    result.allows(added) == would_hold(stated, base, held, other, added)
  }

  start = surplus_of(stated, base).mul_int(held.units).mul(other.whole.to_integer())
  slope = surplus_of(stated, other).mul(base.whole.to_integer())
  while_not_negative(start, slope)
}

pub fn for_label(label: Label, base: Blend, held: Volume, other: Blend) -> Allowance {
  claim every added: Level {
    result.allows(added)
      == every stated in label.claims { would_hold(stated, base, held, other, added) }
  }

  var allowed = Allowance.between(0, max_volume)
  for stated in label.claims {
    allowed = allowed.overlap(for_claim(stated, base, held, other))
  }

  allowed
}

fn Allowance.overlap(self, other: Allowance) -> Allowance {
  claim every added: Level {
    result.allows(added) == (@allows(added) and other.allows(added))
  }

  :between(own_least, own_most) = self else return :no_amount
  :between(other_least, other_most) = other else return :no_amount
  (least, most) = (max(own_least, other_least), min(own_most, other_most))
  if least <= most { :between(least, most) } else { :no_amount }
}

fn surplus_of(stated: Claim, blend: Blend) -> Integer {
  claim result.value() == surplus(stated, blend)

  present = blend.share(stated.fruit).part.to_integer().mul_int(10_000)
  present.sub(blend.whole.to_integer().mul_int(stated.minimum.units))
}

// Solves start + milliliters × slope ≥ 0.
fn while_not_negative(start: Integer, slope: Integer) -> Allowance {
  claim every added: Level {
    result.allows(added) == (start.value() + added.units * slope.value() >= 0)
  }

  if start.sign() >= 0 {
    if slope.sign() >= 0 { return :between(0, max_volume) }
    return :between(0, to_level(floor_quotient(start, slope.neg())) else max_volume)
  }

  if slope.sign() <= 0 { return :no_amount }
  least = to_level(floor_quotient(start, slope).neg()) else return :no_amount
  :between(least, max_volume)
}

fn floor_quotient(number: Integer, divisor: Integer) -> Integer {
  proved require divisor.value() > 0
  claim result.value() * divisor.value() <= number.value() < (result.value() + 1) * divisor.value()

  (number.div_rem_floor(divisor) else panic("the divisor is positive")).quotient
}

fn to_level(milliliters: Integer) -> Level? {
  claim (result is none) == not (0 <= milliliters.value() <= max_volume.units)
  claim if result is some(level) { level.units == milliliters.value() }

  Level.of(Liters.units(try milliliters.to_int()))
}
