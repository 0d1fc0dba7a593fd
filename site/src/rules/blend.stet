// What a wine is made of. A blend has proportions and no volume, so there's nothing in it for
// drawing wine off to change.
import big { Nat }
import ./origin { Fruit, Origin }
import ./share { Share, natural }
import ./units { Level, Volume }

pub data Part { origin: Origin, weight: Nat }

// Each origin's share is its weight over the whole.
pub type Blend { pub readonly parts: List<Part>, pub readonly whole: Nat }
  // The shares add up to exactly 100%.
  claim @whole.value() > 0 and total_weight(@parts) == @whole.value()

pub spec fn total_weight(parts: [Part]) -> Int { parts.sum(part => part.weight.value()) }

pub spec fn weight_of(parts: [Part], fruit: Fruit) -> Int {
  parts.sum(part => if fruit.includes(part.origin) { part.weight.value() } else { 0 })
}

// Whether `mixed` has just as many liters of the fruit as `a` and `b` brought to it. Both sides
// are multiplied by the three wholes, so that nothing is divided.
pub spec fn keeps_fruit(
  mixed: Blend,
  a: Blend,
  a_liters: Level,
  b: Blend,
  b_liters: Level,
  fruit: Fruit,
) -> Bool {
  from_a = a_liters.units * weight_of(a.parts, fruit) * b.whole.value()
  from_b = b_liters.units * weight_of(b.parts, fruit) * a.whole.value()
  in_mix = (a_liters.units + b_liters.units) * weight_of(mixed.parts, fruit)
  in_mix * a.whole.value() * b.whole.value() == (from_a + from_b) * mixed.whole.value()
}

pub fn Blend.pure(origin: Origin) -> Blend {
  claim result.parts.size == 1 and result.parts[0].origin == origin

  Blend { parts: [Part { origin, weight: natural(1) }], whole: natural(1) }
}

pub fn Blend.share(self, fruit: Fruit) -> Share {
  claim result.part.value() == weight_of(@parts, fruit) and result.whole.value() == @whole.value()

  var weight = Nat.zero()
  for part in @parts {
    if fruit.includes(part.origin) { weight = weight.add(part.weight) }
  }

  Share(weight, @whole)
}

pub fn mix(a: Blend, a_liters: Volume, b: Blend, b_liters: Volume) -> Blend {
  claim every fruit: Fruit { keeps_fruit(result, a, a_liters, b, b_liters, fruit) }

  // Without canceling, the numbers would double in length whenever a split wine was reunited.
  (a_whole, b_whole) = lowest_terms(a.whole, b.whole)
  (a_amount, b_amount) = lowest_terms(natural(a_liters.units), natural(b_liters.units))
  (a_factor, b_factor) = (a_amount.mul(b_whole), b_amount.mul(a_whole))

  var parts = List<Part>()
  add_parts(edit parts, a.parts, a_factor)
  add_parts(edit parts, b.parts, b_factor)
  mixed = Blend { parts, whole: a_factor.mul(a.whole).add(b_factor.mul(b.whole)) }

  // Each pour's liters would otherwise stay in the numbers for good, and a racking has hundreds.
  // Looking only for their factors is much quicker than finding the lowest terms.
  mixed.canceled(a_amount.mul(b_amount).mul(a_amount.add(b_amount)))
}

// The same wine, with its weights divided by all that they have in common with `number`.
fn Blend.canceled(take self, number: Nat) -> Blend {
  claim every fruit: Fruit {
    weight_of(result.parts, fruit) * @whole.value()
      == weight_of(@parts, fruit) * result.whole.value()
  }

  var divisor = copy number
  for part in @parts {
    divisor = divisor.gcd(part.weight)
    if divisor.to_u64() == 1 { return self }
  }

  Blend { parts: divide_parts(@parts, divisor), whole: divide_exactly(@whole, divisor) }
}

fn divide_parts(parts: [Part], divisor: Nat) -> List<Part> {
  claim total_weight(result) * divisor.value() == total_weight(parts)
  claim every fruit: Fruit {
    weight_of(result, fruit) * divisor.value() == weight_of(parts, fruit)
  }

  var divided = List<Part>()
  for part in parts {
    divided.push(Part { origin: part.origin, weight: divide_exactly(part.weight, divisor) })
  }

  divided
}

fn add_parts(edit parts: List<Part>, added: [Part], factor: Nat) {
  claim total_weight(parts) == total_weight(old parts) + factor.value() * total_weight(added)
  claim every fruit: Fruit {
    weight_of(parts, fruit)
      == weight_of(old parts, fruit) + factor.value() * weight_of(added, fruit)
  }

  for part in added { add_part(edit parts, part.origin, factor.mul(part.weight)) }
}

fn add_part(edit parts: List<Part>, origin: Origin, weight: Nat) {
  claim total_weight(parts) == total_weight(old parts) + weight.value()
  claim every fruit: Fruit {
    weight_of(parts, fruit)
      == weight_of(old parts, fruit) + if fruit.includes(origin) { weight.value() } else { 0 }
  }

  if parts.find_where(part => part.origin == origin) is some(at) {
    parts[at].weight = parts[at].weight.add(weight)
  } else {
    parts.push(Part { origin, weight })
  }
}

// Returns the smallest numbers that are in the same ratio.
fn lowest_terms(a: Nat, b: Nat) -> (Nat, Nat) {
  proved require a.value() > 0 and b.value() > 0
  claim result.0.value() > 0 and result.1.value() > 0
  claim result.0.value() * b.value() == result.1.value() * a.value()

  divisor = a.gcd(b)
  (divide_exactly(a, divisor), divide_exactly(b, divisor))
}

// The library's gcd isn't proved, so this checks its answer.
fn divide_exactly(number: Nat, divisor: Nat) -> Nat {
  claim result.value() * divisor.value() == number.value()

  division = number.div_rem(divisor) else panic("a common divisor isn't zero")
  if not division.remainder.is_zero() { panic("a common divisor leaves no remainder") }
  division.quotient
}
