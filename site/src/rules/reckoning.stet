// What a vessel's wine is made of, reckoned from the entries alone as it would be on paper. It's
// never run. The mixtures that the page works out are proved to agree with it.
import ./allowance { same_sign, surplus }
import ./blend { Blend, keeps_fruit, weight_of }
import ./entry { Entry, VesselId, held_after }
import ./label { Claim, is_true_of }
import ./origin { Fruit }
import ./units { Volume }

pub spec data Fraction { part: Int, whole: Int }

// How much of a vessel's wine is this fruit, after these entries. Only pouring in changes it.
pub spec fn fraction_in(entries: [Entry], vessel: VesselId, fruit: Fruit) -> Fraction {
  decreases 2 * entries.size
  claim result.whole > 0

  last = entries.last() else return Fraction { part: 0, whole: 1 }
  earlier = entries[..entries.size - 1]
  own = fraction_in(earlier, vessel, fruit)
  if last.destination() != vessel { return own }

  added = fraction_moved(earlier, last, fruit)
  held = held_after(earlier, vessel)
  if held <= 0 { added } else { average(own, held, added, last.liters.units) }
}

// The same for the wine that the next entry presses or draws off.
pub spec fn fraction_moved(earlier: [Entry], entry: Entry, fruit: Fruit) -> Fraction {
  decreases 2 * earlier.size + 1
  claim result.whole > 0

  match entry.work {
    :pressing(origin, _) => Fraction { part: if fruit.includes(origin) { 1 } else { 0 }, whole: 1 }
    :transfer(from, _) | :top_up(from, _) | :loss(from) | :bottling(from, _) =>
      fraction_in(earlier, from, fruit)
  }
}

// The average of two fractions, weighted by their milliliters.
pub spec fn average(a: Fraction, a_amount: Int, b: Fraction, b_amount: Int) -> Fraction {
  Fraction {
    part: a_amount * a.part * b.whole + b_amount * b.part * a.whole,
    whole: (a_amount + b_amount) * a.whole * b.whole,
  }
}

pub spec fn has_fraction(blend: Blend, fruit: Fruit, fraction: Fraction) -> Bool {
  weight_of(blend.parts, fruit) * fraction.whole == fraction.part * blend.whole.value()
}

// Whether this is exactly the wine that's in a vessel after these entries.
pub spec fn is_wine_in(blend: Blend, entries: [Entry], vessel: VesselId) -> Bool {
  every fruit: Fruit {
    has_fraction(blend, fruit, fraction_in(entries, vessel, fruit))
  }
}

// Whether this is exactly the wine that the next entry presses or draws off.
pub spec fn is_wine_of(blend: Blend, earlier: [Entry], entry: Entry) -> Bool {
  every fruit: Fruit {
    has_fraction(blend, fruit, fraction_moved(earlier, entry, fruit))
  }
}

// Whether a claim is true of a vessel's wine after these entries.
pub spec fn is_true_in(stated: Claim, entries: [Entry], vessel: VesselId) -> Bool {
  fraction = fraction_in(entries, vessel, stated.fruit)
  fraction.part * 10_000 >= stated.minimum.units * fraction.whole
}

// So the verdict on a vessel's wine is the one that the entries give.
pub proof fn verdict_is_reckoned(stated: Claim, blend: Blend, entries: [Entry], vessel: VesselId) {
  require is_wine_in(blend, entries, vessel)
  claim is_true_of(stated, blend) == is_true_in(stated, entries, vessel)

  fraction = fraction_in(entries, vessel, stated.fruit)
  same_sign(
    surplus(stated, blend),
    fraction.whole,
    fraction.part * 10_000 - stated.minimum.units * fraction.whole,
    blend.whole.value(),
  )
}

// No wine has fruit that hadn't been pressed by then.
pub proof fn unpressed_fruit_is_absent(entries: [Entry], vessel: VesselId, fruit: Fruit) {
  require every entry in entries {
    if entry.work is :pressing(origin, _) { not fruit.includes(origin) }
  }

  claim fraction_in(entries, vessel, fruit).part == 0

  if entries.last() is some(last) {
    unpressed_fruit_is_absent(entries[..entries.size - 1], vessel, fruit)
    if last.source() is some(from) {
      unpressed_fruit_is_absent(entries[..entries.size - 1], from, fruit)
    }
  }
}

// A mix that keeps every liter of each fruit is the wine that's reckoned.
pub proof fn pour_is_reckoned(
  earlier: [Entry],
  entry: Entry,
  into: VesselId,
  own: Blend,
  held: Volume,
  added: Blend,
  mixed: Blend,
) {
  require entry.destination() == into and held.units == held_after(earlier, into)
  require is_wine_in(own, earlier, into) and is_wine_of(added, earlier, entry)
  require every fruit: Fruit { keeps_fruit(mixed, own, held, added, entry.liters, fruit) }
  claim is_wine_in(mixed, earlier + [entry], into)

  prove every fruit: Fruit {
    has_fraction(mixed, fruit, fraction_in(earlier + [entry], into, fruit))
  } by {
    mix_is_average(
      mixed,
      own,
      held,
      added,
      entry.liters,
      fruit,
      fraction_in(earlier, into, fruit),
      fraction_moved(earlier, entry, fruit),
    )
  }
}

proof fn mix_is_average(
  mixed: Blend,
  own: Blend,
  held: Volume,
  added: Blend,
  liters: Volume,
  fruit: Fruit,
  a: Fraction,
  b: Fraction,
) {
  require keeps_fruit(mixed, own, held, added, liters, fruit)
  require has_fraction(own, fruit, a) and has_fraction(added, fruit, b)
  claim has_fraction(mixed, fruit, average(a, held.units, b, liters.units))

  // Both sides are multiplied by the two wines' wholes, as they are in `keeps_fruit`.
  wanted = average(a, held.units, b, liters.units)
  (own_whole, added_whole) = (own.whole.value(), added.whole.value())
  (own_weight, added_weight) = (weight_of(own.parts, fruit), weight_of(added.parts, fruit))
  brought = held.units * own_weight * added_whole + liters.units * added_weight * own_whole
  prove brought * a.whole * b.whole == wanted.part * own_whole * added_whole
  (left, right) = (weight_of(mixed.parts, fruit) * wanted.whole, wanted.part * mixed.whole.value())
  prove left * (own_whole * added_whole) == brought * a.whole * b.whole * mixed.whole.value()
  cancels(left, right, own_whole * added_whole)
}

proof fn cancels(a: Int, b: Int, factor: Int) {
  require factor > 0 and a * factor == b * factor
  claim a == b
}
