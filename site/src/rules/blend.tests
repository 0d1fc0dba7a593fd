import random
import ./units { Liters }

fn wine(grape: Str) -> Blend { Blend.pure(Origin { grape, year: 2025, field: "El Alto" }) }

fn share_of(blend: Blend, grape: Str) -> Share {
  blend.share(Fruit { facet: :grape, names: [grape] })
}

test "wines mix in proportion to their liters" {
  first = mix(wine("Syrah"), 300, wine("País"), 100)
  second = mix(first, 200, wine("País"), 50)
  expect share_of(first, "Syrah").percent() == 75
  expect share_of(second, "Syrah").percent() == 60 and share_of(second, "País").percent() == 40
  expect share_of(second, "Merlot").percent() == 0
  expect second.parts.size == 2
}

test "thirds add up to the whole" {
  thirds = mix(wine("Syrah"), 1, wine("País"), 2)
  expect share_of(thirds, "País").percent() == 66.66
  expect thirds.share(Fruit { facet: :grape, names: ["Syrah", "País"] }).reaches(100)
}

test "a milliliter short of 85% isn't 85%, and isn't shown as it" {
  exact = share_of(mix(wine("Syrah"), 85_000, wine("País"), 15_000), "Syrah")
  short = share_of(mix(wine("Syrah"), 84_999.999, wine("País"), 15_000), "Syrah")
  expect exact.reaches(85) and exact.percent() == 85
  expect not short.reaches(85) and short.percent() == 84.99
}

test "the numbers grow slowly when two wines are poured back and forth" {
  var a = wine("Syrah"), b = wine("País")
  for _ in 0..200 {
    a = mix(a, 221.337, b, 3.663)
    b = mix(b, 219.001, a, 5.999)
  }

  expect a.whole.bit_length() <= 400 * 18
}

// How many bits longer a wine's numbers are than its shares need.
fn needless_bits(blend: Blend) -> Int {
  var divisor = copy blend.whole
  for part in blend.parts { divisor = divisor.gcd(part.weight) }
  divisor.bit_length() - 1
}

fn any_volume(edit rng: random.Rng, most_liters: Int) -> Volume {
  Liters.units(1 + rng.below(most_liters * 1000))
}

// Fills the barrels, tops each up a few times, and pours them back together without their lees.
fn racked(filling: Blend, topping: Blend, sizes: [Volume], edit rng: random.Rng) -> Blend {
  var tank = copy filling, held: Liters = 0
  top_ups = rng.below(4)
  for size in sizes {
    var barrel = copy filling
    for _ in 0..top_ups {
      lost = any_volume(edit rng, 5)
      barrel = mix(barrel, size - lost, topping, lost)
    }

    poured = size - any_volume(edit rng, 3)
    tank = if held == 0 { barrel } else { mix(tank, held, barrel, poured) }
    held += poured
  }

  tank
}

// The time that a book takes follows the length of its numbers.
test "however many barrels are racked, the numbers stay about as short as the shares allow" {
  set_time_limit(120s)
  var rng = random.new(each(0..12))
  kinds: List<Volume> = [225, 228, 300]
  sizes = List.filled_by(2 + rng.below(199), _ => kinds[rng.below(kinds.size)])
  var tank = mix(wine("Syrah"), any_volume(edit rng, 9000), wine("País"), 5000)
  var topping = wine("Merlot")
  for _ in 0..4 {
    tank = racked(tank, topping, sizes, edit rng)
    topping = mix(topping, any_volume(edit rng, 9000), tank, 400)

    // A short factor can be left by chance.
    expect needless_bits(tank) <= 64 and needless_bits(topping) <= 64
  }
}
