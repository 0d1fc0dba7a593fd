fn wine(grape: Str) -> Blend { Blend.pure(Origin { grape, year: 2025, field: "El Alto" }) }

fn share_of(blend: Blend, grape: Str) -> Share {
  blend.share(Fruit { facet: :grape, names: [grape] })
}

test "wines mix in proportion to their liters" {
  first = mix(wine("Syrah"), 300, wine("País"), 100)
  second = mix(first, 200, wine("País"), 50)
  expect share_of(first, "Syrah").percent() == 75
  expect share_of(second, "Syrah").percent() == 60 and share_of(second, "País").percent() == 40
  expect share_of(second, "Merlot").percent() == 0
  expect second.parts.size == 2
}

test "thirds add up to the whole" {
  thirds = mix(wine("Syrah"), 1, wine("País"), 2)
  expect share_of(thirds, "País").percent() == 66.66
  expect thirds.share(Fruit { facet: :grape, names: ["Syrah", "País"] }).reaches(100)
}

test "a milliliter short of 85% isn't 85%, and isn't shown as it" {
  exact = share_of(mix(wine("Syrah"), 85_000, wine("País"), 15_000), "Syrah")
  short = share_of(mix(wine("Syrah"), 84_999.999, wine("País"), 15_000), "Syrah")
  expect exact.reaches(85) and exact.percent() == 85
  expect not short.reaches(85) and short.percent() == 84.99
}

test "the numbers grow slowly when two wines are poured back and forth" {
  var a = wine("Syrah"), b = wine("País")
  for _ in 0..200 {
    a = mix(a, 221.337, b, 3.663)
    b = mix(b, 219.001, a, 5.999)
  }

  expect a.whole.bit_length() <= 400 * 18
}
