import ./blend { mix }
import ./helpers { pais, syrah }
import ./origin { Fruit }
import ./units { Percent }

fn at_least(minimum: Percent, grape: Str) -> Claim {
  Claim { fruit: Fruit { facet: :grape, names: [grape] }, minimum }
}

fn syrah_and_pais(syrah_liters: Volume, pais_liters: Volume) -> Blend {
  mix(Blend.pure(syrah), syrah_liters, Blend.pure(pais), pais_liters)
}

test "a limit is rounded down to the milliliter" {
  // 900 / 0.85 is 1,058.8235 liters.
  expect for_claim(at_least(85, "Syrah"), syrah_and_pais(9, 1), 1000, Blend.pure(pais))
    == :between(0, 58.823)
}

test "the claimed fruit in the added wine counts" {
  expect for_claim(at_least(85, "Syrah"), syrah_and_pais(9, 1), 1000, syrah_and_pais(6, 4))
    == :between(0, 200)
}

test "a wine that's exactly at the minimum can take only wine that's as good" {
  borderline = syrah_and_pais(85, 15)
  expect for_claim(at_least(85, "Syrah"), borderline, 1000, Blend.pure(pais)) == :between(0, 0)
  expect for_claim(at_least(85, "Syrah"), borderline, 1000, borderline) == :between(0, max_volume)
}

test "a claim that fails can be mended only by wine that's above the minimum" {
  weak = syrah_and_pais(8, 2)
  expect for_claim(at_least(85, "Syrah"), weak, 1000, Blend.pure(syrah))
    == :between(333.334, max_volume)
  expect for_claim(at_least(85, "Syrah"), weak, 1000, syrah_and_pais(85, 15)) == :no_amount
}

test "a label allows what all of its claims allow" {
  both = Label { id: 1, name: "Both", claims: [at_least(50, "Syrah"), at_least(20, "País")] }
  impossible = Label { ..both, claims: [at_least(85, "Syrah"), at_least(20, "País")] }
  expect for_label(both, Blend.pure(syrah), 100, Blend.pure(pais)) == :between(25, 100)
  expect for_label(impossible, Blend.pure(syrah), 100, Blend.pure(pais)) == :no_amount
}

test "a real blend passes at each limit, and fails a milliliter past it" (
  amounts: [Volume; 5],
  minimum: Percent,
) {
  (base, other) = (syrah_and_pais(amounts[0], amounts[1]), syrah_and_pais(amounts[2], amounts[3]))
  (stated, held) = (at_least(minimum, "Syrah"), amounts[4])
  allowed = for_claim(stated, base, held, other)
  (least, most) = if allowed is :between(from, to) { (from, to) } else { (held, max_volume) }
  for near_limit in [least - 0.001, least, most, most + 0.001] {
    added = Volume.of(near_limit) else continue
    expect stated.holds_for(mix(base, held, other, added)) == allowed.allows(added)
  }
}
