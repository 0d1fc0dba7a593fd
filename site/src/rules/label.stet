// What a label says about its wine, and whether that's true.
import ./blend { Blend, weight_of }
import ./origin { Fruit }
import ./units { Percent }

// At least `minimum` of the wine is this fruit.
pub data Claim { fruit: Fruit, minimum: Percent }

pub data Label { key id: Int, name: Text, claims: List<Claim> }

pub spec fn is_true_of(stated: Claim, blend: Blend) -> Bool {
  weight_of(blend.parts, stated.fruit) * 10_000 >= stated.minimum.units * blend.whole.value()
}

pub fn Claim.holds_for(self, blend: Blend) -> Bool {
  // Nothing is divided, so nothing is rounded.
  claim result == is_true_of(self, blend)

  // A label never gets to name fruit that isn't in the wine.
  claim if result and @minimum > 0 {
    any part in blend.parts { @fruit.includes(part.origin) }
  }

  blend.share(@fruit).reaches(@minimum)
}

pub fn Label.holds_for(self, blend: Blend) -> Bool {
  claim result == every stated in @claims { is_true_of(stated, blend) }

  @claims.all(stated => stated.holds_for(blend))
}

// The label that a wine comes nearest to, by how many points it falls short in all.
pub fn nearest(labels: [Label], blend: Blend) -> Label? {
  labels.min_by(
    label => label.claims.sum(
      stated => max(0, stated.minimum.units - blend.share(stated.fruit).percent().units)
    )
  )
}
