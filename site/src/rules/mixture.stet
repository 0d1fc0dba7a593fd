// A blend, added up by grape, by year or by field.
import ./blend { Blend, Part }
import ./origin { Facet, Fruit }
import ./share { Share }

pub data Portion { key name: Text, share: Share }

pub spec fn weight_called(parts: [Part], facet: Facet, name: Str) -> Int {
  parts.sum(part => if part.origin.is_called(facet, name) { part.weight.value() } else { 0 })
}

// The largest portion comes first.
pub fn portions(blend: Blend, facet: Facet) -> List<Portion> {
  // Each name in the wine is listed once, with all of its share, and no other name is.
  claim result.all_distinct(portion => portion.name)
  claim every part in blend.parts {
    any portion in result { part.origin.is_called(facet, portion.name) }
  }

  claim every portion in result {
    any part in blend.parts { part.origin.is_called(facet, portion.name) }
  }

  claim every portion in result {
    portion.share.part.value() == weight_called(blend.parts, facet, portion.name)
      and portion.share.whole.value() == blend.whole.value()
  }

  // No wine is left out or counted twice.
  claim result.sum(portion => portion.share.part.value()) == blend.whole.value()
  claim every at in 1..result.size {
    result[at - 1].share.part.value() >= result[at].share.part.value()
  }

  var found = List<Portion>()
  for name in Set.of(blend.parts.map(part => part.origin.name_by(facet))) {
    found.push(Portion { name, share: blend.share(Fruit { facet, names: [name] }) })
  }

  prove found.sum(portion => portion.share.part.value()) == blend.whole.value() by {
    names_share_out(blend.parts, facet, found)
    prove every part in blend.parts {
      found.any(portion => part.origin.is_called(facet, portion.name))
    }

    prove every portion in found {
      portion.share.part.value() == weight_called(blend.parts, facet, portion.name)
    }

    sum_same(
      found,
      portion => portion.share.part.value(),
      portion => weight_called(blend.parts, facet, portion.name),
    )
  }

  found.sort_with((a, b) => a.share.part.compare(b.share.part) > 0)
  found
}

// With no name given twice, the portions have just the weight of the parts that they name.
proof fn names_share_out(parts: [Part], facet: Facet, listed: [Portion]) {
  require listed.all_distinct(portion => portion.name)
  claim listed.sum(portion => weight_called(parts, facet, portion.name))
    == parts.sum(part => if listed.any(portion => part.origin.is_called(facet, portion.name)) {
      part.weight.value()
    } else {
      0
    })

  if listed.size > 0 { names_share_out(parts, facet, listed[..listed.size - 1]) }
}
