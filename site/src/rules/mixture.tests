import ./blend { mix }
import ./helpers { pais, syrah }
import ./origin { Origin }

// Its grapes, years and fields cut across each other, and one field is named after a grape.
fn crossed() -> Blend {
  young_pais = Origin { grape: "País", year: 2025, field: "Syrah" }
  old_syrah = Origin { grape: "Syrah", year: 2024, field: "La Vega" }
  first = mix(Blend.pure(syrah), 100, Blend.pure(pais), 200)
  second = mix(Blend.pure(young_pais), 450, Blend.pure(old_syrah), 250)
  mix(first, 300, second, 700)
}

fn listed(facet: Facet) -> List<Text> {
  portions(crossed(), facet).map(portion => "{portion.name} {portion.share.percent()}")
}

test "a mixture is added up by grape, by year and by field, largest first" {
  expect listed(:grape) == ["País 65.00", "Syrah 35.00"]
  expect listed(:year) == ["2025 55.00", "2024 45.00"]
  expect listed(:field) == ["La Vega 45.00", "Syrah 45.00", "El Alto 10.00"]
}

test "a claim counts whole names of its own facet, each of them once" {
  (facet, names, percent) = each(
    (Facet.grape, "Syrah", 35),
    (Facet.field, "Syrah", 45),
    (Facet.grape, "Syrah+Syrah", 35),
    (Facet.field, "Syrah+El Alto", 55),
    (Facet.field, "Alto", 0),
    (Facet.year, "202", 0),
  )
  fruit = Fruit { facet, names: names.split('+').list().map(name => "{name}") }
  expect crossed().share(fruit).percent().units == percent * 100
}
