// Where wine comes from, and the ways to tell one wine's fruit from another's.

// One grape from one vineyard block in one year.
pub data Origin { grape: Text, year: Int, field: Text }

pub table Facet | title: Str {
  grape         | "Grape"
  year          | "Year"
  field         | "Field"
}

pub fn Origin.name_by(self, facet: Facet) -> Text {
  match facet {
    :grape => @grape
    :year => "{@year}"
    :field => @field
  }
}

pub fn Origin.renamed(self, facet: Facet, name: Str) -> Origin {
  require facet != :year

  if facet == :grape { Origin { ..self, grape: name } } else { Origin { ..self, field: name } }
}

// The fruit that has any of these names, such as one grape, or all of an estate's own fields.
pub data Fruit { facet: Facet, names: List<Text> }

pub fn Fruit.includes(self, origin: Origin) -> Bool { @names.has(origin.name_by(@facet)) }
