// Where wine comes from, and the ways to tell one wine's fruit from another's.

// One grape from one vineyard block in one year.
pub data Origin { grape: Text, year: Int, field: Text }

pub table Facet | title: Str {
  grape         | "Grape"
  year          | "Year"
  field         | "Field"
}

// Whether this is the name of its grape, its year or its field. It doesn't go through `name_by`,
// so that a slip there can't be in the claims too.
pub spec fn Origin.is_called(self, facet: Facet, name: Str) -> Bool {
  (facet == :grape and name == @grape)
    or (facet == :year and name == "{@year}")
    or (facet == :field and name == @field)
}

pub fn Origin.name_by(self, facet: Facet) -> Text {
  claim every name: Text { (name == result) == @is_called(facet, name) }

  match facet {
    :grape => @grape
    :year => "{@year}"
    :field => @field
  }
}

pub fn Origin.renamed(self, facet: Facet, name: Str) -> Origin {
  require facet != :year

  if facet == :grape { Origin { ..self, grape: name } } else { Origin { ..self, field: name } }
}

// The fruit that has any of these names, such as one grape, or all of an estate's own fields.
pub data Fruit { facet: Facet, names: List<Text> }

pub fn Fruit.includes(self, origin: Origin) -> Bool {
  claim result == any name in @names { origin.is_called(@facet, name) }

  // A vintage never counts wine from a year that it doesn't give.
  claim if result and @facet == :year {
    any name in @names { name.to_int() == origin.year }
  }

  @names.has(origin.name_by(@facet))
}
