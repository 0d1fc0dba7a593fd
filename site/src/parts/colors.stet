// Each grape, year and field has one color, wherever it's drawn.
import ../rules/names { pressed_names }
import ../rules/origin { Facet }
import ../store

// The style sheet has this many `tone-` classes.
const tone_count = 12

// What the drawings are colored by.
pub var facet = Facet.grape

live names = Facet.all.map(it => pressed_names(store.book, it))

// The facets start at different tones, so that a year isn't taken for a grape.
table first_tone(by: Facet) -> Int {
  :grape => 0
  :year  => 10
  :field => 5
}

pub fn tone(by: Facet, name: Str) -> Int {
  position = @names[Int(by)].find_where(known => known == name) else 0
  (first_tone(by) + position) % tone_count
}

pub view Legend() {
  <div class="legend">
    <div class="segmented" role="group" aria-label="Color by">
      for choice in Facet.all {
        <button class="small" aria-pressed={choice == @facet} on.click={@facet = choice}>
          {choice.title}
        </button>
      }
    </div>
    <ul>
      for name in @names[Int(@facet)] {
        <li><span class="swatch tone-{tone(@facet, name)}"></span>{name}</li>
      }
    </ul>
  </div>
}
