// A wine's portions, side by side.
import ../rules/blend { Blend }
import ../rules/mixture { portions }
import ../rules/origin { Facet }
import ../words
import ./colors

pub view MixtureBar(blend: Blend, facet: Facet) {
  <div class="bar" aria-hidden="true">
    for portion in portions(blend, facet) {
      <span
        class="tone-{colors.tone(facet, portion.name)}"
        style.width="{portion.share.fraction() * 100.0}%"
      ></span>
    }
  </div>
}

// The mixture by grape, by year and by field.
pub view Mixture(blend: Blend) {
  <div class="mixture">
    for facet in Facet.all {
      <div class="by-{facet.name}">
        <h3>"By {facet.name}"</h3>
        <MixtureBar blend={blend} facet={facet}/>
        <ul>
          for portion in portions(blend, facet) {
            <li>
              <span class="swatch tone-{colors.tone(facet, portion.name)}"></span>
              "{portion.name} "
              <b class="number">{words.percent(portion.share)}</b>
            </li>
          }
        </ul>
      </div>
    }
  </div>
}
