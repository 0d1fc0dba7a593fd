// Every field for liters is this one. A field that's tied to a Decimal would show 225 as 225.000.
import browser
import ./figure { Figure, Notation }

pub view LitersField(title: Str, edit figure: Figure, ...input) {
  <label>
    {title}
    <input
      inputmode="decimal"
      value={@figure.text}
      on.input={@figure = Figure.typed(value, browser_notation())}
      ...
    />
  </label>
}

// `locale` can't tell this, since it goes by the page's language and not the browser's.
fn browser_notation() -> Notation {
  // A language that the browser can't make out gets the notation that guesses least.
  format = NumberFormat(navigator.language) catch _ { return :chilean }
  sample = format.format(1234567.5)
  if not sample.ends_with(",5") { :english } else if sample.has('.') { :chilean } else { :french }
}
