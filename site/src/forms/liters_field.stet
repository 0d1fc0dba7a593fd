// Every field for liters is this one. A field that's tied to a Decimal would show 225 as 225.000.
import ../language
import ./figure { Figure }

pub view LitersField(title: Str, edit figure: Figure, ...input) {
  <label>
    {title}
    <input
      inputmode="decimal"
      value={@figure.text}
      on.input={@figure = Figure.typed(value, language.notation)}
      ...
    />
  </label>
}
