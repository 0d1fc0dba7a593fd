fn read_as(text: Str, notation: Notation) -> Text {
  figure = Figure.typed(text, notation)
  if figure.amount() is some(liters) { return "{liters.units} mL" }
  if (figure.advice() else "").contains("two numbers") { "two" } else { "refused" }
}

test "what's typed is read by the browser's language" {
  (text, english, chilean, french) = each(
    ("1,500", "two", "two", "two"),
    ("+1,500", "two", "two", "two"),
    ("1.500", "1500 mL", "two", "1500 mL"),
    (" 220.000 ", "220000 mL", "two", "220000 mL"),
    ("１．５００", "1500 mL", "two", "1500 mL"),
    ("56.0540", "56054 mL", "56054 mL", "56054 mL"),
    ("56,0540", "refused", "56054 mL", "56054 mL"),
    ("2,5", "refused", "2500 mL", "2500 mL"),
    ("0.375", "375 mL", "375 mL", "375 mL"),
    ("0,375", "refused", "375 mL", "375 mL"),
    ("1500,125", "refused", "1500125 mL", "1500125 mL"),
    ("1,500.5", "1500500 mL", "refused", "refused"),
    ("1,500,000", "1500000000 mL", "refused", "refused"),
    ("15,00,000", "1500000000 mL", "refused", "refused"),
    ("1,5,000", "refused", "refused", "refused"),
    ("1,50", "refused", "1500 mL", "1500 mL"),
    ("5²", "refused", "refused", "refused"),
    ("1.500,5", "refused", "refused", "refused"),
    ("1.5,5", "refused", "refused", "refused"),
    ("1.5001", "refused", "refused", "refused"),
    ("5.", "5000 mL", "5000 mL", "5000 mL"),
    ("100000000.001", "refused", "refused", "refused"),
  )
  expect Notation.all.map(notation => read_as(text, notation)) == [english, chilean, french]
}

test "the page's own figure, typed back, is the same amount" (liters: Level, notation: Notation) {
  text = Figure.of(liters, notation).text
  expect read_as(text, notation) == "{liters.units} mL"

  // It ends in a needless 0 only where it would otherwise be refused.
  is_two = notation == :chilean and 1 <= liters < 1000 and liters.units % 10 != 0
  expect text == if is_two { "{liters}0" } else { plainly(liters) }
  expect read_as(plainly(liters), notation) == if is_two { "two" } else { "{liters.units} mL" }
}

test Notation.write {
  :chilean, 2050     => "2050"
  :chilean, 426.5    => "426.5"
  :chilean, 2003.946 => "2003.946"
  :chilean, 46.054   => "46.0540"
  :chilean, 0.999    => "0.999"
  :chilean, 1.001    => "1.0010"
  :chilean, 999.999  => "999.9990"
  :chilean, 1000.001 => "1000.001"
  :french, 46.054    => "46.054"
  :english, 46.054   => "46.054"
}

type FourToSixDigits = Int where 1000 <= it <= 999_999

test "both ways that are offered for two numbers can be typed" (digits: FourToSixDigits) {
  (notation, mark) = each((Notation.english, ","), (Notation.chilean, ","), (Notation.chilean, "."))
  figure = Figure.typed("{digits / 1000}{mark}{(digits % 1000).zero_pad(3)}", notation)
  expect figure.amount() is none
  offered = figure.advice()?.cut_text("Write ").1?.strip_suffix(".") else ""
  amounts = offered.split_text(" or ").list().map(way => read_as(way, notation))
  expect amounts == ["{digits * 1000} mL", "{digits} mL"]
}

test "any text is either an amount or gets advice" (text: Text, notation: Notation) {
  figure = Figure.typed(text, notation)
  expect figure.text == text and (figure.amount() is none) == (figure.advice() is not none)
}
