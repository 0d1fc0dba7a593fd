// Liters as they're written in a field, by the page or by a person.
import unicode
import ../rules/units { Level, Liters, Volume, max_volume }
import ./typed { Mistake, needed }

// How a browser's language writes numbers: 1,234.5 in English, 1.234,5 in Chile and 1 234,5 in
// French. The page is in English, so English's marks count in all of them too.
pub table Notation | has_decimal_comma: Bool | thousands_marks: Str {
  english          | false                   | ","
  chilean          | true                    | ",."
  french           | true                    | ","
}

// Liters as a field would take them. In Chile, 46.054 could be two numbers, so it's 46.0540.
pub fn Notation.write(self, liters: Liters) -> Text {
  text = plainly(liters)
  if could_be_two(text, self) { "{text}0" } else { text }
}

fn Notation.most_liters(self) -> Text {
  if @has_decimal_comma { @write(max_volume) } else { "100,000,000" }
}

type Reading = number(Liters, Notation) | unread(advice: Text)

// What a field shows, with what it means.
pub type Figure { pub readonly text: Text, reading: Reading }

const usual_advice =
  "Write the liters with no thousands mark and at most three decimals, as in 1500 or 266.5."

pub fn Figure.blank() -> Figure { Figure { text: "", reading: :unread(usual_advice) } }

pub fn Figure.of(liters: Level, notation: Notation) -> Figure {
  claim result.amount() == liters

  Figure { text: notation.write(liters), reading: :number(liters, notation) }
}

pub fn Figure.typed(text: Str, notation: Notation) -> Figure {
  Figure { text, reading: reading_of(in_ascii(unicode.trim(text)), notation) }
}

pub fn Figure.is_blank(self) -> Bool { unicode.trim(@text).is_empty() }

pub fn Figure.amount(self) -> Level? {
  :number(liters, _) = @reading else return none
  Level.of(liters)
}

// What to write instead, if it isn't an amount.
pub fn Figure.advice(self) -> Text? {
  match @reading {
    :unread(advice) => advice
    :number(_, notation) if @amount() is none => "Write from 0 to {notation.most_liters()} liters."
    else => none
  }
}

// The liters for a form to save. Fails with a Mistake if there are none.
pub fn Figure.volume(self) -> Volume {
  claim succeeds == (@amount() is some(liters) and liters > 0)
  claim if succeeds { @amount() == result }

  match @reading {
    :number(liters, notation) =>
      needed(Volume.of(liters), "Enter from 0.001 to {notation.most_liters()} liters.")
    :unread(message) => fail Mistake { message }
  }
}

// The same, for a form that takes 0.
pub fn Figure.level(self) -> Level {
  claim succeeds == (@amount() is not none)
  claim if succeeds { @amount() == result }

  @amount()
    else fail Mistake { message: @advice() else panic("it has no amount, so it has advice") }
}

// With no needless zeros and no thousands mark.
fn plainly(liters: Liters) -> Text {
  var text = liters.text()
  while text.ends_with("0") { text.truncate(text.size - 1) }
  text.strip_suffix(".") else text
}

fn reading_of(text: Str, notation: Notation) -> Reading {
  if could_be_two(text, notation) { return :unread(both_ways(text, notation)) }
  plain = if notation.has_decimal_comma { text.replace(",", ".") } else { ungrouped(text) }
  if Liters.read(plain) is some(liters) { :number(liters, notation) } else { :unread(usual_advice) }
}

// Whether its only mark could stand before either thousands or decimals, as in 1,500.
fn could_be_two(text: Str, notation: Notation) -> Bool {
  [mark] = text.bytes.filter(byte => byte is ',' | '.') else return false
  notation.thousands_marks.bytes.has(mark) and is_grouped(text, mark)
}

// Whether it's a whole number with `mark` between its groups, as in 1,500,000 or India's 15,00,000.
fn is_grouped(text: Str, mark: u8) -> Bool {
  groups = (text.strip_prefix("+") else text).bytes.split(mark).list()
  groups.all(group => 1 <= group.size <= 3 and group.all(byte => byte.is_digit()))
    and not groups[0].starts_with("0")
    and groups[1..].all(group => group.size >= 2)
    and groups.last()?.size == 3
}

// Turns 1,500.5 into 1500.5, and leaves a comma that's out of place.
fn ungrouped(text: Str) -> Text {
  whole = text.cut('.').0
  if is_grouped(whole, ',') { whole.replace(",", "") + text[whole.size..] } else { text }
}

fn both_ways(text: Str, notation: Notation) -> Text {
  smaller = Liters.read(text.replace(",", ".")) else panic("it has digits and one mark")
  ways = "{notation.write(smaller * 1000)} or {notation.write(smaller)}"
  "{text} could be two numbers. Write {ways}."
}

// Some keyboards have digits and a decimal point of their own.
fn in_ascii(text: Str) -> Text {
  var ascii = ""
  for char in text.replace("．", ".").replace("٫", ".").chars {
    ascii.add(if unicode.digit_value(char) is some(digit) { "{digit}" } else { "{char}" })
  }

  ascii
}
