// The names of vessels that are added together.
import ./typed { Mistake }

// `count` is none if its field has no number.
pub fn numbered_names(first: Str, count: Int?) -> List<Text> {
  claim if succeeds {
    count == result.size and 1 <= result.size <= 200 and result[0] == first
  }

  if count is not some(1..=200) { fail Mistake { message: "Enter a count from 1 to 200." } }
  var names: List<Text> = [first]
  while names.size != count {
    names.push(next_name(names[names.size - 1]) else fail Mistake {
      message: "To add several, end the name in a number, as in Barrel 9 or B-09.",
    })
  }

  names
}

// This counts on the digits themselves, so leading zeros are kept and no number is too long.
fn next_name(name: Str) -> Text? {
  start = (name.bytes.find_last_where(byte => not byte.is_digit()) else -1) + 1
  (stem, digits) = (name[..start], name[start..])
  if digits.is_empty() { return none }
  at = digits.bytes.find_last_where(digit => digit != '9')
    else return "{stem}1{"0".repeat(digits.size)}"
  "{stem}{digits[..at]}{Char(digits[at] + 1)}{"0".repeat(digits.size - at - 1)}"
}
