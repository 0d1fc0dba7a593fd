// Exact fractions of a wine. Each blend lengthens them, so they soon outgrow an Int.
import big { Nat }
import ./units { Hundredths, Percent }

pub type Share { pub readonly part: Nat, pub readonly whole: Nat }
  claim 0 < @whole.value() and @part.value() <= @whole.value()

pub fn Share.new(take part: Nat, take whole: Nat) -> Share {
  proved require 0 < whole.value() and part.value() <= whole.value()

  Share { part, whole }
}

pub fn natural(number: Int) -> Nat {
  require number >= 0
  claim result.value() == number

  Nat.from_u64(u64(number))
}

pub fn Share.reaches(self, minimum: Percent) -> Bool {
  claim result == (@part.value() * 10_000 >= minimum.units * @whole.value())

  @part.mul(natural(10_000)).compare(natural(minimum.units).mul(@whole)) >= 0
}

// The percentage to show. It's rounded down, so that 84.996% never reads as 85.00%.
pub fn Share.percent(self) -> Percent {
  claim result.units == @part.value() * 10_000 / @whole.value()

  // The figure that's shown never disagrees with a verdict.
  claim every minimum: Percent { (result >= minimum) == @reaches(minimum) }

  division = @part.mul(natural(10_000)).div_rem(@whole) else panic("the whole isn't zero")
  Hundredths.units(Int(division.quotient.to_u64() else panic("a share is at most 100%")))
}

// The nearest float, which is only for drawing and for estimates of liters.
pub fn Share.fraction(self) -> F64 {
  @part.to_integer().divide_to_float(@whole.to_integer()) else panic("a share is from 0 to 1")
}
