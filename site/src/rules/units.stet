// Volumes are exact to the milliliter, and the percentages that people set to the hundredth.

pub type Liters = Decimal(3)

// This is far more than any tank holds. It keeps a slip of the keyboard from overflowing a total.
pub const max_volume: Liters = 100_000_000

// What a vessel holds, which may be nothing.
pub type Level = Liters where 0 <= it <= max_volume

// What's pressed, moved or lost, or a vessel's size.
pub type Volume = Liters where 0 < it <= max_volume, "Enter from 0.001 to 100,000,000 liters."

pub type Hundredths = Decimal(2)
pub type Percent = Hundredths where 0 <= it <= 100, "Enter from 0 to 100 percent."

pub fn to_float(liters: Liters) -> F64 { F64(liters.units) / 1000.0 }
