// Every weight is kept in whole grams. Kilograms are only for typing and for reading.

// No weighing comes near a thousand tonnes, and the limit keeps a season's totals from overflowing.
pub const max_grams = 1_000_000_000

pub type Grams = Int where 1 <= it <= max_grams
pub type GramsOrZero = Int where 0 <= it <= max_grams
pub type Kilograms = Decimal(3)

// Writes a weight in kilograms, without rounding away a gram.
pub fn kg(grams: Int) -> Text {
  require grams >= 0

  var fraction = (grams % 1000).zero_pad(3)
  while fraction.ends_with("0") { fraction.truncate(fraction.size - 1) }
  whole = (grams / 1000).with_commas()
  if fraction.is_empty() { "{whole} kg" } else { "{whole}.{fraction} kg" }
}

expect kg(0) == "0 kg"
expect kg(1) == "0.001 kg"
expect kg(12_500) == "12.5 kg"
expect kg(1_200_000) == "1,200 kg"
expect kg(1_200_050) == "1,200.05 kg"
