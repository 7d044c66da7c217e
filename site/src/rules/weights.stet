// Every weight is kept in whole grams. Kilograms are only for typing and for reading.

// No weighing comes near a thousand tonnes, and the limit keeps a season's totals from overflowing.
pub const max_grams = 1_000_000_000

pub type Grams = Int where 1 <= it <= max_grams
pub type GramsOrZero = Int where 0 <= it <= max_grams
pub type Kilograms = Decimal(3)

pub type DecimalMark = point | comma

const no_break_space = "\u{a0}"

// Writes a weight in kilograms, without rounding away a gram.
pub fn DecimalMark.kg(self, grams: Int) -> Text {
  require grams >= 0

  whole = (grams / 1000).with_commas()
  match self {
    :point => "{whole}{decimals(".", grams)} kg"
    :comma => "{whole.replace(",", no_break_space)}{decimals(",", grams)}{no_break_space}kg"
  }
}

// What follows the whole kilograms, which is nothing if there are no grams over.
fn decimals(mark: Str, grams: Int) -> Text {
  var fraction = (grams % 1000).zero_pad(3)
  while fraction.ends_with("0") { fraction.truncate(fraction.size - 1) }
  if fraction.is_empty() { "" } else { "{mark}{fraction}" }
}

expect DecimalMark.point.kg(0) == "0 kg"
expect DecimalMark.point.kg(1) == "0.001 kg"
expect DecimalMark.point.kg(12_500) == "12.5 kg"
expect DecimalMark.point.kg(1_200_000) == "1,200 kg"
expect DecimalMark.point.kg(1_200_050) == "1,200.05 kg"
expect DecimalMark.comma.kg(1) == "0,001\u{a0}kg"
expect DecimalMark.comma.kg(1_200_050) == "1\u{a0}200,05\u{a0}kg"
expect DecimalMark.comma.kg(max_grams) == "1\u{a0}000\u{a0}000\u{a0}kg"
