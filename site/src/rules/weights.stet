// Every weight is kept in whole grams. Kilograms are only for typing and for reading.
import unicode

// No weighing comes near a thousand tonnes, and the limit keeps a season's totals from overflowing.
pub const max_grams = 1_000_000_000

pub type Grams = Int where 1 <= it <= max_grams
pub type GramsOrZero = Int where 0 <= it <= max_grams
pub type Kilograms = Decimal(3)

pub type DecimalMark = point | comma

const no_break_space = "\u{a0}"

// Writes a weight in kilograms, without rounding away a gram.
pub fn DecimalMark.kg(self, grams: Int) -> Text {
  require grams >= 0

  whole = (grams / 1000).with_commas()
  match self {
    :point => "{whole}{decimals(".", grams)} kg"
    :comma => "{whole.replace(",", no_break_space)}{decimals(",", grams)}{no_break_space}kg"
  }
}

// Writes a weight for a field. It has no spaces, which adding a digit would put out of place.
pub fn write_with_comma(grams: Int) -> Text {
  require grams >= 0

  "{grams / 1000}{decimals(",", grams)}"
}

// What follows the whole kilograms, which is nothing if there are no grams over.
fn decimals(mark: Str, grams: Int) -> Text {
  var fraction = (grams % 1000).zero_pad(3)
  while fraction.ends_with("0") { fraction.truncate(fraction.size - 1) }
  if fraction.is_empty() { "" } else { "{mark}{fraction}" }
}

// Reads what was typed where the decimal mark is a comma. It never rounds, so part of a gram gives
// none.
pub fn read_with_comma(typed: Str) -> Kilograms? {
  text = with_plain_digits_and_spaces(typed)
  has_point = text.has('.')
  (whole, after_mark) = text.trim().cut(if has_point { '.' } else { ',' })
  digits = try ungrouped(whole)
  fraction = after_mark else return Kilograms.read(digits)

  // Any other point might be between the thousands.
  if has_point and not (fraction.size <= 2 and fraction.parse_digits(10) is not none) {
    return none
  }

  Kilograms.read("{digits}.{fraction}")
}

// A weight that's copied from the page has no-break spaces, and some keyboards have other digits.
fn with_plain_digits_and_spaces(typed: Str) -> Text {
  var plain = ""
  for character in typed.chars {
    if unicode.digit_value(character) is some(digit) {
      plain.add("{digit}")
    } else {
      plain.push_char(if character.is_space() { ' ' } else { character })
    }
  }

  plain
}

// Returns none if a space isn't between thousands, since "12 5" is more likely a slip than 125.
fn ungrouped(whole: Str) -> Text? {
  if not whole.has(' ') { return whole }
  number = try whole.replace(" ", "").to_int()
  if number.with_commas().replace(",", " ") == whole { "{number}" } else { none }
}

expect DecimalMark.point.kg(0) == "0 kg"
expect DecimalMark.point.kg(1) == "0.001 kg"
expect DecimalMark.point.kg(12_500) == "12.5 kg"
expect DecimalMark.point.kg(1_200_000) == "1,200 kg"
expect DecimalMark.point.kg(1_200_050) == "1,200.05 kg"
expect DecimalMark.comma.kg(1) == "0,001\u{a0}kg"
expect DecimalMark.comma.kg(1_200_050) == "1\u{a0}200,05\u{a0}kg"
expect DecimalMark.comma.kg(max_grams) == "1\u{a0}000\u{a0}000\u{a0}kg"
