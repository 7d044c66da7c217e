// Every weight is kept in whole grams. Kilograms are only for typing and for reading.
import unicode

part proofs/weights

// No weighing comes near a thousand tonnes, and the limit keeps a season's totals from overflowing.
pub const max_grams = 1_000_000_000

pub type Grams = Int where 1 <= it <= max_grams
pub type GramsOrZero = Int where 0 <= it <= max_grams
pub type Kilograms = Decimal(3)

pub type DecimalMark = point | comma

const no_break_space = "\u{a0}"
const unit = "\u{a0}kg"

// Whether the text is this weight with a decimal comma: its kilograms, with or without spaces
// between the thousands, and then any grams as a comma and up to three decimals.
pub spec fn spells(text: [u8], grams: Int) -> Bool {
  require grams >= 0

  (whole, places) = text.cut(',')
  spells_kilograms(whole, grams / 1000) and match places {
    some(digits) => digits.size > 0 and spells_grams(digits, grams % 1000)
    none => grams % 1000 == 0
  }
}

spec fn spells_kilograms(text: [u8], kilograms: Int) -> Bool {
  require kilograms >= 0

  text == decimal(kilograms)
    or text == grouped(kilograms, " ")
    or text == grouped(kilograms, no_break_space)
}

spec fn grouped(number: Int, space: [u8]) -> [u8] {
  decimal_with_commas(number).replace(",", space)
}

// The places after the comma count hundreds, tens and single grams.
spec fn spells_grams(places: [u8], grams: Int) -> Bool {
  places.size <= 3
    and are_digits(places)
    and grams == 100 * digit_at(places, 0) + 10 * digit_at(places, 1) + digit_at(places, 2)
}

spec fn digit_at(places: [u8], at: Size) -> Int {
  if at < places.size { Int(places[at]) - '0' } else { 0 }
}

spec fn are_digits(text: [u8]) -> Bool {
  every byte in text { '0' <= byte <= '9' }
}

// Writes a weight in kilograms, without rounding away a gram.
pub fn DecimalMark.kg(self, grams: Int) -> Text {
  require grams >= 0
  claim if self == :comma {
    result.ends_with(unit) and spells(result.bytes[..result.size - unit.size], grams)
  }

  whole = (grams / 1000).with_commas()
  match self {
    :point => "{whole}{decimals(".", grams)} kg"
    :comma => "{whole.replace(",", no_break_space)}{decimals(",", grams)}{unit}"
  }
}

// Writes a weight for a field. It has no spaces, which adding a digit would put out of place.
pub fn write_with_comma(grams: Int) -> Text {
  require grams >= 0
  claim spells(result, grams)

  "{grams / 1000}{decimals(",", grams)}"
}

// What follows the whole kilograms, which is nothing if there are no grams over.
fn decimals(mark: Str, grams: Int) -> Text {
  claim if mark == "," and grams >= 0 { spells_decimals(result, grams % 1000) }

  var fraction = (grams % 1000).zero_pad(3)
  while fraction.ends_with("0") {
    invariant if grams >= 0 { spells_grams(fraction, grams % 1000) }

    fraction.truncate(fraction.size - 1)
  }

  if fraction.is_empty() { "" } else { "{mark}{fraction}" }
}

// Reads what was typed where the decimal mark is a comma. It never rounds, so part of a gram gives
// none.
pub fn read_with_comma(typed: Str) -> Kilograms? {
  claim every grams: GramsOrZero {
    if spells(typed, grams) { result?.units == grams }
  }

  text = with_plain_digits_and_spaces(typed)
  has_point = text.has('.')
  (whole, after_mark) = text.trim().cut(if has_point { '.' } else { ',' })
  digits = try ungrouped(whole)
  fraction = after_mark else return read_with_point(digits)

  // Any other point might be between the thousands.
  if has_point and not (fraction.size <= 2 and fraction.parse_digits(10) is not none) {
    return none
  }

  read_with_point("{digits}.{fraction}")
}

// A weight that the page fills in reads back as itself. So does one that it shows, without its
// "kg".
pub proof fn weight_reads_back(grams: GramsOrZero, shown: Str) {
  claim read_with_comma(write_with_comma(grams))?.units == grams
  claim if DecimalMark.comma.kg(grams) == shown + unit { read_with_comma(shown)?.units == grams }
}

fn read_with_point(text: Str) -> Kilograms? {
  claim every grams: GramsOrZero {
    if spells_with_point(text, grams) { result?.units == grams }
  } by {
    point_number_reads(text, grams)
  }

  Kilograms.read(text)
}

// A weight that's copied from the page has no-break spaces, and some keyboards have other digits.
fn with_plain_digits_and_spaces(typed: Str) -> Text {
  claim if is_spaced_number(typed) { result == with_plain_spaces(typed) }

  var plain = ""
  for character in typed.chars {
    invariant if is_spaced_number(typed) {
      is_spaced_number(_rest) and plain + with_plain_spaces(_rest) == with_plain_spaces(typed)
    }

    proof plain_character(character)
    if unicode.digit_value(character) is some(digit) {
      plain.add("{digit}")
    } else {
      plain.push_char(if character.is_space() { ' ' } else { character })
    }
  }

  plain
}

// Returns none if a space isn't between thousands, since "12 5" is more likely a slip than 125.
fn ungrouped(whole: Str) -> Text? {
  claim every kilograms in 0..=1_000_000 {
    if whole == decimal(kilograms) or whole == grouped(kilograms, " ") {
      result is some(digits) and digits == decimal(kilograms)
    }
  } by {
    groups_come_apart(kilograms)
  }

  if not whole.has(' ') { return whole }
  number = try whole.replace(" ", "").to_int()
  if number.with_commas().replace(",", " ") == whole { "{number}" } else { none }
}

expect DecimalMark.point.kg(0) == "0 kg"
expect DecimalMark.point.kg(1) == "0.001 kg"
expect DecimalMark.point.kg(12_500) == "12.5 kg"
expect DecimalMark.point.kg(1_200_000) == "1,200 kg"
expect DecimalMark.point.kg(1_200_050) == "1,200.05 kg"
expect DecimalMark.comma.kg(1) == "0,001\u{a0}kg"
expect DecimalMark.comma.kg(1_200_050) == "1\u{a0}200,05\u{a0}kg"
expect DecimalMark.comma.kg(max_grams) == "1\u{a0}000\u{a0}000\u{a0}kg"
