// The steps by which a weight with a decimal comma is proved to read back. They follow the code:
// it's written, made plain, cut at its comma, rid of its spaces and read as a number.
part of weights

const digit_set = ascii_set("0123456789")

// Writing.

spec fn spells_decimals(text: [u8], grams: Int) -> Bool {
  if text.is_empty() {
    grams == 0
  } else {
    text[0] == ',' and text.size > 1 and spells_grams(text[1..], grams)
  }
}

// Making it plain, and cutting it.

// A no-break space is the bytes 0xc2 and 0xa0.
spec fn is_spaced_number(text: [u8]) -> Bool {
  every byte in text { byte is '0'..='9' | ',' | ' ' | 0xc2 | 0xa0 }
}

spec fn with_plain_spaces(text: [u8]) -> [u8] {
  text.flat_map(byte => if byte == 0xc2 { [] } else if byte == 0xa0 { [u8(32)] } else { [byte] })
}

proof fn plain_character(character: Char) {
  bytes = utf8_of(Int(character))
  claim if is_spaced_number(bytes) {
    with_plain_spaces(bytes) == match unicode.digit_value(character) {
      some(digit) => decimal(digit)
      none => if character.is_space() { utf8_of(32) } else { bytes }
    }
  }
}

proof fn stays_plain(text: [u8]) {
  require every byte in text { byte < 128 }
  claim with_plain_spaces(text) == text
}

proof fn plain_parts(typed: [u8], grams: Int) {
  require grams >= 0 and spells(typed, grams)

  about spells(typed, grams)
  text = with_plain_spaces(typed)
  whole = text.cut(',').0
  claim is_spaced_number(typed) and text.trim() == text and not text.has('.')
  claim whole == decimal(grams / 1000) or whole == grouped(grams / 1000, " ")
  claim text.cut(',').1 == typed.cut(',').1

  before = typed.cut(',').0
  rest = typed[before.size..]
  prove every byte in rest { byte is '0'..='9' | ',' }
  plain_kilograms(before, grams / 1000)
  stays_plain(rest)
  plain = with_plain_spaces(before)
  prove text == plain + rest
  prove '0' <= text[0] <= '9' and '0' <= text[text.size - 1] <= '9'
}

proof fn plain_kilograms(typed: [u8], kilograms: Int) {
  require kilograms >= 0 and spells_kilograms(typed, kilograms)

  text = with_plain_spaces(typed)
  claim text == decimal(kilograms) or text == grouped(kilograms, " ")
  claim is_spaced_number(typed) and every byte in text { byte is '0'..='9' | ' ' }
  claim text.size > 0 and text[0] != ' ' and text[text.size - 1] != ' '

  commas = decimal_with_commas(kilograms)
  stays_plain(decimal(kilograms))
  respaced(commas)
}

pub proof fn needs_no_trim(text: Str, grams: GramsOrZero) {
  claim if spells(text, grams) { text.size > 0 and unicode.trim(text) == text }

  if not spells(text, grams) { return }
  whole = text.bytes.cut(',').0
  ends_are_digits(whole, grams / 1000)
}

proof fn ends_are_digits(text: [u8], kilograms: Int) {
  require kilograms >= 0 and spells_kilograms(text, kilograms)
  claim text.size > 0 and '0' <= text[0] <= '9' and '0' <= text[text.size - 1] <= '9'

  commas = decimal_with_commas(kilograms)
  keeps_its_ends(commas, " ")
}

// The spaces between thousands.

proof fn groups_come_apart(number: Int) {
  require 0 <= number

  spaced = grouped(number, " ")
  claim spaced.replace(" ", "") == decimal(number) and parsed_int(decimal(number)) == number
  claim spaced.has(' ') or spaced == decimal(number)

  decimal_without_commas(number)
  respaced(decimal_with_commas(number))
}

proof fn respaced(text: [u8]) {
  require every byte in text { byte is '0'..='9' | ',' }

  (spaced, unbroken) = (text.replace(",", " "), text.replace(",", no_break_space))
  claim spaced.replace(" ", "") == text.filter(byte => byte != ',')
  claim with_plain_spaces(unbroken) == spaced and with_plain_spaces(spaced) == spaced
  claim is_spaced_number(unbroken) and not unbroken.has(',')
  claim spaced == text.map(byte => if byte == ',' { u8(32) } else { byte })

  decreases text.size

  if text.last() is some(last) {
    start = text[..text.size - 1]
    respaced(start)
    prove text == start + [last]
    replaces_last(start, last, ',', " ")
    replaces_last(start, last, ',', no_break_space)
    replaces_last(start.replace(",", " "), if last == ',' { u8(32) } else { last }, ' ', "")
  }
}

proof fn keeps_its_ends(text: [u8], by: [u8]) {
  require text.size > 0 and text[0] != ',' and text[text.size - 1] != ','

  replaced = text.replace(",", by)
  claim replaced.first() == text.first() and replaced.last() == text.last()

  replaces_last(text[..text.size - 1], text[text.size - 1], ',', by)
}

proof fn replaces_last(start: [u8], last: u8, part: u8, by: [u8]) {
  claim (start + [last]).replace([part], by)
    == start.replace([part], by) + if last == part { by } else { [last] }

  replaces_each(start, part, by)
}

proof fn replaces_each(text: [u8], part: u8, by: [u8]) {
  claim text.replace([part], by) == text.flat_map(byte => if byte == part { by } else { [byte] })
  decreases text.size

  if text.find_bytes([part]) is some(at) {
    replaces_each(text[at + 1..], part, by)
    replaces_none(text[..at], part, by)
  }
}

proof fn replaces_none(text: [u8], part: u8, by: [u8]) {
  require not text.has(part)
  claim text == text.flat_map(byte => if byte == part { by } else { [byte] })
}

// Reading the number.

spec fn spells_with_point(text: [u8], grams: GramsOrZero) -> Bool {
  whole = decimal(grams / 1000)
  if text.size <= whole.size + 1 { return text == whole and grams % 1000 == 0 }
  places = text[whole.size + 1..]
  text == whole + "." + places and spells_grams(places, grams % 1000)
}

proof fn point_number_reads(text: Str, grams: GramsOrZero) {
  require spells_with_point(text, grams)
  claim Kilograms.read(text)?.units == grams

  whole = decimal(grams / 1000)
  if text.size <= whole.size + 1 {
    whole_number_reads(text)
  } else {
    places = text.bytes[whole.size + 1..]
    digits_scale(grams / 1000, places, grams % 1000)
    decimal_number_reads(text, whole, places, grams)
  }
}

proof fn digits_scale(kilograms: Int, places: [u8], grams: Int) {
  require 0 <= kilograms and spells_grams(places, grams)
  claim value_of_digits(decimal(kilograms) + places, 10) * pow10(3 - places.size)
    == kilograms * 1000 + grams
  claim value_of_digits(places, 10) * pow10(3 - places.size) == grams

  decimal_back(kilograms)
}

proof fn whole_number_reads(text: Str) {
  require are_digits(text) and 0 < text.size < 9 and value_of_digits(text, 10) <= 1_000_000
  claim Kilograms.read(text)?.units == value_of_digits(text, 10) * 1000

  prove text.bytes.skip(0, digit_set) == text.size
  prove text.bytes + [] == text.bytes and text.bytes[0..text.size] == text.bytes
  prove pow10(3) == 1000
  prove not text.bytes.starts_with("-")
    and not text.bytes.starts_with("+")
    and '0' <= text[0] <= '9'
}

proof fn decimal_number_reads(text: Str, whole: [u8], places: [u8], grams: Int) {
  require 0 <= grams <= max_grams
  require are_digits(whole) and are_digits(places) and 0 < whole.size < 9 and 1 <= places.size <= 3
  require text.bytes == whole + "." + places
  require grams == value_of_digits(whole + places, 10) * pow10(3 - places.size)
  claim Kilograms.read(text)?.units == grams

  prove text.bytes.skip(0, digit_set) == whole.size
  prove text.bytes.skip(whole.size + 1, digit_set) == text.size
  prove text.bytes[..whole.size] == whole and text.bytes[whole.size + 1..] == places
  prove not text.bytes.starts_with("-")
    and not text.bytes.starts_with("+")
    and '0' <= text[0] <= '9'
    and text[whole.size] == '.'
}
