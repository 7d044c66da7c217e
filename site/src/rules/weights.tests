fn grams_in(typed: Str) -> Int? { read_with_comma(typed)?.units }

test "a comma is the decimal mark, and part of a gram is refused" {
  expect grams_in(each("412,345", "412,3450", " 412,345 ", "٤١٢,٣٤٥")) == 412_345
  expect grams_in(",5") == 500 and grams_in("5,") == 5000
  for typed in ["0,0005", "412,3451", "1,240,000", "1,2 4", ",", "", "5 kg", "9".repeat(30)] {
    expect grams_in(typed) is none
  }
}

test "any kind of space may separate the thousands, and nothing else" {
  space = each(" ", "\u{a0}", "\u{2009}", "\u{202f}")
  expect grams_in("1{space}240,5") == 1_240_500
  for typed in ["12 5", "1 24", "1 2400", "1240 500", "0 240", "1 ,5"] {
    expect grams_in(typed.replace(" ", space)) is none
  }
}

test "a point is a decimal mark only before one or two last digits" {
  expect grams_in("12.5") == 12_500 and grams_in(".05") == 50 and grams_in("1 240.25") == 1_240_250
  for typed in ["1.240", "0.001", "412.3450", "5.", "1.240,5", "1,240.5", "1.2.5", "1.5,", "1.e3"] {
    expect grams_in(typed) is none
  }
}

fn reads_back(grams: GramsOrZero) -> Bool {
  shown = DecimalMark.comma.kg(grams).replace("kg", "")
  to_the_gram = "{grams / 1000},{(grams % 1000).zero_pad(3)}"
  [to_the_gram, write_with_comma(grams), shown].all(typed => grams_in(typed) == Int(grams))
}

test "a weight reads back as itself, as it's typed, filled in or shown" (grams: GramsOrZero) {
  expect reads_back(grams)
}

test "so does every gram on either side of each power of ten kilograms" {
  kilograms = 10.pow(each(0..=6))
  for grams in (kilograms - 1) * 1000..=min((kilograms + 1) * 1000, max_grams) {
    expect reads_back(grams)
  }
}
