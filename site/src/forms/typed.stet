// Checks what was typed into a field. `what` names the field, for the clerk.
import time { Date }
import unicode
import ../problems { Problem }
import ../rules/weights { DecimalMark, Grams, GramsOrZero, Kilograms, max_grams }

const how_to_write = "Write kilograms as in 1\u{a0}240 or 412,345, with no point between the thousands, and a comma before at most three decimals."

// What a WeightField holds. A browser uses only the part for its own decimal mark.
pub data TypedWeight { with_point: Kilograms? = none, with_comma: Text = "" }

// Whether the field has this weight in it, in a browser with that decimal mark.
pub spec fn TypedWeight.says(self, mark: DecimalMark, grams: GramsOrZero) -> Bool {
  match mark {
    :point => @with_point?.units == grams
    :comma => weights.spells(@with_comma, grams)
  }
}

pub fn TypedWeight.filled_in(grams: Int) -> TypedWeight {
  claim if 0 <= grams <= max_grams { result.says(:point, grams) and result.says(:comma, grams) }

  TypedWeight { with_point: Kilograms.units(grams), with_comma: weights.write_with_comma(grams) }
}

// With a decimal point, text that isn't a number seems blank too. See `unread_text`.
pub fn TypedWeight.is_blank(self, mark: DecimalMark) -> Bool {
  if mark == :point { @with_point is none } else { unicode.trim(@with_comma).is_empty() }
}

pub fn TypedWeight.is_refused(self, mark: DecimalMark) -> Bool {
  _ = weight(self, mark, "it") catch _ { return not @is_blank(mark) }
  false
}

pub fn weight(given: TypedWeight, mark: DecimalMark, what: Str) -> Grams {
  claim every grams: Grams {
    if given.says(mark, grams) { succeeds and result == grams }
  }

  grams = grams_in(given, mark, what) else fail Problem("Give {what}.")
  allowed_weight(grams, mark, what)
}

pub fn weight_or_zero(given: TypedWeight, mark: DecimalMark, what: Str) -> GramsOrZero {
  claim every grams: GramsOrZero {
    if given.says(mark, grams) { succeeds and result == grams }
  }

  grams = grams_in(given, mark, what) else 0
  if grams == 0 { 0 } else { allowed_weight(grams, mark, what) }
}

pub fn allowed_weight(grams: Int, mark: DecimalMark, what: Str) -> Grams {
  Grams.of(grams) else fail Problem("Give {what}, from {mark.kg(1)} to {mark.kg(max_grams)}.")
}

// Returns none for a blank field.
fn grams_in(given: TypedWeight, mark: DecimalMark, what: Str) -> Int? {
  claim every grams: GramsOrZero {
    if given.says(mark, grams) { succeeds and result == grams }
  } by {
    weights.needs_no_trim(given.with_comma, grams)
  }

  if mark == :point { return given.with_point?.units }
  text = unicode.trim(given.with_comma)
  if text.is_empty() { return none }
  kilograms = weights.read_with_comma(text)
    else fail Problem("“{text}” can't be read as {what}. {how_to_write}")
  kilograms.units
}

pub fn cartons_weight(count: Int?, carton_grams: Grams, what: Str) -> Grams {
  claim succeeds == (count is some(cartons) and 1 <= cartons * carton_grams <= max_grams)
  claim if succeeds { count is some(cartons) and result == cartons * carton_grams }

  given = count else fail Problem("Give {what}.")
  most = max_grams / carton_grams
  if not 1 <= given <= most { fail Problem("Give {what}, from 1 to {most.with_commas()}.") }
  given * carton_grams
}

// A mistyped year would otherwise make a lot that can't be used until then.
pub fn date(day: Date?, today: Date) -> Date {
  claim succeeds == (day is some(chosen) and chosen <= today)
  claim if succeeds { day == result }

  given = day else fail Problem("Give the date.")
  if given > today { fail Problem("{given} hasn't come yet.") }
  given
}

// A wrong clock or an edited backup can date a lot in the future, and it still has to be testable.
pub fn test_date(day: Date?, today: Date, lot_date: Date) -> Date {
  claim succeeds
    == (day == lot_date or (day is some(chosen) and lot_date <= today and chosen <= today))
  claim if succeeds { day == result }

  // For any lot, a date is taken that the book won't refuse as before it.
  claim if day == (if lot_date > today { lot_date } else { today }) {
    succeeds and result >= lot_date
  }

  if lot_date <= today { return date(day, today) }
  if day == lot_date { return lot_date }
  fail Problem(
    "This lot is dated in the future. Give {lot_date}, its own date, as the date of the result."
  )
}

expect weight(TypedWeight { with_point: 12.345 }, :point, "it") == 12_345

expect weight(TypedWeight { with_point: -1 }, :point, "it") fails Problem {
  message: "Give it, from 0.001 kg to 1,000,000 kg.",
  ..,
}

expect weight(TypedWeight { with_comma: " " }, :comma, "it") fails Problem {
  message: "Give it.",
  ..,
}
