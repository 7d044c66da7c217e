// Checks what was typed into a field. `what` names the field, for the clerk.
import time { Date }
import ../problems { Problem }
import ../rules/weights { DecimalMark, Grams, Kilograms, max_grams }

pub fn weight(kilograms: Kilograms?, mark: DecimalMark, what: Str) -> Grams {
  given = kilograms else fail Problem("Give {what}.")
  Grams.of(given.units) else fail Problem("Give {what}, from {mark.kg(1)} to {mark.kg(max_grams)}.")
}

pub fn cartons_weight(count: Int?, carton_grams: Grams, what: Str) -> Grams {
  given = count else fail Problem("Give {what}.")
  most = max_grams / carton_grams
  if not 1 <= given <= most { fail Problem("Give {what}, from 1 to {most.with_commas()}.") }
  given * carton_grams
}

// A mistyped year would otherwise make a lot that can't be used until then.
pub fn date(day: Date?, today: Date) -> Date {
  given = day else fail Problem("Give the date.")
  if given > today { fail Problem("{given} hasn't come yet.") }
  given
}

expect weight(12.345, :point, "it") == 12_345
expect weight(-1, :point, "it") fails Problem { message: "Give it, from 0.001 kg to 1,000,000 kg." }
