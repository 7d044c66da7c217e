// Weights as the person at this browser writes them.
import browser
import ./rules/weights { DecimalMark }

pub var decimal_mark = mark_of(navigator.language)

pub fn kg(grams: Int) -> Text { @decimal_mark.kg(grams) }

// `locale.decimal_mark` won't do, since it goes by the page's language, which is English.
fn mark_of(language: Str) -> DecimalMark {
  // A browser with no language set can give a tag that it refuses itself, such as "en-US@posix".
  numbers = NumberFormat(language) catch _ { return :point }
  if numbers.format(0.5).contains(",") { :comma } else { :point }
}
