import test_tabs { BrowserTab, css }
import ./browsers { open_in, screens }
import ./rules/entries { Entry }
import ./rules/fixtures { boxing, delivery, failed_test, shipment }
import ./rules/weights { max_grams }
import ./sample

with test_tabs

test "a Turkish browser shows weights with a decimal comma" {
  tab = open_in("tr-TR", "/")
  expect tab.texts(css(".stats dd")) == ["5 870 kg", "2 850 kg", "1 381 kg", "1 511 kg", "128 kg"]
  expect tab.texts(css(".tone-failed .figure")) == ["1 257,5 kg"]
  tab.click("Lots")
  expect tab.texts(css("tbody tr")).filter(row => row.starts_with("B-015"))
    == ["B-015 Size 2, blended Conventional 2026-08-20 1 257,5 kg 0 kg None left"]
  tab.click("Journal")
  tab.type("Search", "1 257,5 kg")
  expect tab.texts(css("tbody tr")) == [
    "23 2026-08-21 Boxed B-015 (1 257,5 kg) into C-016 (100 cartons, 1 250 kg), with 7,5 kg of waste.",
    "22 2026-08-20 Blended S-007 (700 kg) and S-009 (560 kg) into B-015 (1 257,5 kg), with 2,5 kg of waste.",
  ]
}

// It has the largest lot that's allowed, weights to the gram, and carton counts of four digits.
fn heavy_season() -> List<Entry> {
  var season = sample.season()
  season.extend([
    :delivery(delivery(max_grams)),
    :step(boxing(24, 8001, 123_457)),
    :shipment(shipment(25, 1234 * 123_457)),
    :lab_test(failed_test(25)),
  ])
  season
}

const heavy_screens: List<Text> = ["/lots/25", "/lots/26", "/tests/3", "/record/step?lot=26"]

// Respells each number that comes before "kg", and leaves all else as it is.
fn with_decimal_commas(english: Str) -> Text {
  var words = english.split(' ').list().map(word => "{word}")
  for i in 1..words.size {
    if words[i].starts_with("kg") and words[i - 1].bytes.last() is some('0'..='9') {
      words[i - 1] = words[i - 1].replace(",", " ").replace(".", ",")
    }
  }

  words.join(" ")
}

expect with_decimal_commas("1,234 cartons (1,257.5 kg).") == "1,234 cartons (1 257,5 kg)."

fn all_text(tab: BrowserTab) -> Text { tab.texts(css("body")).join(" ") }

// Does the same in both browsers, and compares all that they then show.
fn compare(english: BrowserTab, turkish: BrowserTab, act: fn(BrowserTab)) {
  act(english)
  act(turkish)
  expect all_text(turkish) == with_decimal_commas(all_text(english))
}

test "on every screen, a Turkish browser respells every weight and nothing else" {
  set_time_limit(240s)
  english = open_in("en-US", "/", entries: heavy_season())
  turkish = open_in("tr-TR", "/", entries: heavy_season())
  for screen in screens + heavy_screens { compare(english, turkish, tab => tab.visit(screen)) }
}

test "weights are respelled in lists to pick from, refusals, toasts and dialogs too" {
  set_time_limit(240s)
  english = open_in("en-US", "/record/step?lot=25&kind=write_off", entries: heavy_season())
  turkish = open_in("tr-TR", "/record/step?lot=25&kind=write_off", entries: heavy_season())
  for code in ["02", "D-025"] { compare(english, turkish, tab => tab.type("Lot 1", code)) }
  for weight in ["0", "20000", "1240.5"] {
    compare(english, turkish, tab => tab.type("kg of lot 1", weight))
    compare(english, turkish, tab => tab.click("Record the step"))
  }

  for (screen, button) in [
    ("/journal", "Strike out the last entry"),
    ("/tests/3", "Withdraw the result"),
    ("/record/test?lot=25", "Failed"),
  ] {
    compare(english, turkish, tab => tab.visit(screen))
    compare(english, turkish, tab => tab.click(button))
  }
}

test "the decimal mark goes by the browser's language and region" {
  set_time_limit(120s)
  for language in ["tr", "de-DE", "fr-FR", "ru", "ar-MA", "en-ZA"] {
    expect open_in(language, "/lots").is_visible("1\u{a0}257,5\u{a0}kg")
  }

  for language in ["en", "en-GB", "en-IN", "de-CH", "ja", "ar-EG"] {
    expect open_in(language, "/lots").is_visible("1,257.5 kg")
  }
}

test "a weight that can't be split neither widens a phone's page nor runs into the next figure" {
  set_time_limit(240s)
  tab = open_in("tr-TR", "/", entries: heavy_season())
  tab.resize(375, 800)
  for screen in screens + heavy_screens {
    tab.visit(screen)
    expect not tab.overflows_horizontally(css("html"))
    for figure in 1..=tab.count(css(".stats > div")) {
      expect not tab.overflows_horizontally(css(".stats > div:nth-child({figure})"))
    }
  }
}
