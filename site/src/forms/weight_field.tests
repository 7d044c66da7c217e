import random
import test_tabs { BrowserTab, css }
import ../browsers { open_in, saved_text }
import ../clerk { deliver, download_backup, figures, restore }
import ../rules/entries { Entry }
import ../rules/fixtures { delivery }
import ../rules/records { Grower }
import ../rules/weights { Grams, max_grams }
import ../saved

with test_tabs

fn refusals(tab: BrowserTab) -> List<Text> { tab.texts(css("form [role=alert]")) }

const how_to_write = "Write kilograms as in 1 240 or 412,345, with no point between the thousands, and a comma before at most three decimals."

test "a Turkish delivery is recorded to the gram, and weighs the same in English" {
  set_time_limit(120s)
  tab = open_in("tr-TR", "/lots")
  deliver(tab, "412,345")
  expect tab.texts(css("h1")) == ["Lot D-025"] and figures(tab)[0] == "412,345 kg"
  backup = download_backup(tab)
  expect backup.contains(`"grams":412345,`)

  english = open_in("en-US", "/journal")
  restore(english, backup)
  english.visit("/lots/25")
  expect figures(english)[0] == "412.345 kg"
}

test "a Turkish weight may have a comma, spaces between thousands, or a point near its end" {
  set_time_limit(120s)
  tab = open_in("tr-TR", "/lots")
  for (weight, shown) in [
    ("1 240,5", "1 240,5 kg"),
    ("1240,5", "1 240,5 kg"),
    ("12.5", "12,5 kg"),
    ("1,240", "1,24 kg"),
    ("0,001", "0,001 kg"),
    ("1 000 000", "1 000 000 kg"),
  ] {
    deliver(tab, weight)
    expect figures(tab).first() == shown
  }
}

test "any other point, part of a gram and too much are refused in Turkish, with a reason" {
  set_time_limit(120s)
  tab = open_in("tr-TR", "/lots")
  for weight in ["1.240", "412.345", "1,240.5", "0,0005"] {
    deliver(tab, weight)
    expect refusals(tab) == ["“{weight}” can't be read as the net weight. {how_to_write}"]
  }

  deliver(tab, "1000000,001")
  expect refusals(tab) == ["Give the net weight, from 0,001 kg to 1 000 000 kg."]
  tab.visit("/lots")
  expect tab.count(css("tbody tr")) == 24
}

test "a Turkish sort can change the weight that's filled in, and balances to the gram" {
  tab = open_in("tr-TR", "/record/step?lot=21")
  tab.type("kg of lot 1", "1{tab.value("kg of lot 1").strip_prefix("2") else panic("it's 290 kg")}")
  tab.type("kg of output 1", "187,655")
  tab.type("Waste in kg", "2,344")
  expect tab.texts(css(".verdict strong")) == ["0,001 kg isn't accounted for."]
  tab.type("Waste in kg", "2,345")
  tab.click("Record the step")
  tab.visit("/lots/21")
  expect figures(tab) == ["290 kg", "190 kg", "0 kg", "100 kg"]
}

test "a Turkish boxing fills in its weights with a comma, or with no mark" {
  tab = open_in("tr-TR", "/record/step?lot=21&kind=box")
  expect tab.value("kg of lot 1") == "290" and tab.value("kg in each of output 1") == "12,5"
  tab.type("Cartons of output 1", "22")
  tab.type("kg in each of output 1", "12,701")
  tab.click("Count it as waste")
  expect tab.value("Waste in kg") == "10,578"
  tab.click("Record the step")
  expect tab.texts(css("h1")) == ["Lot C-025"] and figures(tab)[0] == "279,422 kg"
}

test "waste that can't be read isn't taken for none" {
  tab = open_in("tr-TR", "/record/step?lot=21")
  tab.type("kg of output 1", "290")
  tab.type("Waste in kg", "1.240")
  tab.click("Record the step")
  expect refusals(tab) == ["“1.240” can't be read as the waste. {how_to_write}"]
  tab.type("kg of output 1", "288,76")
  tab.click("Count it as waste")
  expect tab.value("Waste in kg") == "1,24" and tab.is_visible("It balances to the gram.")
}

test "choosing another lot fills in its weight over what was typed" {
  tab = open_in("tr-TR", "/record/step?lot=21")
  tab.type("kg of lot 1", "1.240")
  tab.type("Lot 1", "S-008")
  expect tab.value("kg of lot 1") == "515,5"
}

test "an English weight has a point, and is refused if its comma could be read in two ways" {
  set_time_limit(120s)
  tab = open_in("en-US", "/record/step?lot=21&kind=box")
  expect tab.value("kg of lot 1") == "290.000" and tab.value("kg in each of output 1") == "12.500"
  for weight in ["412.345", "1,240.5"] {
    deliver(tab, weight)
    expect figures(tab).first() == "{weight} kg"
  }

  deliver(tab, "1,240")
  expect tab.address() == "/record/delivery" and tab.count(css("input:invalid")) == 1
}

fn to_the_gram(grams: Grams, mark: Str) -> Text {
  "{grams / 1000}{mark}{(grams % 1000).zero_pad(3)}"
}

fn deliveries(delivered: [Grams]) -> List<Entry> {
  var entries: List<Entry> = [:grower(Grower { name: "Mehmet Kaya", village: "Darende" })]
  for grams in delivered { entries.push(:delivery(delivery(grams))) }
  entries
}

// The edges, and a random weight of each length. A test's generated inputs would each open a
// browser, which takes too long.
fn some_weights() -> List<Grams> {
  var rng = random.new(1)
  var drawn: List<Grams> = [1, 1001, 1_240_000, 31_250_000, max_grams - 1, max_grams]
  for zeros in 0..9 { drawn.push(10.pow(zeros) + rng.below(9 * 10.pow(zeros))) }
  drawn
}

test "any weight can be delivered to the gram, in either language" {
  set_time_limit(240s)
  (language, mark) = each(("en-US", "."), ("tr-TR", ","))
  tab = open_in(language, "/lots", entries: deliveries([]))
  for grams in some_weights() {
    deliver(tab, to_the_gram(grams, mark))
    kept = saved.read(saved_text(tab) else "") else panic("the book is saved")
    expect kept.entries.last() is some(:delivery(recorded)) and recorded.grams == grams
  }
}

// Types the weight in each of a step's four fields, and returns what each one is taken for.
fn readings(tab: BrowserTab, weight: Str) -> List<Text> {
  tab.click("Sort")
  for field in ["kg of lot 1", "kg of output 1", "Waste in kg"] { tab.type(field, weight) }
  sorted = tab.texts(css(".beams small"))
  tab.click("Box")
  tab.type("Cartons of output 1", "1")
  tab.type("kg in each of output 1", weight)
  sorted + tab.texts(css(".beams small"))[1..]
}

fn all_read_as(kg: Str) -> List<Text> {
  ["{kg} kg in", "{kg} kg out + {kg} kg waste", "{kg} kg out + {kg} kg waste"]
}

test "a step reads any weight as itself, as it's typed, filled in or shown" {
  set_time_limit(240s)
  (language, mark) = each(("en-US", "."), ("tr-TR", ","))
  tab = open_in(language, "/record/step", entries: deliveries(some_weights()))
  for id, grams in some_weights() {
    tab.type("Lot 1", "D-{(id + 1).zero_pad(3)}")
    tab.press("enter")
    shown = tab.texts(css(".line > small"))[0].replace(" kg in stock.", "")
    filled_in = tab.value("kg of lot 1")
    expect readings(tab, to_the_gram(grams, mark)) == all_read_as(shown)
    expect readings(tab, filled_in) == all_read_as(shown)

    // English refuses a weight such as 1,240, and a refused weight counts for nothing.
    is_refused = mark == "." and grams % 1000 == 0 and 1_000_000 <= grams < 1_000_000_000
    expect readings(tab, shown) == all_read_as(if is_refused { "0" } else { shown })
  }
}
