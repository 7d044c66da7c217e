import test_tabs { BrowserTab, css }
import ../browsers { open_in }

with test_tabs

const balances = "It balances to the gram."
const cannot_be_taken = "A weight can't be taken as it's typed."

fn verdict(tab: BrowserTab) -> Text { tab.texts(css(".verdict")).join("") }

test "a step doesn't balance beside a waste that can't be taken" {
  set_time_limit(120s)
  (language, wastes) =
    each<(Text, List<Text>)>(("tr-TR", ["2.345", "abc"]), ("en-US", ["2,345", "-1"]))
  tab = open_in(language, "/record/step?lot=21")
  tab.type("kg of output 1", "290")
  for waste in wastes {
    tab.type("Waste in kg", waste)
    expect verdict(tab) == cannot_be_taken
    tab.type("Waste in kg", "")
    expect verdict(tab) == balances
  }
}

// Each is a kind of step, and one of its fields.
const fields: List<(Text, Text)> = [
  ("sort", "kg of lot 1"),
  ("sort", "kg of output 1"),
  ("sort", "kg of output 2"),
  ("sort", "Waste in kg"),
  ("box", "kg in each of output 1"),
  ("box", "kg in each of output 2"),
  ("box", "Cartons of output 2"),
]

// Makes a step that balances, with a second output that's left blank.
fn fill_in(tab: BrowserTab, kind: Str) {
  tab.visit("/record/step?lot=21&kind={kind}")
  tab.click("Add an output")
  if kind == "box" {
    tab.type("Cartons of output 1", "29")
    tab.type("kg in each of output 1", "10")
  } else {
    tab.type("kg of output 1", "290")
  }
}

test "whichever field has what would be refused, the verdict says so until it's mended" {
  set_time_limit(240s)
  (language, ambiguous, too_fine) = each(("en-US", "1,240", "0.0005"), ("tr-TR", "1.240", "0,0005"))
  tab = open_in(language, "/lots")
  for (kind, field) in fields {
    fill_in(tab, kind)
    right = tab.value(field)
    near_miss = if field.starts_with("Cartons") { "0" } else { ambiguous }
    for wrong in ["abc", "-1", "12 5", "1000001", too_fine, near_miss] {
      tab.type(field, wrong)
      expect verdict(tab) == cannot_be_taken
      tab.type(field, "")
      expect verdict(tab) != cannot_be_taken
      tab.type(field, right)
      expect verdict(tab) == balances
    }
  }
}

test "only the waste may be 0, and no lot gives more than it has" {
  set_time_limit(120s)
  tab = open_in(each("en-US", "tr-TR"), "/lots")
  fill_in(tab, "sort")
  tab.type("Waste in kg", "0")
  expect verdict(tab) == balances
  tab.type("kg of output 2", "0")
  expect verdict(tab) == cannot_be_taken
  tab.type("kg of output 2", "1")
  tab.type("kg of lot 1", "291")
  expect verdict(tab) == cannot_be_taken
}

// Stet's number field drops text that it can't read when a click changes the page.
test "the verdict follows a field that's emptied, removed or filled in by a click" {
  set_time_limit(240s)
  tab = open_in(each("en-US", "tr-TR"), "/lots")
  for button in ["Add an output", "Blend", "Record", "Record the step"] {
    fill_in(tab, "sort")
    tab.type("Waste in kg", "abc")
    tab.click(button)
    expect verdict(tab) == if tab.value("Waste in kg") == "" { balances } else { cannot_be_taken }
  }

  fill_in(tab, "sort")
  tab.type("kg of output 2", "abc")
  tab.click("Remove output 2")
  expect verdict(tab) == balances
  tab.type("kg of output 1", "280")
  tab.type("Waste in kg", "abc")
  expect verdict(tab) == "{cannot_be_taken} Count it as waste"
  tab.click("Count it as waste")
  expect verdict(tab) == balances
}

test "a weight that can't be taken isn't offered to be counted as waste" {
  tab = open_in(each("en-US", "tr-TR"), "/lots")
  fill_in(tab, "sort")
  tab.type("kg of output 1", "200")
  expect tab.is_visible("Count it as waste")
  tab.type("kg of output 2", "9o")
  expect verdict(tab) == cannot_be_taken
}
