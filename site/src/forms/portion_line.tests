import random
import test_tabs { BrowserTab, css, open_tab }
import ../browsers { open_in }

with test_tabs

test "a stray letter in a shipment's lot doesn't change its cartons" {
  tab = open_tab("/record/shipment")
  tab.type("Buyer", "Anzu Trading, Kobe")
  tab.type("Lot 1", "C-014")
  tab.type("Cartons of lot 1", "3")
  tab.type("Lot 1", "C-014x")
  tab.press("backspace")
  expect tab.value("Cartons of lot 1") == "3"
  tab.press("tab")
  tab.click("Record the shipment")
  expect tab.texts(css("tbody tr:has(a)")).last() == "Anzu Trading C-014 151–153 3 15 kg 2027-03-01"
}

test "a step's weight comes back with its lot, after another lot has filled in its own" {
  tab = open_tab("/record/step")
  tab.type("Lot 1", "D-024")
  tab.type("kg of lot 1", "100")
  tab.type("Lot 1", "S-021")
  expect tab.value("kg of lot 1") == "290.000"
  tab.type("Lot 1", "D-024")
  expect tab.value("kg of lot 1") == "100.000"
}

test "a late tip back's weight comes back with its source" {
  tab = open_tab("/record/late")
  tab.type("Source lot", "S-012")
  tab.type("kg", "5")
  tab.type("Source lot", "S-01")
  tab.press("2")
  expect tab.value("kg") == "5.000"
}

// `stock` is in cartons if the lot's code begins with C, and otherwise in kilograms.
data Choice { code: Text, stock: Int }

const boxed: List<Choice> = [
  Choice { code: "C-014", stock: 30 },
  Choice { code: "C-018", stock: 27 },
]

const loose: List<Choice> = [
  Choice { code: "D-024", stock: 710 },
  Choice { code: "S-021", stock: 290 },
]

// What a line of a form should hold. `of_lot` ends the label of its amount.
data Line { picker: Text, of_lot: Text, chosen: Choice? = none, last_typed: (Text, Int)? = none }

fn Line.field(self, chosen: Choice) -> Text {
  (if chosen.code.starts_with("C") { "Cartons" } else { "kg" }) + @of_lot
}

fn amount_in(tab: BrowserTab, field: Str) -> Int? {
  text = tab.value(field)
  (text.strip_suffix(".000") else text).to_int()
}

// Opening tabs is slow, so this is one long walk in each form.
test "a line has the amount last typed on it for that lot, and otherwise the one it starts with" {
  set_time_limit(120s)
  form = each("shipment", "step", "late")
  tab = open_in(each("en", "tr"), "/record/{form}")
  choices = if form == "shipment" { boxed } else { boxed + loose }
  var lines: List<Line> = [Line { picker: "Source lot", of_lot: "" }]
  if form != "late" {
    tab.click("Add a lot")
    lines = List.filled_by(2, i => Line { picker: "Lot {i + 1}", of_lot: " of lot {i + 1}" })
  }

  var dice = random.new(1), comebacks = 0
  for _ in 0..60 {
    edit line = lines[dice.below(lines.size)]
    (choice, move) = (choices[dice.below(choices.size)], dice.below(5))
    if move == 0 and line.chosen is some(chosen) {
      amount = if dice.below(4) == 0 { chosen.stock } else { dice.below(20) + 1 }
      tab.type(line.field(chosen), "{amount}")
      line.last_typed = (chosen.code, amount)
    } else if move == 1 {
      tab.type(line.picker, "{choice.code}x")
      line.chosen = none
    } else {
      tab.type(line.picker, choice.code)
      line.chosen = choice
      if line.last_typed?.0 == choice.code { comebacks += 1 }
    }

    for shown in lines {
      chosen = shown.chosen else continue
      expected: Int? = match shown.last_typed {
        some((code, amount)) if code == chosen.code => amount
        else => if form == "late" { none } else { chosen.stock }
      }

      expect amount_in(tab, shown.field(chosen)) == expected
    }
  }

  expect comebacks > 0
}
