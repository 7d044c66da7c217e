import test_tabs { BrowserTab, css, open_tab, wait }
import ../clerk { strike_out }

with test_tabs

test "a blend whose lots were picked from the list, with no typing, asks before it's left" {
  tab = open_tab("/record/step?kind=blend")
  tab.press_in("Lot 1", "down")
  tab.click(css("[role=option]", showing: "S-021"))
  tab.click("Add a lot")
  tab.press_in("Lot 2", "down")
  tab.click(css("[role=option]", showing: "S-012"))
  tab.click("Lots")
  expect tab.address() == "/record/step?kind=blend"
  tab.click("Keep writing")
  expect tab.value("Lot 2") == "S-012 · Size 4, sorted"
}

type Change = type_in(field: Text, text: Text) | tick(field: Text) | pick_in(field: Text)

// Each kind of field that each form has.
const changes: List<(Text, Change)> = [
  ("/record/delivery", :type_in("Grower", "Mehmet Kaya of Darende")),
  ("/record/delivery", :type_in("Net weight in kg", "5")),
  ("/record/delivery", :type_in("Date", "2026-08-12")),
  ("/record/step", :pick_in("Lot 1")),
  ("/record/step", :type_in("Size of output 1", "Size 1")),
  ("/record/step?lot=12", :tick("Label as organic")),
  ("/record/shipment", :pick_in("Lot 1")),
  ("/record/shipment?lot=14", :type_in("Cartons of lot 1", "2")),
  ("/record/test", :pick_in("Tested lot")),
  ("/record/test", :tick("Failed")),
  ("/record/late", :pick_in("Source lot")),
  ("/record/late?lot=17", :tick("Not weighed")),
]

fn make(tab: BrowserTab, change: Change) {
  match change {
    :type_in(field, text) => tab.type(field, text)
    :tick(field) => tab.click(field)
    :pick_in(field) => {
      tab.press_in(field, "down")
      tab.press("enter")
    }
  }
}

test "once any field is changed, a form drops its refusal and asks before it's left" {
  set_time_limit(240s)
  tab = open_tab("/lots")
  for (form, change) in changes {
    tab.visit(form)
    tab.click("Cancel")
    expect tab.address() == "/"
    tab.visit(form)
    tab.click(css(".entry > footer > button"))
    expect tab.count(css("form [role=alert]")) == 1
    make(tab, change)
    expect tab.count(css("form [role=alert]")) == 0
    tab.click("Cancel")
    expect tab.address() == form
    tab.click("Discard it")
  }
}

test "a write-off that's discarded for a new step is gone" {
  tab = open_tab("/record/step?lot=21&kind=write_off")
  tab.type("kg of lot 1", "5")
  tab.click("Record")
  tab.click("A sort, blend or boxing")
  tab.click("Discard it")
  expect tab.value("Lot 1") == "" and tab.texts(css("[aria-pressed=true]")) == ["Sort"]
}

test "any form that's discarded for another of its kind is as good as a new one" {
  set_time_limit(240s)
  tab = open_tab("/lots")
  for (form, change) in changes {
    path = form.cut('?').0
    tab.visit(path)
    fresh = tab.screen()
    tab.visit(form)
    make(tab, change)
    tab.click("Record")
    tab.click(css("[role=menuitem][href='{path}']"))
    tab.click("Discard it")
    expect tab.screen() == fresh
    tab.click("Cancel")
    expect tab.address() == "/"
  }
}

test "at the browser's Back, a form is kept or discarded as the clerk says" {
  tab = open_tab("/lots/21")
  tab.click("Sort")
  tab.type("Note, if any", "Line 2")
  tab.back()
  tab.click("Keep writing")
  expect tab.value("Note, if any") == "Line 2"
  tab.back()
  tab.click("Discard it")
  expect tab.address() == "/lots/21" and tab.texts(css("h1")) == ["Lot S-021"]
}

const started_over = "Entries were taken away in another tab, so the form has started over."

test "a write-off that goes back to the whole lot says so, however long the clerk is away" {
  (form, other) = (open_tab("/record/step?lot=21&kind=write_off"), open_tab("/journal"))
  form.type("kg of lot 1", "5")
  strike_out(other, reason: "Entered on the wrong lot")
  wait(10m)
  expect form.value("kg of lot 1") == "290.000"
  expect form.is_visible(started_over)
}

test "every form says so just when another tab makes it start over" {
  set_time_limit(120s)
  job = each("strike out", "empty", "tell")
  is_lost = job != "tell"
  forms = ["delivery", "step", "shipment", "test"].map(kind => open_tab("/record/{kind}"))
  for form in forms { form.type(css("input[type=date]"), "2026-08-12") }
  other = open_tab("/record/delivery")
  match job {
    "strike out" => strike_out(other, reason: "Entered on the wrong lot")
    "empty" => for button in ["Start your own book", "Replace the book"] { other.click(button) }
    else => for button in ["Tests", "Test 2, on B-015", "Mark Anzu Trading as told"] {
      other.click(button)
    }
  }

  for form in forms {
    expect (form.value(css("input[type=date]")) != "2026-08-12") == is_lost
    expect form.is_visible(started_over) == is_lost
  }

  expect not other.is_visible(started_over)
}
