import test_tabs { css, open_tab }
import ../browsers { last_saved }
import ../clerk { add_grower, certify, strike_out }

with test_tabs

test "amending a village doesn't bring back a certificate that another tab has taken away" {
  (tab, other) = (open_tab("/growers"), open_tab("/growers"))
  tab.click("Edit Ayşe Demir")
  certify(other, "", grower: "Ayşe Demir")
  tab.type("Village or district", "Arguvan")
  tab.click("Save grower")
  expect tab.texts(css("tbody tr"))[1] == "Ayşe Demir Arguvan D-001 820 kg"
}

test "whichever details two tabs amend, each is left as it was last typed" {
  set_time_limit(120s)
  (screen, edit_button, save_button, labels) = each(
    (
      "/growers",
      "Edit Ayşe Demir",
      "Save grower",
      ["Grower's name", "Village or district", "Organic certificate number, if any"],
    ),
    (
      "/buyers",
      "Edit Harrow Foods",
      "Save buyer",
      ["Buyer's name", "City or country", "Who to contact in a recall"],
    ),
  )
  (tab, other) = (open_tab(screen), open_tab(screen))
  tab.click(edit_button)
  other.click(edit_button)
  var expected = labels.map(label => tab.value(label))
  (ours, theirs) = (each(0..3), each(0..3))
  tab.type(labels[ours], "Ours")
  other.type(labels[theirs], "Theirs")
  other.click(save_button)
  expected[theirs] = "Theirs"
  expected[ours] = "Ours"

  // What's saved is what the dialog shows.
  expect labels.map(label => tab.value(label)) == expected
  tab.click(save_button)
  expect details_in(last_saved(tab)) == expected
}

fn details_in(entry: Entry?) -> List<Text> {
  match entry {
    some(:amend_grower(0, grower)) => [grower.name, grower.village, grower.certificate]
    some(:amend_buyer(2, buyer)) => [buyer.name, buyer.place, buyer.contact]
    else => []
  }
}

test "a dialog closes if its grower is struck out in another tab" {
  (tab, other) = (open_tab("/growers"), open_tab("/journal"))
  add_grower(tab, "Elif Su")
  tab.click("Edit Elif Su")
  expect tab.is_visible("Save grower")
  strike_out(other)
  expect not tab.is_visible("Save grower") and tab.count(css("tbody tr")) == 6
}

test "a double click in a dialog records one entry" {
  tab = open_tab("/growers")
  tab.click("Add a grower")
  tab.type("Grower's name", "Elif Su")
  tab.double_click("Save grower")
  expect tab.count(css("tbody tr"), showing: "Elif Su") == 1
}
