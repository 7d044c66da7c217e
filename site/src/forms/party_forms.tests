import test_tabs { css, open_tab }

with test_tabs

test "amending a village doesn't bring back a certificate that another tab has taken away" {
  (tab, other) = (open_tab("/growers"), open_tab("/growers"))
  tab.click("Edit Ayşe Demir")
  other.click("Edit Ayşe Demir")
  other.type("Organic certificate number, if any", "")
  other.click("Save grower")
  tab.type("Village or district", "Arguvan")
  tab.click("Save grower")
  expect tab.texts(css("tbody tr"))[1] == "Ayşe Demir Arguvan D-001 820 kg"
}
