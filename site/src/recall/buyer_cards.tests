import test_tabs { css, open_tab }

with test_tabs

test "a buyer has to be told again if more of their cartons come to light" {
  tab = open_tab("/tests/2")
  tab.click("Mark Anzu Trading as told")
  expect tab.texts(css(".recalled:has(.badge) h3")) == ["Anzu Trading, Kobe"]
  expect tab.texts(css(".stats dd"))[..2] == ["3", "176"]
  tab.visit("/record/shipment?lot=23")
  tab.type("Buyer", "Anzu Trading, Kobe")
  tab.click("This has already happened")
  tab.click("Record the shipment")
  tab.click("Open the recall")
  expect tab.texts(css(".stats dd"))[..2] == ["4", "204"]
}
