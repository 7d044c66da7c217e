import test_tabs { css, open_tab }
import ../clerk { ship }

with test_tabs

test "a buyer has to be told again if more of their cartons come to light" {
  tab = open_tab("/tests/2")
  tab.click("Mark Anzu Trading as told")
  expect tab.texts(css(".recalled:has(.badge) h3")) == ["Anzu Trading, Kobe"]
  expect tab.texts(css(".stats dd"))[..2] == ["3", "176"]
  ship(tab, "C-023", "Anzu Trading, Kobe", has_happened: true)
  tab.click("Open the recall")
  expect tab.texts(css(".stats dd"))[..2] == ["4", "204"]
}
