import test_tabs { css, open_tab }

with test_tabs

test "a blend whose lots were picked from the list, with no typing, asks before it's left" {
  tab = open_tab("/record/step?kind=blend")
  tab.press_in("Lot 1", "down")
  tab.click(css("[role=option]", showing: "S-021"))
  tab.click("Add a lot")
  tab.press_in("Lot 2", "down")
  tab.click(css("[role=option]", showing: "S-012"))
  tab.click("Lots")
  expect tab.address() == "/record/step?kind=blend"
  tab.click("Keep writing")
  expect tab.value("Lot 2") == "S-012 · Size 4, sorted"
}
