import test_tabs { css, open_tab }

test "a buyer's contact can be amended, and their cartons stay theirs" with test_tabs {
  tab = open_tab("/buyers")
  tab.click("Edit Harrow Foods")
  tab.type("Who to contact in a recall", "jo@harrow.example")
  tab.click("Save buyer")
  expect tab.texts(css("tbody tr")) == [
    "Anzu Trading Kobe import@anzu.example C-016 24 24",
    "Elbkai Früchte Hamburg qs@elbkai.example C-016 C-023 80 80",
    "Harrow Foods Bristol jo@harrow.example C-014 C-023 82 32",
    "Kuzey Gıda İstanbul kalite@kuzey.example C-018 40 40",
    "Maison Soleil Lyon qualite@soleil.example C-014 100 0",
  ]
}
