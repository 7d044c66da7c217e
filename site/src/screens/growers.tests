import test_tabs { css, open_tab }

with test_tabs

test "a grower needs a name, and is still there after a reload" {
  tab = open_tab("/growers")
  tab.click("Add a grower")
  tab.type("Village or district", "Arguvan")
  tab.click("Save grower")
  expect tab.is_visible("Give a name.")
  tab.type("Grower's name", " Ahmet Er ")
  tab.click("Save grower")
  tab.reload()
  expect tab.texts(css("tbody tr"))[..3] == [
    "Ahmet Er Arguvan 0 kg",
    "Ali Yıldırım Yazıhan D-019 1,500 kg",
    "Ayşe Demir Akçadağ ORG-2291 D-001 820 kg",
  ]
}

test "two tabs that add growers at the same time keep both" {
  (first, second) = (open_tab("/growers"), open_tab("/growers"))
  first.click("Add a grower")
  second.click("Add a grower")
  first.type("Grower's name", "Ahmet Er")
  second.type("Grower's name", "Elif Su")
  first.click("Save grower")
  second.click("Save grower")
  expect first.is_visible("Ahmet Er") and first.is_visible("Elif Su")
  expect second.count(css("tbody tr")) == 8
}
