import test_tabs { css, open_tab }

with test_tabs

test "a failed test lists each buyer's cartons, with the path that implicates them" {
  tab = open_tab("/tests/2")
  expect tab.texts(css(".stats dd")) == ["4", "176", "1,511 kg", "4"]
  expect tab.texts(css(".recalled :is(h3, strong, .trail, .why small)")) == [
    "Elbkai Früchte, Hamburg",
    "60 cartons of C-016, no. 1–60",
    "B-015 → C-016",
    "Contains B-015: 100% of its fruit",
    "20 cartons of C-023, no. 33–52",
    "B-015 → C-016 → T-022 → C-023",
    "Contains B-015: 1% of its fruit",
    "Anzu Trading, Kobe",
    "24 cartons of C-016, no. 61–84",
    "B-015 → C-016",
    "Contains B-015: 100% of its fruit",
    "Harrow Foods, Bristol",
    "32 cartons of C-023, no. 1–32",
    "B-015 → C-016 → T-022 → C-023",
    "Contains B-015: 1% of its fruit",
    "Kuzey Gıda, İstanbul",
    "40 cartons of C-018, no. 1–40",
    "B-015 ← S-009 ← D-003 → S-010 → B-017 → C-018",
    "Shares the possible source D-003 with B-015",
  ]
}

test "a failed test lists its possible sources, and the stock to set aside" {
  tab = open_tab("/tests/2")
  expect tab.texts(css("#sources li > div")) == [
    "Mehmet Kaya 55.6% of B-015",
    "Hüseyin Aydın 44.4% of B-015",
    "Size 2, sorted 55.6% of B-015",
    "Size 2, sorted 44.4% of B-015",
  ]
  expect tab.texts(css("#held-stock li")) == [
    "S-008 Size 4, sorted A possible source, or shares one 515.5 kg",
    "C-016 Size 2, boxed Contains the failed lot 15 cartons, 187.5 kg no. 86–100",
    "C-018 Size 4, boxed A possible source, or shares one 27 cartons, 270 kg no. 41–67",
    "T-022 Size 2, tipped back Contains the failed lot 188 kg",
    "C-023 Size 2, boxed Contains the failed lot 28 cartons, 350 kg no. 53–80",
  ]
}

test "a recall's chart counts only the cartons that are recalled" {
  tab = open_tab("/tests/2")
  expect tab.texts(css(".buyer .figure"))
    == ["80 cartons", "24 cartons", "40 cartons", "32 cartons"]
  expect tab.count(css(".node .code")) == 12
}

test "a test that passed has no recall" {
  tab = open_tab("/tests/1")
  expect tab.is_visible("C-014 passed a test for pesticide residue")
  expect tab.count(css(".stats dd")) == 0
}

test "a printed recall has every buyer, carton and path, and no buttons" {
  tab = open_tab("/tests/2")
  listed = tab.texts(css(".recalled :is(h3, p, strong, small, .lot-tag)"))
  tab.set_printing(true)
  printed = tab.screen().cut_text("Forward: buyers to tell").1 else ""
  expect listed.size > 20 and listed.all(text => printed.contains(text))
  expect not printed.contains("Mark as told") and not printed.contains("Rule out")
}
