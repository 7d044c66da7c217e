import test_tabs { css, open_tab, wait }

with test_tabs

test "the register gives each lot's label, weight, stock and status" {
  tab = open_tab("/lots")
  expect tab.count(css("tbody tr")) == 24
  tab.type(css("input[type=search]"), "boxed")
  wait(1s)
  expect tab.texts(css("tbody tr")) == [
    "C-023 Size 2, boxed Conventional 2026-09-18 1,000 kg 350 kg On hold",
    "C-018 Size 4, boxed Conventional 2026-09-04 670 kg 270 kg On hold",
    "C-016 Size 2, boxed Conventional 2026-08-21 1,250 kg 187.5 kg On hold",
    "C-014 Size 2, boxed Organic 2026-08-18 900 kg 150 kg In stock",
  ]
}
