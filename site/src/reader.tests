import test_tabs { css }
import ./browsers { open_in }

with test_tabs

test "a Turkish browser shows weights with a decimal comma" {
  tab = open_in("tr-TR", "/")
  expect tab.texts(css(".stats dd")) == ["5 870 kg", "2 850 kg", "1 381 kg", "1 511 kg", "128 kg"]
  expect tab.texts(css(".tone-failed .figure")) == ["1 257,5 kg"]
  tab.click("Lots")
  expect tab.has_text(
    css("tbody tr"),
    "B-015 Size 2, blended Conventional 2026-08-20 1\u{a0}257,5\u{a0}kg",
  )
  tab.click("Journal")
  tab.type("Search", "1 257,5 kg")
  expect tab.texts(css("tbody tr")) == [
    "23 2026-08-21 Boxed B-015 (1 257,5 kg) into C-016 (100 cartons, 1 250 kg), with 7,5 kg of waste.",
    "22 2026-08-20 Blended S-007 (700 kg) and S-009 (560 kg) into B-015 (1 257,5 kg), with 2,5 kg of waste.",
  ]
}
