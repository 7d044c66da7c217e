import json
import test_tabs { BrowserTab, css, open_tab }
import ../browsers { save_text }
import ../clerk { deliver, fail_lot, figures, shown }
import ../rules/fixtures { family_book }
import ../saved { Saved }

with test_tabs

test "the totals account for every gram that was delivered" {
  tab = open_tab("/")
  expect tab.texts(css(".stats dd")) == ["5,870 kg", "2,850 kg", "1,381 kg", "1,511 kg", "128 kg"]
}

test "the chart colors each lot by its tie to the failed test" {
  tab = open_tab("/")
  expect tab.texts(css(".tone-failed .code")) == ["B-015"]
  expect tab.texts(css(".tone-direct .code")) == ["C-016", "T-022", "C-023"]
  expect tab.texts(css(".tone-related .code"))
    == ["D-002", "D-003", "S-007", "S-008", "S-009", "S-010", "B-017", "C-018"]
  expect tab.texts(css(".node:has(.leaf) .code"))
    == ["D-001", "D-004", "S-005", "S-006", "S-011", "S-012", "B-013", "C-014"]
  expect tab.texts(css(".buyer .figure"))
    == ["80 cartons", "100 cartons", "24 cartons", "40 cartons", "82 cartons"]
}

test "pointing at a lot or a buyer picks out its fruit" {
  tab = open_tab("/")
  lit = css(".picture > g:not(.faded) .node > text:first-of-type")
  tab.hover("S-011: Not implicated")
  expect tab.texts(lit) == ["D-004", "S-011", "B-013", "C-014", "Maison Soleil", "Harrow Foods"]
  tab.hover(css(".name", text: "Kuzey Gıda"))
  expect tab.texts(lit) == ["D-001", "D-003", "S-006", "S-010", "B-017", "C-018", "Kuzey Gıda"]
}

test "a ribbon that goes round the pointed lot isn't lit" {
  tab = open_tab("/")
  tab.hover("T-022: Contains the failed lot")

  // Eight lead into it, and three lead on. The one from C-016 straight to Elbkai is neither.
  expect tab.count(css(".ribbon:not(.faded)")) == 11
}

test "a real browser draws the lots' cards" {
  tab = open_tab("/")
  expect tab.bounding_box(css(".tone-failed rect")).width > 50.0
}

test "an open recall is announced, with what it reaches" {
  tab = open_tab("/")
  expect tab.texts(css(".recall-alert p")) == [
    "B-015 failed a test for aflatoxin. It reaches 1,511 kg of stock and 176 cartons with 4 buyers.",
  ]
  tab.click("Open the recall")
  expect tab.address() == "/tests/2"
}

test "the sample season fills an empty book, but not one that another tab has just written in" {
  tab = open_tab("/lots")
  save_text(tab, json.encode(Saved { entries: [] }))
  tab.visit("/")
  is_written_in = each(false, true)
  if is_written_in {
    written = json.encode(Saved { entries: family_book().entries })
    save_text(tab, written, is_heard: false)
  }

  tab.click("Show the sample season")
  expect tab.count(css("[data-kind]")) == 0
  tab.reload()
  expect tab.texts(css(".stats dd"))[0] == if is_written_in { "4 kg" } else { "5,870 kg" }
}

test "a second recall is announced beside the first, and both say why a lot is held" {
  tab = open_tab("/lots")
  fail_lot(tab, 23, hazard: "Salmonella")
  for screen in ["/", "/lots/23"] {
    tab.visit(screen)
    expect tab.texts(css(".recall-alert strong"))
      == ["B-015 failed a test for aflatoxin.", "C-023 failed a test for Salmonella."]
  }
}

// The numbers in the codes of the lots that are drawn.
fn drawn_lots(tab: BrowserTab) -> List<Int> {
  shown(tab, "/", ".node .code").filter_map(code => code[2..].to_int()).sorted()
}

test "the chart has the latest 40 lots, and the totals count them all" {
  set_time_limit(240s)
  tab = open_tab("/lots")
  for _ in 0..16 { deliver(tab, "10") }
  expect drawn_lots(tab) == List.filled_by(40, at => at + 1)
  expect tab.texts(css("main > p.muted")) == []
  deliver(tab, "10")
  expect drawn_lots(tab) == List.filled_by(40, at => at + 2)
  expect tab.texts(css("main > p.muted")) == ["These are the latest 40 of 41 lots."]
  expect figures(tab)[0] == "6,040 kg"
}
