import test_tabs { BoundingBox, BrowserTab, css, open_blank_tab, open_tab, wait }
import ../browsers { open_in }
import ../rules/entries { Entry }
import ../rules/fixtures { blend, delivery, failed_test }
import ../rules/records { Grower }

with test_tabs

fn card_of(tab: BrowserTab, number: Int) -> BoundingBox {
  tab.bounding_box(css(".chart a[href='/lots/{number}']"))
}

fn is_in_frame(tab: BrowserTab, number: Int) -> Bool {
  (card, frame) = (card_of(tab, number), tab.bounding_box(css(".zoomable-frame")))
  frame.x <= card.x
    and card.x + card.width <= frame.x + frame.width
    and frame.y <= card.y
    and card.y + card.height <= frame.y + frame.height
}

// At this width a card's code is 12 pixels high.
fn can_be_read(tab: BrowserTab, number: Int) -> Bool {
  wait(1s)
  card_of(tab, number).width >= 115.0 and is_in_frame(tab, number)
}

test "a phone starts a chart close up on the tested or open lot, and prints it whole" {
  set_time_limit(120s)
  tab = open_blank_tab()
  tab.resize(390, 800)
  for (address, number) in [("/lots/2", 2), ("/lots/23", 23), ("/tests/2", 15)] {
    tab.visit(address)
    expect can_be_read(tab, number)
  }

  expect not is_in_frame(tab, 2)
  tab.set_printing(true)
  expect [2, 15, 23].all(number => is_in_frame(tab, number))
}

test "so it does on a path of 63 lots, whichever way the phone is held" {
  set_time_limit(120s)
  var entries: List<Entry> = [:grower(Grower { name: "Ayşe" }), :delivery(delivery(100))]
  for lot in 0..62 { entries.push(:step(blend([(lot, 100)], [100]))) }
  tab = open_in("en", "/tests/1", entries: entries + [:lab_test(failed_test(40))])
  for (width, height) in [(844, 390), (390, 844)] {
    tab.resize(width, height)
    expect can_be_read(tab, 41)
  }
}

test "a wide screen starts with the whole chart" {
  tab = open_tab("/tests/2")
  wait(1s)
  expect [2, 15, 23].all(number => is_in_frame(tab, number))
}
