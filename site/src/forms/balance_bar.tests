import test_tabs { BrowserTab, css }
import ../browsers { open_in }

with test_tabs

const balances = "It balances to the gram."
const cannot_be_taken = "A weight can't be taken as it's typed."

fn verdict(tab: BrowserTab) -> Text { tab.texts(css(".verdict")).join("") }

test "a step doesn't balance beside a waste that can't be taken" {
  set_time_limit(120s)
  (language, wastes) =
    each<(Text, List<Text>)>(("tr-TR", ["2.345", "abc"]), ("en-US", ["2,345", "-1"]))
  tab = open_in(language, "/record/step?lot=21")
  tab.type("kg of output 1", "290")
  for waste in wastes {
    tab.type("Waste in kg", waste)
    expect verdict(tab) == cannot_be_taken
    tab.type("Waste in kg", "")
    expect verdict(tab) == balances
  }
}
