import json
import test_tabs { css, open_tab }
import ./browsers { last_saved, open_in }
import ./rules/fixtures { delivery, family_book }

with test_tabs

test "a result isn't put on another lot that took its number before this tab heard" {
  seen = family_book().entries
  tab = open_in("en", "/record/test?lot=10", entries: seen)
  tab.click("Failed")
  var changed = Saved { entries: seen }
  expect changed.strike_last(seen)
  changed.record(:delivery(delivery(5)))
  tab.store(:unsent, storage_key, json.encode(changed), is_heard: false)
  tab.click("Record the test")
  expect last_saved(tab) == changed.entries.last()
}

test "a form starts over if another tab restores a backup" {
  (form, other) = (open_tab("/record/test?lot=2"), open_tab("/journal"))
  form.click("Failed")
  backup = json.encode(Saved { entries: family_book().entries })
  other.add_file("backup.json", "application/json", backup.bytes)
  other.click("Restore a backup")
  other.type(css("input[type=file]"), "backup.json")
  other.click("Replace the book")
  expect not form.is_checked("Failed")
}
