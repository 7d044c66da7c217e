import calls { CallError }
import widgets/dialog
import ./forms/delivery_form
import ./forms/dialog_form
import ./forms/entry_form
import ./forms/late_form
import ./forms/marking_dialog
import ./forms/shipment_form
import ./forms/step_form
import ./forms/test_form
import ./parts/strike_dialog
import ./recall/recall_page
import ./recall/test_list
import ./screens/buyers
import ./screens/growers
import ./screens/journal_page
import ./screens/lot_list
import ./screens/lot_page
import ./screens/overview
import ./shell { Shell }
import ./store

// No handler, on any screen, strikes out an entry or replaces the book until the clerk says yes.
claim before store.strike_last(_, _) { strike_dialog.confirm returned true }
claim before store.replace_book(_, _) { dialog.confirm returned true }

// Nor does any save the book in another way.
claim never uses Storage.set except [
  store.record,
  store.show_sample,
  store.strike_last,
  store.replace_book,
]

// Each of those goes through the one function that refuses when the tab's book is out of date.
claim never uses Storage.set except [store.change]

// A form with a screen to itself leaves its entry to `EntryForm`, which records it only once. A
// dialog closes as it records.
claim never uses store.record except [
  entry_form.EntryForm,
  dialog_form.DialogForm,
  marking_dialog.MarkingDialog,
  store.record_or_warn,
]

view NotFound(error: CallError) at else in Shell {
  <title>"Not found · Trace Book"</title>
  <div class="empty"><h1>{error.message}</h1><a href="/">"Go to the overview"</a></div>
}
