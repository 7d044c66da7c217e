import router
import time { Date }
import widgets/dialog
import ../calendar { today }
import ../journal
import ../problems { Problem }
import ../reader
import ../rules/entries { Entry }
import ../store

// How many forms have been discarded or used up. A screen doesn't start over by itself if its path
// stays the same.
pub var discards = 0

// The frame of a form that has a screen to itself. It records the entry that `read` makes of the
// fields and today's date, at most once. It shows `problem` until something is changed.
pub view EntryForm(
  title: Str,
  hint: Str,
  accept: Str,
  edit problem: Text,
  read: fn(Date) -> Entry fails Problem,
  children: view(),
) {
  var is_begun = false
  var recorded: Text? = none
  live leaving = router.hold_before_leaving(@is_begun, "Leave without recording this?")

  fn note_change() { (@is_begun, @problem) = (true, "") }

  fn save() {
    if @recorded is not none { return }
    entry = read(today())
    store.record(entry)
    (@recorded, @is_begun) = (journal.latest(store.current, reader.decimal_mark), false)
    router.replace(screen_after(entry))
  }

  // This screen stays until the next has been downloaded, and its form may be chosen again by then.
  task start_afresh {
    run while @recorded is not none

    await until router.segments().first() == "record" and router.url == router.shown_url()
    @discards += 1
  }

  fn discard() {
    @leaving.go_on()
    @discards += 1
  }

  <title>"{title} · Trace Book"</title>
  if @recorded is some(words) {
    <div class="entry" role="status">
      <hgroup><h1>"Recorded"</h1><p>"For another entry, choose its form from Record."</p></hgroup>
      <p class="alert success">{words}</p>
    </div>
    return
  }

  <form
    class="entry"
    on.submit={save() catch refused { @problem = refused.message }}
    on.input={note_change()}
    on.change={note_change()}
  >
    <hgroup><h1>{title}</h1><p>{hint}</p></hgroup>
    children()
    if not @problem.is_empty() { <p class="alert danger" role="alert">{@problem}</p> }
    <footer>
      <button class="primary">{accept}</button>
      <a class="button ghost" href="/">"Cancel"</a>
    </footer>
  </form>
  if @leaving.is_held {
    <dialog.AlertDialog aria-label="Not recorded yet" on.close={@leaving.cancel()}>
      <h2>"This isn't recorded yet"</h2>
      <div class="confirm-buttons">
        <button on.click={discard()}>"Discard it"</button>
        <button class="primary" autofocus on.click={@leaving.cancel()}>"Keep writing"</button>
      </div>
    </dialog.AlertDialog>
  }
}

// Returns the screen that shows an entry which has just been recorded.
fn screen_after(entry: Entry) -> Href {
  match entry {
    // Only an input's page shows several outputs together.
    :step(step) if step.outputs.size != 1 => "/lots/{step.inputs[0].lot + 1}"
    :delivery(_) | :step(_) => "/lots/{store.lots.size}"
    :shipment(shipment) => "/lots/{shipment.portions[0].lot + 1}"
    :late_tip_back(tip) => "/lots/{tip.batch + 1}"
    :lab_test(_) => "/tests/{store.current.inquiries.size}"
    else => "/journal"
  }
}
