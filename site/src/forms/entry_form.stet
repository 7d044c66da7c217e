import locale
import router
import time { Date }
import widgets/dialog

// How many forms have been discarded. A screen doesn't start over by itself if its path stays the
// same.
pub var discards = 0

pub fn today() -> Date {
  locale.local_date(Clock.now()) else panic("the clock is on the calendar")
}

// The frame of a form that has a screen to itself. It shows `problem` until something is changed.
pub view EntryForm(
  title: Str,
  hint: Str,
  accept: Str,
  edit problem: Text,
  on.save,
  children: view(),
) {
  var is_begun = false
  live leaving = router.hold_before_leaving(@is_begun, "Leave without recording this?")

  fn note_change() { (@is_begun, @problem) = (true, "") }

  fn discard() {
    @leaving.go_on()
    @discards += 1
  }

  <title>"{title} · Trace Book"</title>
  <form class="entry" on.submit={on.save()} on.input={note_change()} on.change={note_change()}>
    <hgroup><h1>{title}</h1><p>{hint}</p></hgroup>
    children()
    if not @problem.is_empty() { <p class="alert danger" role="alert">{@problem}</p> }
    <footer>
      <button class="primary">{accept}</button>
      <a class="button ghost" href="/">"Cancel"</a>
    </footer>
  </form>
  if @leaving.is_held {
    <dialog.AlertDialog aria-label="Not recorded yet" on.close={@leaving.cancel()}>
      <h2>"This isn't recorded yet"</h2>
      <div class="confirm-buttons">
        <button on.click={discard()}>"Discard it"</button>
        <button class="primary" autofocus on.click={@leaving.cancel()}>"Keep writing"</button>
      </div>
    </dialog.AlertDialog>
  }
}
