// Asks before the last entry is struck out, and takes the reason.
import router
import unicode
import widgets/dialog
import ../calendar { today }
import ../journal
import ../reader
import ../rules/lab { Reason }
import ../store

data Question { words: Text, needs_reason: Bool }

var question: Question? = none
var reason = ""
var problem = ""
var answer: Bool? = none

pub action strike_out() {
  skip if running

  seen = copy store.current.entries
  words = journal.latest(store.current, reader.decimal_mark)
  @question = Question { words, needs_reason: store.current.needs_reason_to_strike() }
  (@reason, @problem) = ("", "")
  while await confirm() {
    store.strike_last(seen, Reason { date: today(), text: unicode.trim(@reason) }) catch refused {
      if not refused.is_overtaken {
        @problem = refused.message
        continue
      }

      // The question is about an entry that's no longer the last, so it can't stay open.
      store.warn(refused)
    }

    break
  }

  @question = none
}

// This stands in for `dialog.confirm`, which has no room for a field. Leaving the screen is a no.
pub fn confirm() -> Bool {
  asked_at = router.segments()
  @answer = none
  await until @answer is not none or router.segments() != asked_at
  @answer == true
}

// The shell draws this, so that it stays to be answered if another tab makes the screen start over.
pub view StrikeDialog() {
  asked = @question else return

  <dialog.AlertDialog aria-label="Strike out the last entry?" on.close={@answer = false}>
    <form on.submit={@answer = true} on.input={@problem = ""}>
      <h2>"Strike out the last entry?"</h2>
      <p>{asked.words}</p>
      <label>
        if asked.needs_reason { "Reason" } else { "Reason, if any" }
        <input value={edit @reason}/>
      </label>
      <p class="muted">"The entry will stay in the journal, and count for nothing."</p>
      if not @problem.is_empty() { <p class="alert danger" role="alert">{@problem}</p> }
      <footer>
        <button type="button" autofocus={not asked.needs_reason} on.click={@answer = false}>
          "Cancel"
        </button>
        <button class="danger">"Strike it out"</button>
      </footer>
    </form>
  </dialog.AlertDialog>
}
