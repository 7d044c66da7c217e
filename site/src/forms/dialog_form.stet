import widgets/dialog
import ../rules/entries { Entry }
import ../store

// A short form in a dialog, which records `entry` and closes, or else says why it can't.
pub view DialogForm(title: Str, accept: Str, entry: Entry, on.save, on.close, children: view()) {
  var problem = ""

  fn save() {
    store.record(entry) catch refused {
      @problem = refused.message
      return
    }

    on.save()
    on.close()
  }

  <DialogFrame
    title={title}
    accept={accept}
    problem={edit @problem}
    on.save={save()}
    on.close={on.close()}
  >
    children()
  </DialogFrame>
}

// The frame of a form in a dialog. It shows `problem` until something is typed.
pub view DialogFrame(
  title: Str,
  accept: Str,
  edit problem: Text,
  on.save,
  on.close,
  children: view(),
) {
  <dialog.AlertDialog aria-label={title} on.close={on.close()}>
    <form on.submit={on.save()} on.input={@problem = ""}>
      <h2>{title}</h2>
      children()
      if not @problem.is_empty() { <p class="alert danger" role="alert">{@problem}</p> }
      <footer>
        <button type="button" on.click={on.close()}>"Cancel"</button>
        <button class="primary">{accept}</button>
      </footer>
    </form>
  </dialog.AlertDialog>
}
