// Taking the book out of this browser, and putting another in its place.
import browser
import icons { Icon }
import json
import router
import uploads
import widgets/dialog
import widgets/toasts
import ../calendar { today }
import ../journal
import ../saved { Saved }
import ../store

pub view BackupButtons() {
  <DownloadButton/>
  <RestoreButton/>
  <button on.click={start_empty()}>"Start an empty book"</button>
}

// Says so if what's on the screen isn't the clerk's own saved book.
pub view BookNotice() {
  // `router.ask_before_leaving` would ask at the page's own links too, which lose nothing.
  task ask_before_closing {
    run while store.saving is not :saved

    window.on_beforeunload(leaving => leaving.prevent_default())
    await until false
  }

  if store.saving is not :saved {
    <div class="alert danger row">
      if store.saving is :out_of_date {
        {store.why_out_of_date}
      } else {
        "This browser couldn't save the book. Download a backup before you close it."
      }
      <DownloadButton/>
    </div>
  } else if store.kept.is_sample {
    <p class="sample-notice">
      "This is an invented season, so try anything. "
      <button class="link" on.click={start_empty()}>"Start your own book"</button>
    </p>
  }
}

// This takes the place of every screen, so that nothing is written over the damaged book unawares.
pub view DamagedBook() {
  fn download_text() {
    text = Storage.get(:unsent, store.storage_key) else return
    Files.download(File([text], "damaged-trace-book.txt"))
  }

  <div class="empty">
    <h1>"The saved book can't be read"</h1>
    <p>
      "It's damaged, or one of its entries breaks the rules. Keep a copy before you replace it."
    </p>
    <div class="row">
      <button class="primary" on.click={download_text()}>"Download what's there"</button>
      <RestoreButton/>
      <button on.click={start_empty()}>"Start an empty book"</button>
    </div>
  </div>
}

view DownloadButton() {
  <button on.click={Files.download(File([json.encode(store.kept)], "trace-book-{today()}.json"))}>
    <Icon name={icons.download}/>"Download a backup"
  </button>
}

view RestoreButton() {
  <uploads.FileButton
    accept=".json"
    multiple={false}
    on.files={for file in value { restore(file) }}
  >
    <Icon name={icons.upload}/>"Restore a backup"
  </uploads.FileButton>
}

action restore(file: File) {
  skip if running

  text = await Files.read_text(file)
  backup = saved.read(text else "") else {
    toasts.show("That isn't a trace book that keeps the rules. Nothing has changed.", kind: :error)
    return
  }

  size = backup.entries.size.with_noun("entry", "entries")
  await replace_if_sure("Restore this backup of {size}?", backup)
}

action start_empty() {
  skip if running

  await replace_if_sure("Start an empty book?", Saved { entries: [] })
}

fn replace_if_sure(question: Str, replacement: Saved) {
  seen = copy store.kept
  struck = if seen.struck.is_empty() {
    ""
  } else {
    " and {seen.struck.size.with_commas()} struck out"
  }

  size = seen.entries.size.with_noun("entry", "entries") + struck
  erased = if store.is_damaged {
    "This erases the book that can't be read. Download what's there first."
  } else {
    "This erases the book that's here now, with its {size}. The journal has a button to back it up."
  }

  doubts = journal.doubts(replacement.open(), today())
  if await dialog.confirm(
    question,
    detail: (doubts + [erased]).join(" "),
    accept: "Replace the book",
    is_destructive: true,
  ) {
    store.replace_book(seen, replacement) catch refused { return store.warn(refused) }
    router.push("/")
  }
}
