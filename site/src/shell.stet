// The frame round every screen.
import icons { Icon }
import router
import widgets/dialog
import widgets/menus { Menu, MenuLink }
import widgets/toasts
import ./forms/entry_form
import ./parts/backups { BookNotice, DamagedBook }
import ./parts/strike_dialog { StrikeDialog }
import ./reader
import ./store

pub view Shell(children: view()) {
  // A screen starts over when this changes. It may be holding the number of a lot that a new
  // edition no longer has, and a form takes its first lot and kind from the query. That's the
  // query of the screen that's showing, or a form would start over while the next one downloads.
  live start = (store.edition, entry_form.discards, router.with_current_query("/"))

  // The clerk is in the other tab, so this stays until it's dismissed.
  task warn_of_lost_form {
    loop {
      before = store.edition
      await until store.edition != before
      if router.segments().first() == "record" {
        warning = "Entries were taken away in another tab, so the form has started over."
        toasts.show(warning, kind: :warning, duration: 0s)
      }
    }
  }

  <div class="shell">
    <header>
      <a class="brand" href="/">
        <img src="/apricot.svg" alt="" width="28" height="28"/>"Trace Book"
      </a>
      <nav>
        <NavLink section=""><Icon name={icons.workflow}/>"Overview"</NavLink>
        <NavLink section="lots"><Icon name={icons.boxes}/>"Lots"</NavLink>
        <NavLink section="tests"><Icon name={icons.flask_conical}/>"Tests"</NavLink>
        <NavLink section="growers"><Icon name={icons.trees}/>"Growers"</NavLink>
        <NavLink section="buyers"><Icon name={icons.store}/>"Buyers"</NavLink>
        <NavLink section="journal"><Icon name={icons.book_open}/>"Journal"</NavLink>
      </nav>
      <div class="record-menu"><RecordMenu/></div>
    </header>
    <main class="flow" class.decimal-comma={reader.decimal_mark == :comma} key={@start}>
      if store.is_damaged and store.saving is not :out_of_date {
        <DamagedBook/>
      } else {
        <BookNotice/>
        children()
      }
    </main>
    <toasts.ToastList/>
    <dialog.ConfirmDialog/>
    <StrikeDialog/>
  </div>
}

view RecordMenu() {
  <Menu class="primary">
    view label() { <Icon name={icons.plus}/>"Record" }
    <MenuLink href="/record/delivery"><Icon name={icons.tractor}/>"A delivery"</MenuLink>
    <MenuLink href="/record/step"><Icon name={icons.combine}/>"A sort, blend or boxing"</MenuLink>
    <MenuLink href="/record/late"><Icon name={icons.history}/>"A late tip back"</MenuLink>
    <MenuLink href="/record/shipment"><Icon name={icons.truck}/>"A shipment"</MenuLink>
    <MenuLink href="/record/test"><Icon name={icons.flask_conical}/>"A lab test"</MenuLink>
  </Menu>
}

view NavLink(section: Str, children: view()) {
  live is_current = (router.segments().first() else "") == section

  <a
    href={if section.is_empty() { "/" } else { "/{section}" }}
    aria-current={if @is_current { "page" }}
  >
    children()
  </a>
}

pub view Missing(what: Str) {
  <title>"Not found · Trace Book"</title>
  <div class="empty">
    <h1>"The book has no such {what}"</h1>
    <a href="/">"Go to the overview"</a>
  </div>
}
