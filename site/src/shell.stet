// The frame round every screen.
import icons { Icon }
import router

pub view Shell(children: view()) {
  live section = router.segments().first() else ""

  <div class="shell">
    <header>
      <a class="brand" href="/">
        <img src="/apricot.svg" alt="" width="28" height="28"/>"Trace Book"
      </a>
      <nav>
        <a href="/" aria-current={if @section == "" { "page" }}>
          <Icon name={icons.workflow}/>"Overview"
        </a>
        <a href="/lots" aria-current={if @section == "lots" { "page" }}>
          <Icon name={icons.boxes}/>"Lots"
        </a>
      </nav>
    </header>
    <main class="flow">children()</main>
  </div>
}

pub view Missing(what: Str) {
  <title>"Not found · Trace Book"</title>
  <div class="empty">
    <h1>"The book has no such {what}"</h1>
    <a href="/">"Go to the overview"</a>
  </div>
}
