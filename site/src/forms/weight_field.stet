import page
import ../reader
import ./typed { TypedWeight }

// Stet's number field allows the marks of both the browser's language and the page's. Where those
// differ it refuses a weight such as 412,345, so with a decimal comma we read the text ourselves.
pub view WeightField(edit weight: TypedWeight, label: Str? = none) {
  match reader.decimal_mark {
    :point => <input aria-label={label} inputmode="decimal" value={edit @weight.with_point}/>
    :comma => <input aria-label={label} inputmode="decimal" value={edit @weight.with_comma}/>
  }
}

// Whether a number field in these elements has text that it can't read. Its var is then none, just
// as if it were blank, and a click elsewhere can empty it with no event. So this watches the page.
pub helper unread_text(within: Str) {
  pub var is_found = false

  task watch {
    selector = "{within} input[inputmode]:invalid"
    loop {
      @is_found = page.exists(selector)
      await Window.wait_for_match(selector)
    }
  }
}
