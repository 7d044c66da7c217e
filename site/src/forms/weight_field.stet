import ../reader
import ./typed { TypedWeight }

// Stet's number field allows the marks of both the browser's language and the page's. Where those
// differ it refuses a weight such as 412,345, so with a decimal comma we read the text ourselves.
pub view WeightField(edit weight: TypedWeight, label: Str? = none) {
  match reader.decimal_mark {
    :point => <input aria-label={label} inputmode="decimal" value={edit @weight.with_point}/>
    :comma => <input aria-label={label} inputmode="decimal" value={edit @weight.with_comma}/>
  }
}
