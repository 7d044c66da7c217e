import page
import widgets/combobox { Combobox }
import ../parts/tags { HoldBadge, OrganicBadge }
import ../reader
import ../rules/records { LotId }
import ../store
import ../words
import ./lot_search { caption, is_named }

const most_offered = 60

pub fn every_lot() -> List<LotId> { List.filled_by(store.lots.size, id => id) }

// Picks a lot from `among`, by its code or by what it is. Words that are neither picked from the
// list nor a whole code choose no lot, so a half-typed one is never guessed at.
pub view LotPicker(label: Str, first: LotId?, among: [LotId], on.choose: LotId?) {
  var text = first.map(id => caption(store.current, id)) else ""
  var field = page.uuid()
  live matches = lot_search.matches(store.current, among, @text.trim())

  fn search(typed: Str) {
    @text = typed
    on.choose(among.first_where(id => is_named(store.current, id, typed.trim())))
  }

  fn pick(id: LotId) {
    @text = caption(store.current, id)
    on.choose(id)

    // The browser tells a form only of what's typed.
    Window.report_change("lot-{@field}")
  }

  <label class="grow">
    "Lot"
    <Combobox
      id="lot-{@field}"
      aria-label={label}
      placeholder="Its code, size or grower"
      mode={:auto_highlight}
      text={@text}
      options={@matches[..min(@matches.size, most_offered)]}
      on.input={search(value)}
      on.pick={pick(value)}
    >
      view row(id) {
        <span class="row">
          {caption(store.current, id)}
          <small class="muted">
            "{words.amount(store.lots[id], store.ledger.stock[id], reader.decimal_mark)} left"
          </small>
          if store.lots[id].is_organic() { <OrganicBadge/> }
          if store.held[id] { <HoldBadge/> }
        </span>
      }
    </Combobox>
  </label>
}
