import text_search
import widgets/combobox { Combobox }
import ../parts/tags { HoldBadge, OrganicBadge }
import ../reader
import ../rules/records { LotId }
import ../store
import ../words

const most_offered = 60

// Picks a lot from `among`, by its code or by what it is. Words that are neither picked from the
// list nor a whole code choose no lot, so a half-typed one is never guessed at.
pub view LotPicker(label: Str, first: LotId?, among: [LotId], on.choose: LotId?) {
  var text = first.map(id => caption(id)) else ""
  live matches = among.reversed().filter(id => text_search.contains(caption(id), @text.trim()))

  fn search(typed: Str) {
    @text = typed
    on.choose(among.first_where(id => is_named(id, typed.trim())))
  }

  fn pick(id: LotId) {
    @text = caption(id)
    on.choose(id)
  }

  <label class="grow">
    "Lot"
    <Combobox
      aria-label={label}
      placeholder="Its code, size or grower"
      mode={:auto_highlight}
      text={@text}
      options={@matches[..min(@matches.size, most_offered)]}
      on.input={search(value)}
      on.pick={pick(value)}
    >
      view row(id) {
        <span class="row">
          {caption(id)}
          <small class="muted">
            "{words.amount(store.lots[id], store.ledger.stock[id], reader.decimal_mark)} left"
          </small>
          if store.lots[id].is_organic { <OrganicBadge/> }
          if store.held[id] { <HoldBadge/> }
        </span>
      }
    </Combobox>
  </label>
}

fn caption(id: LotId) -> Text {
  "{words.code(store.current, id)} · {words.lot_title(store.current, id)}"
}

fn is_named(id: LotId, typed: Str) -> Bool {
  typed.equals_no_case_ascii(words.code(store.current, id)) or typed == caption(id)
}
