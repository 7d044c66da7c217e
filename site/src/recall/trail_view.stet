import ../parts/tags { LotLink }
import ../rules/holds { Trail }
import ../rules/standing { Standing }

const most_lots_unfolded = 8

// Reads from the tested lot back to the source, and from there on to the held lot. Each arrow
// points the way that the fruit went. Only the styles fold a long one, so it's printed whole.
pub view TrailView(trail: Trail, standings: [Standing]) {
  var is_open = false
  live ids = trail.to_tested.reversed() + trail.to_held[1..]
  live source_at = trail.to_tested.size - 1
  live is_long = @ids.size > most_lots_unfolded

  fn is_folded(at: Int) -> Bool {
    @is_long and not @is_open and at != 0 and at != @source_at and at != @ids.size - 1
  }

  <span class="tags trail">
    for at, id in @ids key at {
      is_back = at <= @source_at
      if is_folded(at) and not is_folded(at - 1) {
        <span class="gap"><Arrow is_back={is_back}/>"…"</span>
      }
      <span class="hop" class.folded={is_folded(at)}>
        if at > 0 { <Arrow is_back={is_back}/> }
        <LotLink id={id} tone={standings[id]}/>
      </span>
    }
    if @is_long {
      " "
      <button class="link" aria-expanded={@is_open} on.click={@is_open = not @is_open}>
        if @is_open { "Fold the path" } else { "Show all {@ids.size.with_commas()} lots" }
      </button>
    }
  </span>
}

view Arrow(is_back: Bool) {
  if is_back {
    <span role="img" aria-label="came from">" ← "</span>
  } else {
    <span role="img" aria-label="went into">" → "</span>
  }
}
