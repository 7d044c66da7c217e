import ../parts/tags { LotLink }
import ../rules/holds { Trail }
import ../rules/standing { Standing }

// Reads from the tested lot back to the source, and from there on to the held lot. Each arrow
// points the way that the fruit went.
pub view TrailView(trail: Trail, standings: [Standing]) {
  <span class="tags trail">
    for i, id in trail.to_tested.reversed() key id {
      if i > 0 { <span role="img" aria-label="came from">" ← "</span> }
      <LotLink id={id} tone={standings[id]}/>
    }
    for id in trail.to_held[1..] {
      <span role="img" aria-label="went into">" → "</span>
      <LotLink id={id} tone={standings[id]}/>
    }
  </span>
}
