import icons { Icon }
import ../rules/records { LotId }
import ../rules/standing { Standing }
import ../store
import ../words

// A lot's code, drawn as the tag on its crate. Its color is its most serious standing, unless
// `tone` gives the one that it has in a single inquiry.
pub view LotLink(id: LotId, tone: Standing? = none) {
  <a class="lot-tag" data-standing={tone else store.standings[id]} href="/lots/{id + 1}">
    {words.code(store.current, id)}
  </a>
}

pub view OrganicBadge() {
  <span class="badge success"><Icon name={icons.leaf}/>"Organic"</span>
}

pub view HoldBadge() {
  <span class="badge danger"><Icon name={icons.lock}/>"On hold"</span>
}

pub view LotLinks(ids: [LotId]) {
  <span class="tags">
    for id in ids { <LotLink id={id}/> " " }
  </span>
}
