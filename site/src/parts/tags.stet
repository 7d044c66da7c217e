import icons { Icon }
import ../rules/records { LotId }
import ../store
import ../words

// A lot's code, drawn as the tag on its crate.
pub view LotLink(id: LotId) {
  <a class="lot-tag" href="/lots/{id + 1}">{words.code(store.current, id)}</a>
}

pub view OrganicBadge() {
  <span class="badge success"><Icon name={icons.leaf}/>"Organic"</span>
}

pub view HoldBadge() {
  <span class="badge danger"><Icon name={icons.lock}/>"On hold"</span>
}

pub view LotLinks(ids: [LotId]) {
  <span class="tags">
    for id in ids { <LotLink id={id}/> " " }
  </span>
}
