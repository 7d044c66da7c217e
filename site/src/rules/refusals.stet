import ./records { LotId }

// Why the book won't take an entry.
pub type Refusal =
  | unknown_lot
  | no_lots
  | repeated_lot(LotId)
  | not_enough(LotId)
  | before_lot(LotId)
  | broken_carton(LotId)
  | not_boxed(LotId)
  | not_organic(LotId)
  | wrong_outputs
  | not_made(LotId)
  | after_batch(source: LotId, batch: LotId)
  | own_ancestor(source: LotId, batch: LotId)
  | unbalanced(grams_in: Int, grams_accounted: Int)
  | on_hold(LotId)
  | unknown_party
  | blank_name
  | not_certified
  | wrong_certificate
  | not_a_delivery(LotId)
  | already_organic(LotId)
  | outdated_marking
  | no_open_inquiry
  | not_a_source
  | blank_reason
  | nothing_to_tell
