// Estimates of how much of one lot is in another, supposing that each step mixed its inputs evenly.
// They're only ever shown. No hold depends on them.
import ./lineage { are_in_order, in_order }
import ./lots { Ingredient, Lot }
import ./records { LotId }

// Returns the fraction of each lot that came from `source`.
pub fn of_source(lots: [Lot], source: LotId) -> List<F64> {
  proved require are_in_order(lots)

  var shares = List.filled(lots.size, 0.0)
  shares[source] = 1.0
  for id in in_order(lots)[lots[source].rank + 1..] {
    for input in lots[id].inputs { shares[id] += shares[input.lot] * fraction(lots[id], input) }
  }

  shares
}

// Returns the fraction of `whole` that came from each lot.
pub fn within(lots: [Lot], whole: LotId) -> List<F64> {
  proved require are_in_order(lots)

  var shares = List.filled(lots.size, 0.0)
  shares[whole] = 1.0
  for id in in_order(lots)[..=lots[whole].rank].reversed() {
    for input in lots[id].inputs { shares[input.lot] += shares[id] * fraction(lots[id], input) }
  }

  shares
}

fn fraction(lot: Lot, input: Ingredient) -> F64 {
  F64(input.grams) / F64(lot.inputs.sum(each => each.grams))
}

// Writes the share of an ancestor. That's never nothing, so it's never rounded to 0%.
pub fn percent(share: F64) -> Text {
  if share < 0.001 { return "under 0.1%" }
  if 0.999 < share < 1.0 - 1e-12 { return "over 99.9%" }
  digits = (share * 100.0).to_fixed(1)
  "{digits.strip_suffix(".0") else digits}%"
}
