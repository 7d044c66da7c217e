// Estimates of how much of one lot is in another, supposing that each step mixed its inputs evenly.
// They're only ever shown. No hold depends on them.
import ./lineage { are_in_order, in_order }
import ./lots { Ingredient, Lot }
import ./records { LotId }

// A fraction of a lot, or none if nothing that was weighed went that way. A weighed share can be
// too small for a float, so 0 wouldn't tell them apart.
pub type Share = F64?

// Returns the share of each lot that came from `source`.
pub fn of_source(lots: [Lot], source: LotId) -> List<Share> {
  proved require are_in_order(lots)

  var shares = List<Share>.filled(lots.size, none)
  shares[source] = 1.0
  for id in in_order(lots)[lots[source].rank + 1..] {
    for input in lots[id].inputs {
      if input.grams == 0 { continue }
      share = shares[input.lot] else continue
      shares[id] = (shares[id] else 0.0) + share * fraction(lots[id], input)
    }
  }

  shares
}

// Returns the share of `whole` that came from each lot.
pub fn within(lots: [Lot], whole: LotId) -> List<Share> {
  proved require are_in_order(lots)

  var shares = List<Share>.filled(lots.size, none)
  shares[whole] = 1.0
  for id in in_order(lots)[..=lots[whole].rank].reversed() {
    share = shares[id] else continue
    for input in lots[id].inputs {
      if input.grams == 0 { continue }
      shares[input.lot] = (shares[input.lot] else 0.0) + share * fraction(lots[id], input)
    }
  }

  shares
}

fn fraction(lot: Lot, input: Ingredient) -> F64 {
  F64(input.grams) / F64(lot.inputs.sum(each => each.grams))
}

// Writes the share of an ancestor. That's never nothing, so it's never rounded to 0%.
pub fn percent(weighed: Share) -> Text {
  share = weighed else return "a trace"
  if share < 0.001 { return "under 0.1%" }
  if 0.999 < share < 1.0 - 1e-12 { return "over 99.9%" }
  digits = (share * 100.0).to_fixed(1)
  "{digits.strip_suffix(".0") else digits}%"
}
