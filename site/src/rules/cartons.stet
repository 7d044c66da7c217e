// What the ledger's claims mean by a carton's number, and the arithmetic that proves them. In each
// of these, `stock` is the grams that are left of the lot.
import ./lots { Consignment, Lot }

// Whether this much of the lot splits no carton.
pub spec fn is_whole(lot: Lot, grams: Int) -> Bool {
  opaque
  each = lot.carton_grams else return true
  grams % each == 0
}

// Whether the cartons make up the consignment's weight, and are the next to leave the lot.
pub spec fn is_next(sent: Consignment, lot: Lot, stock: Int) -> Bool {
  opaque
  each = lot.carton_grams else return false
  sent.grams == sent.cartons * each and (sent.first_carton - 1) * each == lot.grams - stock
}

// Whether the cartons make up the consignment's weight, and are among those that have left the lot.
pub spec fn has_left(sent: Consignment, lot: Lot, stock: Int) -> Bool {
  opaque
  each = lot.carton_grams else return false
  sent.grams == sent.cartons * each
    and sent.first_carton >= 1
    and (sent.first_carton + sent.cartons - 1) * each <= lot.grams - stock
}

pub spec fn comes_before(earlier: Consignment, later: Consignment) -> Bool {
  earlier.lot != later.lot or earlier.first_carton + earlier.cartons <= later.first_carton
}

pub proof fn none_comes_back(sent: Consignment, lot: Lot, stock: Int, less: Int) {
  require has_left(sent, lot, stock) and less <= stock

  about has_left(sent, lot, stock), has_left(sent, lot, less)
  claim has_left(sent, lot, less)
}

pub proof fn next_ones_leave(sent: Consignment, lot: Lot, stock: Int) {
  require is_next(sent, lot, stock) and stock <= lot.grams

  about is_next(sent, lot, stock)
  claim has_left(sent, lot, stock - sent.grams)
}

pub proof fn next_ones_are_new(earlier: Consignment, later: Consignment, lot: Lot, stock: Int) {
  require has_left(earlier, lot, stock) and is_next(later, lot, stock)

  about has_left(earlier, lot, stock), is_next(later, lot, stock)
  claim comes_before(earlier, later)
}
