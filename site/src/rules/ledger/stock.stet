// What's left of each lot, and taking from it.
part of ledger

pub spec fn taken_from(portions: [Portion], id: Int) -> Int {
  portions.sum(portion => if portion.lot == id { portion.grams } else { 0 })
}

// Whether each portion has come out of its own lot's stock.
pub spec fn is_drawn(before: [Int], after: [Int], portions: [Portion]) -> Bool {
  every portion in portions {
    portion.lot < min(before.size, after.size)
      and after[portion.lot] == before[portion.lot] - portion.grams
  }
}

pub fn Ledger.in_stock(self) -> List<LotId> {
  claim every id: LotId { result.has(id) == (id < @stock.size and @stock[id] > 0) }

  lineage.flagged(@stock.map(grams => grams > 0))
}

// Returns the grams that are left of the flagged lots.
pub fn Ledger.stock_of(self, flags: [Bool]) -> Int {
  claim if flags.size == @stock.size {
    result == range_list(0, flags.size).filter(id => flags[id]).sum(id => @stock[id])
  }

  lineage.flagged(flags).sum(id => @stock[id])
}

// Cartons leave a lot in order, whether they're shipped or tipped back. Returns the number of the
// next to go, or none for loose fruit.
pub fn Ledger.next_carton(self, id: LotId) -> Int? {
  (@lots[id].grams - @stock[id]) / (try @lots[id].carton_grams) + 1
}

// Fails unless each portion could be taken from its lot on that day.
fn Ledger.check_available(self, portions: [Portion], date: Date) {
  claim succeeds == can_take(self, portions, date)
  claim if succeeds { are_in_stock(@stock, portions) }
  claim if succeeds {
    every portion in portions {
      is_whole(@lots[portion.lot], portion.grams)
        and is_whole(@lots[portion.lot], @stock[portion.lot] - portion.grams)
    }
  }

  if portions.is_empty() { fail Refusal.no_lots }
  for at, portion in portions {
    id = portion.lot
    lot = @lots.get(id) else fail Refusal.unknown_lot
    if portions[..at].any(earlier => earlier.lot == id) { fail Refusal.repeated_lot(id) }
    if portion.grams > @stock[id] { fail Refusal.not_enough(id) }
    if date < lot.date { fail Refusal.before_lot(id) }
    if lot.carton_grams is some(each) and portion.grams % each != 0 {
      fail Refusal.broken_carton(id)
    }
  }
}

spec fn are_in_stock(stock: [Int], portions: [Portion]) -> Bool {
  every at, portion in portions {
    portion.lot < stock.size
      and portion.grams <= stock[portion.lot]
      and every earlier in 0..at { portions[earlier].lot != portion.lot }
  }
}

fn draw(edit stock: List<Int>, portions: [Portion]) {
  proved require are_in_stock(stock, portions)
  claim stock.size == old stock.size
  claim stock.sum() == (old stock).sum() - portions.sum(portion => portion.grams)
  claim every portion in portions {
    stock[portion.lot] == (old stock)[portion.lot] - portion.grams
  }

  claim every id in 0..stock.size {
    stock[id] == (old stock)[id] or portions.any(portion => portion.lot == id)
  }

  claim every id in 0..stock.size { stock[id] == (old stock)[id] - taken_from(portions, id) }

  for portion in portions { stock[portion.lot] -= portion.grams }
}
