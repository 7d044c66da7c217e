import ../problems { Problem }
import ../rules/ledger { Ledger }
import ../rules/lots
import ../rules/records { LotId, Portion }
import ../rules/weights { DecimalMark }
import ./typed { TypedWeight }

// How much of which lot, as a form's fields have it. Loose fruit is taken by weight, and boxed by
// the carton.
pub data Amount {
  lot: LotId? = none,
  kilograms: TypedWeight = TypedWeight {},
  cartons: Int? = none,
}

// A line of a form that takes part of a lot. `is_typed` says that the clerk has typed its amount
// since its lot was chosen, and `set_aside` is the amount that was last typed before that.
pub data PortionLine {
  key id: Int,
  amount: Amount = Amount {},
  is_typed: Bool = false,
  set_aside: Amount? = none,
}

fn PortionLine.last_typed(self) -> Amount? {
  if @is_typed { @amount } else { @set_aside }
}

// Changes to the lot of `fresh`, which is the amount that it starts with if none was typed for it.
pub fn PortionLine.choose(edit self, fresh: Amount) {
  claim @id == old @id and @amount.lot == fresh.lot

  // No choice of a lot makes the line forget what was typed, or puts it against another lot.
  claim @last_typed() == old @last_typed()
  claim if fresh.lot == old @amount.lot {
    self == old self
  } else if old @last_typed() is some(given) and given.lot == fresh.lot {
    @amount == given
  } else {
    @amount == fresh
  }

  if fresh.lot == @amount.lot { return }
  (@set_aside, @is_typed) = (@last_typed(), false)
  @amount = if @set_aside is some(given) and given.lot == fresh.lot { given } else { fresh }
}

// Returns all that's left of the lot.
pub fn Amount.whole(ledger: Ledger, lot: LotId?) -> Amount {
  chosen = lot else return Amount {}
  left = ledger.stock[chosen]
  Amount {
    lot,
    kilograms: TypedWeight.filled_in(left),
    cartons: ledger.lots[chosen].cartons_in(left),
  }
}

pub fn Amount.read(self, ledger: Ledger, mark: DecimalMark) -> Portion {
  lot = @lot else fail Problem("Choose a lot from the list on each line.")
  code = lots.code(ledger.lots, lot)
  grams = match ledger.lots[lot].carton_grams {
    some(each) => typed.cartons_weight(@cartons, each, "the number of cartons of {code}")
    none => typed.weight(@kilograms, mark, "the weight taken from {code}")
  }

  Portion { lot, grams }
}

// Whether what's typed couldn't be taken from its lot. A blank is only missing.
pub fn Amount.is_refused(self, ledger: Ledger, mark: DecimalMark) -> Bool {
  lot = @lot else return false
  is_blank = if ledger.lots[lot].carton_grams is none {
    @kilograms.is_blank(mark)
  } else {
    @cartons is none
  }

  portion = @read(ledger, mark) catch _ { return not is_blank }
  portion.grams > ledger.stock[lot]
}
