// How the book's records are put into words.
import ./rules/book { Book }
import ./rules/lots { Lot }
import ./rules/records { LotId }
import ./rules/weights { kg }

pub fn code(register: Book, id: LotId) -> Text { lots.code(register.ledger.lots, id) }

// Says in a few words what a lot is, such as "Size 2, blended". A delivery goes by its grower.
pub fn lot_title(register: Book, id: LotId) -> Text {
  lot = register.ledger.lots[id]
  match lot.origin {
    :delivered(grower) => register.growers[grower].name
    :made(kind, _) => "{lot.grade.label}, {kind.done.lower_ascii()}"
  }
}

pub fn cartons(count: Int) -> Text { count.with_noun("carton", "cartons") }

// Gives part of a lot by weight, and in cartons too if it's boxed.
pub fn amount(lot: Lot, grams: Int) -> Text {
  count = lot.cartons_in(grams) else return kg(grams)
  "{cartons(count)}, {kg(grams)}"
}
