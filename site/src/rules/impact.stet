// What a late tip back changes, so that its form can say so first.
import ./book { Book }
import ./lineage { flagged }

// Stock and cartons count only if no test held them before.
pub data Impact { grams_held: Int, cartons_recalled: Int, labels_lost: Int }

// The two books have the same lots.
pub fn Impact.between(before: Book, after: Book) -> Impact {
  require before.ledger.lots.size == after.ledger.lots.size
  spec ids = range_list(0, after.ledger.lots.size)
  claim result.grams_held == ids
    .filter(id => after.is_held(id) and not before.is_held(id))
    .sum(id => after.ledger.stock[id])
  claim result.cartons_recalled
    == after.ledger.consignments
      .filter(sent => after.is_held(sent.lot) and not before.is_held(sent.lot))
      .sum(sent => sent.cartons)
  claim result.labels_lost == ids
    .filter(id => before.ledger.lots[id].is_organic())
    .count(id => not after.ledger.lots[id].is_organic())

  (was_held, is_held) = (before.held(), after.held())
  newly_held = List.filled_by(is_held.size, id => is_held[id] and not was_held[id])
  were_organic = flagged(before.ledger.lots.map(lot => lot.is_organic()))
  Impact {
    grams_held: after.ledger.stock_of(newly_held),
    cartons_recalled: after.ledger.consignments
      .filter(sent => newly_held[sent.lot])
      .sum(sent => sent.cartons),
    labels_lost: were_organic.count(id => not after.ledger.lots[id].is_organic()),
  }
}
