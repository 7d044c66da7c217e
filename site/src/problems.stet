// What to tell the clerk when an entry can't be made.
import ./rules/book { Book }
import ./rules/refusals { Refusal }
import ./rules/weights { DecimalMark }
import ./words { amount, code }

// A change `is_overtaken` if nothing's wrong with it, but the book is no longer the one that the
// clerk saw.
pub data Problem { message: Text, is_overtaken: Bool = false }

pub fn Problem.new(message: Str) -> Problem { Problem { message } }

pub fn explain(book: Book, refusal: Refusal, mark: DecimalMark) -> Text {
  (lots, stock) = (book.ledger.lots, book.ledger.stock)
  match refusal {
    :unknown_lot => "That lot isn't in the book."
    :no_lots => "Choose at least one lot."
    :repeated_lot(id) => "{code(book, id)} is listed twice."
    :not_enough(id) => "{code(book, id)} has only {amount(lots[id], stock[id], mark)} left."
    :before_lot(id) => "{code(book, id)} didn't exist until {lots[id].date}."
    :broken_carton(id) => "{code(book, id)} can only be taken in whole cartons."
    :not_boxed(id) => "{code(book, id)} has to be boxed before it's shipped."
    :not_organic(id) => "{code(book, id)} isn't organic, so nothing made from it can be."
    :wrong_outputs => "Those outputs don't fit this kind of step."
    :not_made(id) =>
      "{code(book, id)} is a delivery, so no step made it that fruit could have gone into."
    :after_batch(source, batch) => "{code(book, source)} didn't exist until {lots[source].date}, and {code(book, batch)} was made on {lots[batch].date}."
    :own_ancestor(source, batch) if source == batch =>
      "{code(book, source)} can't have gone into itself."
    :own_ancestor(source, batch) => "{code(book, source)} has fruit from the step that made {code(book, batch)}, so it can't have gone into that step."
    :unbalanced(grams_in, accounted) =>
      "{mark.kg(grams_in)} went in, but the outputs and the waste come to {mark.kg(accounted)}."
    :on_hold(id) => "{code(book, id)} is on hold, so it can't be used or shipped."
    :unknown_party => "That grower or buyer isn't in the book."
    :blank_name => "Give a name."
    :not_certified => "That grower has no organic certificate in the book."
    :wrong_certificate => "That isn't the number of the grower's certificate."
    :not_a_delivery(id) => "{code(book, id)} isn't a delivery, so it can't be marked."
    :already_organic(id) => "{code(book, id)} is organic already."
    :outdated_marking => "A new marking can't label what was left unlabeled by choice."
    :no_open_inquiry => "That test no longer holds anything."
    :not_a_source => "The possible sources have changed. Close this, and look at them again."
    :nothing_to_tell => "That buyer has no more cartons to be told about."
    :blank_reason => "Give the reason. It stays in the book."
  }
}
