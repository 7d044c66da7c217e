// How the book's records are put into words.
import ./rules/book { Book }
import ./rules/lab { LabTest }
import ./rules/lots { Ingredient, Lot }
import ./rules/records { Buyer, Grower, LateTipBack, LotId, Portion }
import ./rules/weights { DecimalMark }

pub fn code(book: Book, id: LotId) -> Text { lots.code(book.ledger.lots, id) }

pub fn codes(book: Book, ids: [LotId]) -> Text { series(ids.map(id => code(book, id))) }

// Says in a few words what a lot is, such as "Size 2, blended". A delivery goes by its grower.
pub fn lot_title(book: Book, id: LotId) -> Text {
  lot = book.ledger.lots[id]
  match lot.origin {
    :delivered(from, _) => book.growers[from].name
    :made(kind, _) => "{lot.grade.label}, {kind.done.lower_ascii()}"
  }
}

pub fn cartons(count: Int) -> Text { count.with_noun("carton", "cartons") }

// Gives part of a lot by weight, and in cartons too if it's boxed.
pub fn amount(lot: Lot, grams: Int, mark: DecimalMark) -> Text {
  count = lot.cartons_in(grams) else return mark.kg(grams)
  "{cartons(count)}, {mark.kg(grams)}"
}

pub fn carton_numbers(first: Int, count: Int) -> Text {
  if count == 1 { "{first}" } else { "{first}–{first + count - 1}" }
}

pub fn grower(named: Grower) -> Text {
  if named.village.is_empty() { named.name } else { "{named.name} of {named.village}" }
}

pub fn buyer(named: Buyer) -> Text {
  if named.place.is_empty() { named.name } else { "{named.name}, {named.place}" }
}

// Tells the step at this place in the ledger as a sentence, as it was written.
pub fn step(book: Book, number: Size, mark: DecimalMark) -> Text {
  done = book.ledger.steps[number]
  inputs = portions(book, done.inputs, mark)
  if done.kind == :write_off { return "Wrote off {inputs}." }
  making(book, number, inputs, done.loss, mark)
}

// Tells the step that made a lot as it now stands, with its late ingredients marked.
pub fn step_now(book: Book, number: Size, inputs: [Ingredient], mark: DecimalMark) -> Text {
  listed = inputs.group_by(input => input.lot).map((id, parts) => ingredient(book, id, parts, mark))
  making(book, number, series(listed), book.ledger.waste[number], mark)
}

// `parts` is each time that this lot went into the step.
fn ingredient(book: Book, id: LotId, parts: [Ingredient], mark: DecimalMark) -> Text {
  grams = parts.sum(part => part.grams)
  weight = if grams == 0 { "not weighed" } else { amount(book.ledger.lots[id], grams, mark) }
  more = if grams > 0 and parts.any(part => part.grams == 0) { " and a trace" } else { "" }
  lateness = match parts.count(part => part.is_late) {
    0 => ""
    late if late == parts.size => ", recorded late"
    else => ", partly recorded late"
  }

  "{code(book, id)} ({weight}{more}{lateness})"
}

fn making(book: Book, number: Size, inputs: Str, loss: Int, mark: DecimalMark) -> Text {
  made = book.ledger.outputs_of(number)
  outputs =
    portions(book, made.map(lot => Portion { lot, grams: book.ledger.lots[lot].grams }), mark)
  waste = if loss == 0 { "no waste" } else { "{mark.kg(loss)} of waste" }
  "{book.ledger.steps[number].kind.done} {inputs} into {outputs}, with {waste}."
}

pub fn verdict(book: Book, tested: LabTest) -> Text {
  outcome = if tested.has_failed { "failed" } else { "passed" }
  "{code(book, tested.lot)} {outcome} a test for {tested.hazard.noun}"
}

pub fn portions(book: Book, listed: [Portion], mark: DecimalMark) -> Text {
  all_lots = book.ledger.lots
  series(
    listed.map(each => "{code(book, each.lot)} ({amount(all_lots[each.lot], each.grams, mark)})")
  )
}

// Gives a late tip back's source, and how much of it went in.
pub fn tipped(book: Book, tip: LateTipBack, mark: DecimalMark) -> Text {
  grams = tip.grams else return "{code(book, tip.source)} (not weighed)"
  portions(book, [Portion { lot: tip.source, grams }], mark)
}

pub fn series(items: [Text]) -> Text {
  if items.size < 2 { return items.join("") }
  "{items[..items.size - 1].join(", ")} and {items[items.size - 1]}"
}

expect series(["a", "b", "c"]) == "a, b and c"
