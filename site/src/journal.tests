import ./rules/fixtures { august }
import ./rules/seasons { Move, generated }

// The model reads the book afresh as it stood before each entry.
test "an entry is marked just if it says that it moved held fruit, or did" (moves: List<Move>) {
  book = generated(moves)
  told = lines(book, [], :point)
  for at, entry in book.entries {
    held = Book.replay(book.entries[..at]).held()
    expect told[at].is_under_hold == match entry {
      :step(step) if step.kind != :write_off =>
        step.despite_hold or step.inputs.any(input => held[input.lot])
      :shipment(sent) => sent.despite_hold or sent.portions.any(portion => held[portion.lot])
      :late_tip_back(tip) => held[tip.source]
      else => false
    }
  }
}

test "the doubts count each entry that lacked its mark, and each that's dated after today" {
  book = generated([
    :ship(0, false), :ship(0, true), :box(0, false), :write_off(0), :suspect_again(0, 0), :tell(0),
  ])
  unmarked = "2 entries moved held fruit without saying so."
  expect doubts(book, august(23)) == [unmarked]
  expect doubts(book, august(22)) == [unmarked, "1 entry is dated after today."]
  expect doubts(book, august(19)) == [unmarked, "4 entries are dated after today."]
  expect doubts(book, august(9)) == [unmarked, "17 entries are dated after today."]
}

test "a late tip back or a marking changes no earlier line, and adds no doubt" (moves: List<Move>) {
  book = generated(moves)
  for at, entry in book.entries {
    if entry is not :late_tip_back(_) | :marking(_) { continue }
    (before, after) = (Book.replay(book.entries[..at]), Book.replay(book.entries[..=at]))
    expect lines(after, [], :point)[..at] == lines(before, [], :point)
    expect doubts(after, august(31)) == doubts(before, august(31))
  }
}

// Lot 9 is free until lot 6, which is held, turns out to have gone into it.
test "a late tip back marks what takes its batch afterwards, and not what took it before" {
  book = generated([:ship(3, false), :tip_back_late(6, 6, false), :ship(3, false)])
  told = lines(book, [], :point)[book.entries.size - 3..]
  expect told.map(line => line.is_under_hold) == [false, true, true]
  expect told[1].text == "Tipped back C-007 (not weighed) into C-010, recorded late."
  expect told[1].date == august(25) and told[1].remark == "Ali remembered"
  expect doubts(book, august(31)) == ["1 entry moved held fruit without saying so."]
}

// Lot 1 is held, and the renaming takes the certificate away.
test "a marking's line keeps its certificate, and isn't marked as under a hold" {
  book = generated([:mark_organic(1), :rename_grower(7)])
  expect book.held()[1] and not book.growers[0].is_certified()
  line = lines(book, [], :point)[book.entries.size - 2]
  expect line.text == "Marked D-002 as organic, under certificate ORG-1."
  expect line.date == august(26) and line.remark == "It came by post" and not line.is_under_hold
}
