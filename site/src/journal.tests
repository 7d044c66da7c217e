import ./rules/fixtures { august }
import ./rules/seasons { Move, generated }

// The model reads the book afresh as it stood before each entry.
test "an entry is marked just if it says that it moved held fruit, or did" (moves: List<Move>) {
  register = generated(moves)
  told = lines(register, [], :point)
  for at, entry in register.entries {
    held = Book.replay(register.entries[..at]).held()
    expect told[at].despite_hold == match entry {
      :step(step) if step.kind != :write_off =>
        step.despite_hold or step.inputs.any(input => held[input.lot])
      :shipment(sent) => sent.despite_hold or sent.portions.any(portion => held[portion.lot])
      else => false
    }
  }
}

test "the doubts count each entry that lacked its mark, and each that's dated after today" {
  register = generated([
    :ship(0, false), :ship(0, true), :box(0, false), :write_off(0), :suspect_again(0, 0), :tell(0),
  ])
  unmarked = "2 entries moved held fruit without saying so."
  expect doubts(register, august(23)) == [unmarked]
  expect doubts(register, august(22)) == [unmarked, "1 entry is dated after today."]
  expect doubts(register, august(19)) == [unmarked, "4 entries are dated after today."]
  expect doubts(register, august(9)) == [unmarked, "17 entries are dated after today."]
}
