import ./rules/seasons { Move, generated }

// The model reads the book afresh as it stood before each entry.
test "an entry is marked just if it says that it moved held fruit, or did" (moves: List<Move>) {
  register = generated(moves)
  told = lines(register, :point)
  for at, entry in register.entries {
    held = Book.replay(register.entries[..at]).held()
    expect told[at].despite_hold == match entry {
      :step(step) if step.kind != :write_off =>
        step.despite_hold or step.inputs.any(input => held[input.lot])
      :shipment(sent) => sent.despite_hold or sent.portions.any(portion => held[portion.lot])
      else => false
    }
  }
}
