import ../problems { Problem }
import ../rules/fixtures { august, family }
import ./portion_line { Amount }

// Lot 2 is loose, and lot 6 is in cartons of 100 g. Each line also has a field that it doesn't use.
fn two_lots(kind: StepKind) -> StepDraft {
  StepDraft {
    kind,
    inputs: [
      PortionLine {
        id: 0,
        amount: Amount { lot: 2, kilograms: TypedWeight.filled_in(250), cartons: 9 },
      },
      PortionLine {
        id: 1,
        amount: Amount { lot: 6, kilograms: TypedWeight.filled_in(9000), cartons: 2 },
      },
    ],
    outputs: [
      OutputLine {
        id: 0,
        kilograms: TypedWeight.filled_in(440),
        cartons: 3,
        carton_kilograms: TypedWeight.filled_in(100),
      },
    ],
    waste: TypedWeight.filled_in(10),
  }
}

test "each kind of step counts only the fields that it shows" {
  expect two_lots(:blend).balance(family(), :point)
    == Balance { grams_in: 450, grams_out: 440, waste: 10 }
  expect two_lots(:box).balance(family(), :point)
    == Balance { grams_in: 450, grams_out: 300, waste: 10 }
  expect two_lots(:write_off).balance(family(), :point)
    == Balance { grams_in: 450, grams_out: 0, waste: 450 }
}

test "an empty line weighs nothing, but isn't passed over" {
  var draft = two_lots(:blend)
  draft.outputs.push(OutputLine { id: 1 })
  expect draft.balance(family(), :point).missing() == 0
  expect draft.read(family(), :point, august(20)) fails Problem {
    message: "Give each output's weight.",
    ..,
  }
}

test "waste can't be negative" {
  draft = StepDraft { ..two_lots(:blend), waste: TypedWeight { with_point: -1, with_comma: "-1" } }
  expect draft.read(family(), each(:point, :comma), august(20)) fails Problem { .. }
}
