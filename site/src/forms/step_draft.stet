// A step as it stands in its form, where anything may still be missing.
import time { Date }
import ../rules/ledger { Ledger }
import ../rules/records { Grade, LotId, Output, Step, StepKind }
import ../rules/weights { DecimalMark, GramsOrZero }
import ./portion_line { PortionLine }
import ./typed { TypedWeight }

// Boxing uses the two carton fields, and other steps use `kilograms`.
pub data OutputLine {
  key id: Int,
  grade: Grade? = none,
  kilograms: TypedWeight = TypedWeight {},
  cartons: Int? = none,
  carton_kilograms: TypedWeight = TypedWeight.filled_in(12_500),
}

pub data StepDraft {
  kind: StepKind,
  inputs: List<PortionLine>,
  outputs: List<OutputLine> = [OutputLine { id: 0 }],
  waste: TypedWeight = TypedWeight {},
  wants_organic: Bool = true,
}

// What's refused is left out of the sums, so they don't say whether the step balances.
pub data Balance {
  grams_in: Int,
  grams_out: Int,
  waste: Int,
  is_line_refused: Bool = false,
  is_waste_refused: Bool = false,
}

// This is negative if more has come out than went in.
pub fn Balance.missing(self) -> Int { @grams_in - @grams_out - @waste }

pub fn StepDraft.read(self, ledger: Ledger, mark: DecimalMark, date: Date) -> Step {
  Step {
    date,
    kind: @kind,
    inputs: @inputs.map(line => line.amount.read(ledger, mark)),
    outputs: @output_lines().map(line => @read_output(ledger, mark, line)),
    loss: @read_waste(ledger, mark),
    is_organic: @is_organic(ledger),
  }
}

// Adds up the lines that are complete so far. `read` is what reports the others.
pub fn StepDraft.balance(self, ledger: Ledger, mark: DecimalMark) -> Balance {
  waste: Int? = some(Int(@read_waste(ledger, mark))) catch _ { none }
  Balance {
    grams_in: @inputs.sum(line => Int(line.amount.read(ledger, mark).grams) catch _ { 0 }),
    grams_out: @output_lines()
      .sum(line => Int(@read_output(ledger, mark, line).grams) catch _ { 0 }),
    waste: waste else 0,
    is_line_refused: @inputs.any(line => line.amount.is_refused(ledger, mark))
      or @output_lines().any(line => @is_output_refused(ledger, mark, line)),
    is_waste_refused: waste is none,
  }
}

pub fn StepDraft.input_lots(self) -> List<LotId> { @inputs.filter_map(line => line.amount.lot) }

pub fn StepDraft.can_be_organic(self, ledger: Ledger) -> Bool {
  not @input_lots().is_empty() and @input_lots().all(lot => ledger.lots[lot].is_organic())
}

pub fn StepDraft.is_organic(self, ledger: Ledger) -> Bool {
  @wants_organic and @can_be_organic(ledger)
}

// Until the clerk chooses a size, an output has the one that all the inputs share.
pub fn StepDraft.grade_of(self, ledger: Ledger, line: OutputLine) -> Grade {
  if line.grade is some(chosen) { return chosen }
  grades = @input_lots().map(lot => ledger.lots[lot].grade)
  first = grades.first() else return :mixed
  if grades.all(grade => grade == first) and first != :unsorted { first } else { :mixed }
}

fn StepDraft.output_lines(self) -> List<OutputLine> {
  if @kind == :write_off { [] } else { @outputs }
}

fn StepDraft.read_output(self, ledger: Ledger, mark: DecimalMark, line: OutputLine) -> Output {
  grade = @grade_of(ledger, line)
  if @kind != :box {
    return Output { grade, grams: typed.weight(line.kilograms, mark, "each output's weight") }
  }

  carton_grams = typed.weight(line.carton_kilograms, mark, "the weight of a carton")
  grams = typed.cartons_weight(line.cartons, carton_grams, "the number of cartons filled")
  Output { grade, grams, carton_grams }
}

fn StepDraft.is_output_refused(self, ledger: Ledger, mark: DecimalMark, line: OutputLine) -> Bool {
  if @kind != :box { return line.kilograms.is_refused(mark) }
  if line.cartons is none { return line.carton_kilograms.is_refused(mark) }
  _ = @read_output(ledger, mark, line) catch _ { return not line.carton_kilograms.is_blank(mark) }
  false
}

fn StepDraft.read_waste(self, ledger: Ledger, mark: DecimalMark) -> GramsOrZero {
  if @kind == :write_off {
    everything = @inputs.sum(line => line.amount.read(ledger, mark).grams)
    return typed.allowed_weight(everything, mark, "the weight that's written off")
  }

  typed.weight_or_zero(@waste, mark, "the waste")
}
