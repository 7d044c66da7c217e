// What a lot's organic label can be, and how it changes. The ledger decides which lots it changes
// on.
import ./records { LateTipBack }

// What the lot's own entry made it. A batch was `left_unlabeled` if its step could have labeled it,
// since every input was organic then, and the clerk chose not to.
pub type Entered = organic | conventional | left_unlabeled

// A marking gives the label, and a late tip back takes it. This is what happened, and needn't be
// what keeps the label from the lot today. `Ledger.why_label_is_lost` finds that.
pub type Change = given | taken_by(LateTipBack)

// `entered` never changes, and can go with any `last_change`. But only an outdated marking gives
// the label to a batch that was left unlabeled.
pub type Label { pub readonly entered: Entered, pub readonly last_change: Change? = none }

pub fn Label.of_delivery(is_organic: Bool) -> Label {
  Label { entered: if is_organic { :organic } else { :conventional } }
}

pub fn Label.of_output(is_organic: Bool, are_inputs_organic: Bool) -> Label {
  if is_organic { return Label { entered: :organic } }
  Label { entered: if are_inputs_organic { :left_unlabeled } else { :conventional } }
}

pub fn Label.give(edit self) {
  claim @is_organic() and @entered == old @entered

  @last_change = :given
}

// A lot that isn't organic has nothing to lose.
pub fn Label.lose_to(edit self, tip: LateTipBack) {
  claim not @is_organic() and @entered == old @entered
  claim @is_lost() == (old self).has_been_organic()

  if @is_organic() { @last_change = :taken_by(tip) }
}

pub fn Label.is_organic(self) -> Bool {
  change = @last_change else return @entered == :organic
  change is :given
}

// Whether the lot is "No longer organic".
pub fn Label.is_lost(self) -> Bool {
  claim result == (@has_been_organic() and not @is_organic())

  @last_change is some(:taken_by(_))
}

pub fn Label.was_left_unlabeled(self) -> Bool { @entered == :left_unlabeled }

pub spec fn Label.has_been_organic(self) -> Bool {
  @entered == :organic or @last_change is not none
}
