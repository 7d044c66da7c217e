// The two decisions that free held fruit. Each says what it would free, and needs a reason.
import ../calendar { today }
import ../forms/dialog_form { DialogForm }
import ../reader
import ../rules/lab { Reason }
import ../rules/records { LotId }
import ../store
import ../words
import ./report { Report }
import ./wording

pub view RuleOutDialog(found: Report, lot: LotId, on.close) {
  var reason = Reason { date: today(), text: "" }
  live freed = found.freed_by(store.ledger, lot, @reason)

  <DialogForm
    title="Rule out {words.code(store.current, lot)}"
    accept="Rule it out"
    entry={:rule_out(found.id, lot, @reason)}
    on.close={on.close()}
  >
    <p>
      if @freed.is_empty() {
        "This frees nothing yet, since the lot was made from one that's still suspected."
      } else {
        "This test will no longer hold {words.codes(store.current, @freed)}."
      }
    </p>
    <label>"Why it can't be the source" <input value={edit @reason.text}/></label>
  </DialogForm>
}

pub view WithdrawDialog(found: Report, on.close) {
  var reason = Reason { date: today(), text: "" }

  <DialogForm
    title="Withdraw this result"
    accept="Withdraw it"
    entry={:withdraw(found.id, @reason)}
    on.close={on.close()}
  >
    <p>
      "Do this only if the result was wrong. The test will no longer reach {wording.reach(store.current, found, reader.decimal_mark)}."
    </p>
    <label>"Why the result doesn't stand" <input value={edit @reason.text}/></label>
  </DialogForm>
}
