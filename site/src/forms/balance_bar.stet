import icons { Icon }
import ../reader { kg }
import ./step_draft { Balance }
import ./typed { TypedWeight }
import ./weight_field { WeightField, unread_text }

// Sets what went in against what came out. `on.settle` says that the rest was counted as waste.
pub view BalanceBar(balance: Balance, edit waste: TypedWeight, on.settle) {
  live missing = balance.missing()
  live in_lines = unread_text(".entry .panel:not(.balance)")
  live in_waste = unread_text(".entry .balance")
  live is_line_refused = balance.is_line_refused or @in_lines.is_found
  live is_waste_refused = balance.is_waste_refused or @in_waste.is_found
  live longest = max(max(balance.grams_in, balance.grams_out + balance.waste), 1)

  fn percent(grams: Int) -> F64 { 100.0 * F64(grams) / F64(@longest) }

  fn count_as_waste() {
    @waste = TypedWeight.filled_in(balance.grams_in - balance.grams_out)
    on.settle()
  }

  <fieldset class="panel balance">
    <legend>"The balance"</legend>
    <div class="fields">
      <div class="beams grow">
        <small>"{kg(balance.grams_in)} in"</small>
        <span><i class="went-in" style.width="{percent(balance.grams_in)}%"></i></span>
        <span>
          <i class="came-out" style.width="{percent(balance.grams_out)}%"></i>
          <i class="wasted" style.width="{percent(balance.waste)}%"></i>
        </span>
        <small>"{kg(balance.grams_out)} out + {kg(balance.waste)} waste"</small>
      </div>
      <label>"Waste in kg" <WeightField weight={edit @waste}/></label>
    </div>
    <div class="row verdict" aria-live="polite">
      if @is_line_refused or @is_waste_refused {
        <strong class="danger">"A weight can't be taken as it's typed."</strong>
      } else if @missing > 0 {
        <strong class="warning">"{kg(@missing)} isn't accounted for."</strong>
      } else if @missing < 0 {
        <strong class="danger">"That's {kg(-@missing)} more than went in."</strong>
      } else if balance.grams_in > 0 {
        <strong class="row success"><Icon name={icons.scale}/>"It balances to the gram."</strong>
      } else {
        <span class="muted">"The outputs and the waste have to add up to what went in."</span>
      }
      if @missing > 0 and balance.grams_out > 0 and not @is_line_refused {
        <button type="button" class="small" on.click={count_as_waste()}>"Count it as waste"</button>
      }
    </div>
  </fieldset>
}
