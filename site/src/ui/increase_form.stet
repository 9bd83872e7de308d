// The fields in which an increase is planned.
import time { Date }
import ../rules/increase { Increase }
import ../rules/money { Rate, Rise, Rounding }
import ../store/calendar
import ./raised_goods { RaisedGoods }

// The plan is kept while someone looks at other screens.
var rate: Rate? = 5
var cost_rate: Rate? = 0
var start: Date? = Date.from_day_number(calendar.today).with_day(1).plus_months(1)
var rounding = Rounding.cent
var raises_net_prices = false

// Why the fields don't make an increase.
pub table Lack  | message: Str {
  unpicked_text | "Pick what you've typed in “On” from its list, or clear it."
  rise          | "Enter a rise from 0 to 100% to see whom it would reach."
  cost_rise     | "Enter a rise in your costs from 0 to 100%."
  start         | "Choose the day on which it starts."
  effect        | "A rise of 0% would change nothing."
  products      | "There are no products to raise."
}

pub fn planned(has_unpicked_text: Bool) -> Increase {
  if has_unpicked_text { fail Lack.unpicked_text }
  rise = Rise { rate: @rate else fail Lack.rise, rounding: @rounding }
  costs = @cost_rate else fail Lack.cost_rise
  first_day = @start else fail Lack.start
  if rise.rate == 0 and costs == 0 { fail Lack.effect }
  if raised_goods.products.is_empty() { fail Lack.products }

  Increase {
    start: first_day.day_number(),
    products: Set.of(raised_goods.products.map(product => product.id)),
    rise,
    cost_rate: costs,
    raises_net_prices: @raises_net_prices,
  }
}

pub fn clear_rises() { (@rate, @cost_rate) = (none, 0) }

pub view IncreaseForm(edit search: Text, is_ready: Bool, on.apply) {
  <form on.submit={on.apply()}>
    <label>"Raise prices by, in %" <input inputmode="decimal" value={edit @rate}/></label>
    <RaisedGoods search={edit @search}/>
    <label>"Starting" <input type="date" value={edit @start}/></label>
    <label>
      "Round new prices"
      <select value={edit @rounding}>
        for choice in Rounding.all { <option value={choice.name}>{choice.label}</option> }
      </select>
    </label>
    <label>"Your costs rise by, in %" <input inputmode="decimal" value={edit @cost_rate}/></label>
    <label>
      <input type="checkbox" role="switch" checked={edit @raises_net_prices}/>"Raise net prices too"
    </label>
    <button class="primary" disabled={not is_ready}>"Apply increase"</button>
  </form>
}
