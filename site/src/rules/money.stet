// Amounts of money in whole cents, and the percentages that act on them.

pub type Usd = Decimal(2)
pub type Percent = Decimal(2)

// These two limits keep the total of any order within a Usd.
pub type Price = Usd where 0 <= it <= 1_000_000, "Enter an amount from 0 to 1,000,000."
pub type Quantity = Int where 1 <= it <= 1_000_000, "Enter a whole number from 1 to 1,000,000."

pub type Rate = Percent where 0 <= it <= 100, "Enter a percentage from 0 to 100."

// Takes `rate` percent off a price, to the nearest cent. Half a cent rounds up.
pub fn discounted(price: Price, rate: Rate) -> Price {
  claim -5000 < result.units * 10_000 - price.units * (10_000 - rate.units) <= 5000
  claim result <= price

  Usd.units((price.units * (10_000 - rate.units) + 5000) / 10_000)
}

pub table Rounding | label: Str       | cents: Int {
  cent             | "To the cent"    | 1
  nickel           | "Up to 5 cents"  | 5
  dime             | "Up to 10 cents" | 10
}

pub data Rise { rate: Rate, rounding: Rounding = :cent }

// Adds the rate to the nearest cent, and then rounds up to the step. A rise of nothing leaves the
// price alone, whatever the step. Returns none if the new price would be over the limit.
pub fn Rise.on(self, price: Price) -> Price? {
  claim if result is some(raised) { raised >= price }
  claim if @rounding == :cent and result is some(raised) {
    -5000 < raised.units * 10_000 - price.units * (10_000 + @rate.units) <= 5000
  }

  claim if @rate == 0 { result == price }
  claim (result is none) == (@nearest_cents(price) > 100_000_000)

  // It's the first multiple of the step that isn't under the nearest cent.
  spec step = match @rounding {
    :cent => 1
    :nickel => 5
    :dime => 10
  }

  claim if @rate > 0 and result is some(raised) {
    raised.units % step == 0 and 0 <= raised.units - @nearest_cents(price) < step
  }

  if @rate == 0 { return price }
  cents = price.units + (price.units * @rate.units + 5000) / 10_000
  Price.of(Usd.units(cents.ceil_div(@rounding.cents) * @rounding.cents))
}

spec fn Rise.nearest_cents(self, price: Price) -> Int {
  claim -5000 < result * 10_000 - price.units * (10_000 + @rate.units) <= 5000

  (price.units * (10_000 + @rate.units) + 5000) / 10_000
}

// The share of the price that's left after the cost. It's rounded down, so that a margin just
// under the floor never looks as if it met it. Something that's given away has no margin.
pub fn margin(price: Price, cost: Price) -> Percent? {
  claim (result is none) == (price == 0)
  claim if result is some(share) {
    0 <= (price.units - cost.units) * 10_000 - share.units * price.units < price.units
  }

  if price == 0 { return none }
  Percent.units(((price.units - cost.units) * 10_000).floor_div(price.units))
}

pub fn is_thin(price: Price, cost: Price, floor: Rate) -> Bool {
  claim result == ((price.units - cost.units) * 10_000 < floor.units * price.units)

  // A sale at a loss is flagged, however low the floor is.
  claim if price < cost { result }

  if margin(price, cost) is some(share) { share < floor } else { cost > 0 }
}
