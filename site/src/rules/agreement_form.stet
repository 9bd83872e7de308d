// An agreement while it's being written, when any part may still be missing.
import time { Date }
import unicode
import ./agreement { Agreement, Buyers, Goods, Kind, Tier }
import ./days { Day, Period }
import ./money { Price, Quantity }

pub data TierRow { key id: Int, quantity: Quantity?, amount: Price? = none }

pub data Form {
  name: Text = "",
  kind: Kind = :discount,
  buyers: Buyers?,
  goods: Goods? = none,
  first: Date?,
  last: Date? = none,
  tiers: List<TierRow> = [TierRow { id: 0, quantity: 1 }],

  // The last day that an increase gave it, which becomes a person's only if they change it.
  last_by_increase: Day? = none,
}

pub fn Form.blank(buyers: Buyers?, first: Day) -> Form {
  Form { buyers, first: Date.from_day_number(first) }
}

pub fn Form.from(one: Agreement) -> Form {
  tiers = one.tiers.map(tier => TierRow {
    id: tier.quantity,
    quantity: tier.quantity,
    amount: tier.amount,
  })

  Form {
    name: one.name,
    kind: one.kind,
    buyers: one.buyers,
    goods: one.goods,
    first: Date.from_day_number(one.period.first),
    last: one.period.last.map(Date.from_day_number),
    tiers,
    last_by_increase: if one.agreed_last_day() is none { one.period.last } else { none },
  }
}

pub fn Form.is_ended_by_increase(self) -> Bool {
  @kind == :net and @last is some(date) and @last_by_increase == date.day_number()
}

// The amounts are cleared when their unit changes, so that 5% off can't turn into $5 each.
pub fn Form.set_kind(edit self, kind: Kind) {
  if (kind == :discount) != (@kind == :discount) {
    for edit row in @tiers { row.amount = none }
  }

  @kind = kind
}

pub fn Form.add_tier(edit self) {
  id = (@tiers.map(row => row.id).max() else 0) + 1
  @tiers.push(TierRow { id, quantity: none })
}

// What a form lacks. If it's `backward`, its last day is before its first.
pub type Gap = buyers | goods | first_day | backward | tier | unnamed

pub fn Form.agreement(self) -> Agreement {
  if unicode.trim(@name).is_empty() { fail Gap.unnamed }
  one = @so_far()
  if one.tiers.size < @tiers.size { fail Gap.tier }
  one
}

// The agreement as far as it's written. Its name may be blank, and unfinished rows are left out.
pub fn Form.so_far(self) -> Agreement {
  buyers = @buyers else fail Gap.buyers
  goods = @goods else fail Gap.goods
  first = (@first else fail Gap.first_day).day_number()
  last = @last.map(date => date.day_number())
  if (last else first) < first { fail Gap.backward }

  tiers = @tiers.filter_map(row => Tier { quantity: try row.quantity, amount: try row.amount })
  Agreement {
    name: unicode.trim(@name),
    kind: @kind,
    buyers,
    goods,
    period: Period { first, last },
    tiers: tiers.sorted_by(tier => tier.quantity),
    is_ended_by_increase: @is_ended_by_increase(),
  }
}
