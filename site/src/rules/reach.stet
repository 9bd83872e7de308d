// Sums up a preview for each customer, and for each of their products.
import ./catalog { CustomerId }
import ./money { Percent }
import ./preview { Line }

pub table Outcome | label: Str {
  raised          | "Rises"
  partly          | "Partly rises"
  promise         | "Promised"
  net             | "Net price stays"
  unchanged       | "No change"
}

// What happens to all of one customer's prices for one product. `line` is the one that's most
// worth a look.
pub data Cell { outcome: Outcome, line: Line }

fn cell(lines: [Line]) -> Cell {
  require lines.any(it => not it.is_warning)
  claim lines.has(result.line)
  claim result.line.is_thin == any it in lines { it.is_thin }
  claim (result.outcome == :raised) == every it in lines { it.is_warning or it.after > it.before }
  claim (result.outcome is :raised | :partly)
    == any it in lines { not it.is_warning and it.after > it.before }

  prices = lines.filter(it => not it.is_warning)
  signed = prices.first_where(it => it.is_thin) else prices[0]
  outcome: Outcome = if prices.all(it => it.rises()) {
    :raised
  } else if prices.any(it => it.rises()) {
    :partly
  } else {
    match signed.kind {
      some(:promise) => :promise
      some(:net) => :net
      else => :unchanged
    }
  }

  Cell { outcome, line: lines.first_where(it => it.is_thin) else signed }
}

pub data Reach {
  id: CustomerId,
  customer: Text,
  raised: Int,
  shielded: Int,
  average: Percent,
  cells: List<Cell>,
}

pub fn by_customer(lines: [Line]) -> List<Reach> {
  claim every line in lines {
    any row in result { row.id == line.customer_id }
  }

  claim every row in result {
    row.raised == lines
        .filter(it => it.customer_id == row.id)
        .count(it => it.rises() and not it.is_warning)
      and row.shielded == lines
        .filter(it => it.customer_id == row.id)
        .count(it => it.is_shielded() and not it.is_warning)
  }

  // No thin price goes unmarked on the map.
  claim every line in lines {
    not line.is_thin or any row in result { row.id == line.customer_id and marks(row.cells, line) }
  }

  lines.group_by(line => line.customer_id).values().map(theirs => Reach {
    id: theirs[0].customer_id,
    customer: copy theirs[0].customer,
    raised: theirs.count(line => line.counts_as_raised()),
    shielded: theirs.count(line => line.counts_as_shielded()),
    average: average_rise(theirs),
    cells: cells(theirs),
  })
}

fn cells(theirs: [Line]) -> List<Cell> {
  claim every line in theirs { not line.is_thin or marks(result, line) }

  theirs.group_by(line => line.product_id).values().map(prices => cell(prices))
}

spec fn marks(squares: [Cell], line: Line) -> Bool {
  any it in squares { it.line.product_id == line.product_id and it.line.is_thin }
}

// How much more it would cost to buy one unit at each of these prices, raised or not.
pub fn average_rise(lines: [Line]) -> Percent {
  prices = lines.filter(line => not line.is_warning)
  (before, after) = (prices.sum(line => line.before.units), prices.sum(line => line.after.units))
  if before == 0 { return 0 }
  Percent.from_ratio((after - before) * 100, before, :half_up) else panic("a rise is a small ratio")
}
