// A chart of what the whole order costs as its quantity grows. A cliff shows as a red drop.
import ../rules/explain { Story }
import ../rules/money { Usd }
import ../rules/pricing { Step }
import ./words { dollars }

const left = 8.0
const width = 464.0
const baseline = 140.0
const height = 120.0

data Point { quantity: Int, total: Usd }

// The largest quantity and the largest total that the chart has room for.
data Scale { quantity: Int, total: Usd }

fn Scale.x(self, quantity: Int) -> F64 { left + (width * F64(quantity) / F64(@quantity)).round() }

fn Scale.y(self, total: Usd) -> F64 {
  baseline - (height * F64(total.units) / F64(max(@total.units, 1))).round()
}

// The total is a straight line within each step, so the two ends of each are enough to draw it.
fn corners(steps: [Step], end: Int) -> List<Point> {
  var points = List<Point>()
  for at, step in steps {
    last = if steps.get(at + 1) is some(next) { next.quantity - 1 } else { end }
    for quantity in [step.quantity, last] {
      points.push(Point { quantity, total: step.quote.price * quantity })
    }
  }

  points
}

pub view TotalChart(story: Story) {
  last_break = story.steps.last()?.quantity else 1
  end = max(last_break + last_break / 2, story.quantity)
  points = corners(story.steps, end)
  scale = Scale { quantity: end, total: points.map(point => point.total).max() else 0 }
  line = points.map(point => "{scale.x(point.quantity)},{scale.y(point.total)}").join(" ")

  <svg viewBox="0 0 480 162" role="img" aria-label="The order's total, from 1 unit to {end}">
    <polygon points="{scale.x(1)},{baseline} {line} {scale.x(end)},{baseline}"/>
    <line x1={left} x2={left + width} y1={baseline - height} y2={baseline - height}/>
    <text x={left} y="13">{dollars(scale.total)}</text>
    for step in story.steps key step.quantity {
      x = scale.x(step.quantity)
      <line x1={x} x2={x} y1={baseline - height} y2={baseline}/>
      <text x={x} y="156" text-anchor="middle">{step.quantity}</text>
    }
    <polyline class="totals" points={line}/>
    for cliff in story.cliffs {
      <line
        class="drop"
        x1={scale.x(cliff.quantity - 1)}
        y1={scale.y(cliff.total_below())}
        x2={scale.x(cliff.quantity)}
        y2={scale.y(cliff.total())}
      />
    }
    <circle
      class="here"
      cx={scale.x(story.quantity)}
      cy={scale.y(story.price * story.quantity)}
      r="4"
    />
  </svg>
}
