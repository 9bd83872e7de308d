// Puts what the checks found into words, as rows for a table.
import fields
import ../rules/agreement { AgreementId, Kind }
import ../rules/audit { Finding }
import ../rules/book { Book }
import ../rules/days { Day }
import ../rules/idle
import ../rules/money { Usd }
import ../rules/pricing { Quote }
import ../rules/saved_view { Check }
import ./explanation { Question }
import ./words { date, dollars }

// A row with a `question` is about one price, and any other is about the whole of its `source`.
pub data Row {
  id: Text,
  check: Check,
  buyers: Text,
  goods: Text,
  agreement: Text,
  kind: Kind?,
  detail: Text,
  amount: Usd = 0,
  source: AgreementId?,
  question: Question? = none,
}

pub Row is fields.Fields

pub fn rows(book: Book, day: Day) -> List<Row> {
  // Each view has a row for everything that its search finds, and for nothing else.
  claim lists_idle_deals(result, book, day)
  claim if audit.findings(book, day) returns found {
    (every it in found {
      any row in result { row.shows(it, day) }
    })
      and every row in result {
        row.check == :idle or any it in found { row.shows(it, day) }
      }
  }

  idle_rows(book, day) + audit.findings(book, day).map(finding => price_row(book, finding, day))
}

spec fn Row.shows(self, it: Finding, day: Day) -> Bool {
  asked = @question else return false
  (@check, @source) == (it.check(), it.quote.source)
    and (asked.customer, asked.product, asked.quantity) == (it.customer, it.product, it.quantity)
    and asked.day == day
}

spec fn lists_idle_deals(listed: [Row], book: Book, day: Day) -> Bool {
  (every id, _ in book.agreements.by_id {
    not is_idle(book, id, day) or any row in listed { row.check == :idle and row.source == id }
  })
    and every row in listed {
      row.check != :idle or (row.source is some(id) and is_idle(book, id, day))
    }
}

spec fn is_idle(book: Book, id: AgreementId, day: Day) -> Bool {
  one = book.agreements.by_id.get(id) else return false
  (one.period.last else day) >= day and idle.reason(book, id, day) is not none
}

fn idle_rows(book: Book, day: Day) -> List<Row> {
  claim lists_idle_deals(result, book, day) and every row in result { row.check == :idle }

  var found = List<Row>()
  for id, one in book.agreements.by_id {
    if one.period.ends_before(day) { continue }
    reason = idle.reason(book, id, day) else continue
    found.push(Row {
      id: "{Int(id)}",
      check: :idle,
      buyers: words.buyers_name(book, one.buyers),
      goods: words.goods_name(book, one.goods),
      agreement: copy one.name,
      kind: one.kind,
      detail: words.why_idle(book, reason),
      source: id,
    })
  }

  found
}

fn price_row(book: Book, finding: Finding, day: Day) -> Row {
  claim result.shows(finding, day)

  (customer, product, quantity) = (finding.customer, finding.product, finding.quantity)
  (check, detail, amount) = describe(book, finding)
  source = book.agreement(finding.quote.source)
  Row {
    id: "{Int(customer)} {Int(product)} {quantity}",
    check,
    buyers: words.buyers_name(book, :customer(customer)),
    goods: words.with_minimum(words.goods_name(book, :product(product)), quantity),
    agreement: source?.name else "List price",
    kind: source?.kind,
    detail,
    amount,
    source: finding.quote.source,
    question: Question { customer, product, quantity, day },
  }
}

// What the amount in each check's rows measures.
pub table amount_label(check: Check) -> Str? {
  :idle       => none
  :cliffs     => "Less by"
  :thin       => "Profit each"
  :overpaying => "Extra each"
  :ending     => "Change each"
}

fn describe(book: Book, finding: Finding) -> (Check, Text, Usd) {
  price = finding.quote.price
  match finding.trouble {
    :cliff(cliff) => {
      smaller = "{cliff.quantity - 1} cost {dollars(cliff.total_below())}"
      (:cliffs, "{smaller}, but {cliff.quantity} cost {dollars(cliff.total())}.", cliff.drop())
    }
    :thin(cost) => {
      margin = money.margin(price, cost).map(words.percent) else "nothing"
      (:thin, "{dollars(price)} on a cost of {dollars(cost)} leaves {margin}.", price - cost)
    }
    :overpaying(better) =>
      (:overpaying, "{dollars(price)}, and not {offer(book, better)}.", price - better.price)
    :ending(last, next) => (
      :ending,
      "{dollars(price)} through {date(last)}, then {offer(book, next)}.",
      next.price - price,
    )
  }
}

fn offer(book: Book, quote: Quote) -> Text {
  source = book.agreement(quote.source) else return "the list price of {dollars(quote.price)}"
  "{dollars(quote.price)} under “{source.name}”"
}
