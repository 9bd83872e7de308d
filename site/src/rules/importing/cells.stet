// Reads amounts, quantities, days and kinds as a spreadsheet writes them. The cells are trimmed.
import time { Date }
import unicode
import ../agreement { Kind }
import ../days { Day }
import ../money { Price, Quantity, Usd }

// Each message follows the cell's column and text.
pub table Misread | message: Str {
  not_money       | "isn't an amount from $0 to $1,000,000."
  not_percent     | "isn't a percentage from 0 to 100."
  too_fine        | "has more than two decimals."
  not_quantity    | "isn't a whole number from 1 to 1,000,000."
  not_day         | "isn't a date such as 2027-04-01 or, month first, 4/1/2027."
  not_kind        | "isn't Discount, Net price or Promise."
}

pub fn dollars(cell: Str) -> Price {
  amount(unicode.trim(cell.strip_prefix("$") else cell)) else fail Misread.not_money
}

pub fn percent(cell: Str) -> Price {
  rate = amount(unicode.trim(cell.strip_suffix("%") else cell)) else fail Misread.not_percent
  if rate > 100 { fail Misread.not_percent }
  rate
}

fn amount(text: Str) -> Price? {
  (whole, fraction) = text.cut('.')
  (digits, decimals) = (try without_commas(whole), fraction else "")
  if not are_digits(decimals) { return none }
  if decimals.size > 2 { fail Misread.too_fine }
  Price.of(try Usd.read("{digits}.{decimals}"))
}

pub fn quantity(cell: Str) -> Quantity {
  number = without_commas(cell)?.to_int() else fail Misread.not_quantity
  Quantity.of(number) else fail Misread.not_quantity
}

// A comma has to be at the thousands, or 12,50 would be read as 1250.
fn without_commas(whole: Str) -> Text? {
  groups = whole.split(',').list()
  is_grouped = 1 <= groups[0].size <= 3
    and not whole.starts_with("0")
    and groups[1..].all(group => group.size == 3)
  if groups.all(are_digits) and (groups.size == 1 or is_grouped) { groups.join("") } else { none }
}

fn are_digits(text: Str) -> Bool { text.bytes.all(byte => byte.is_digit()) }

pub fn day(cell: Str) -> Day {
  (Date.parse(cell) else month_first(cell) else fail Misread.not_day).day_number()
}

fn month_first(cell: Str) -> Date? {
  [month, day_of_month, year] = cell.split('/').list() else return none
  if month.size > 2 or day_of_month.size > 2 or year.size != 4 { return none }
  Date.parse("{year}-{month.pad_start(2, fill: '0')}-{day_of_month.pad_start(2, fill: '0')}")
}

pub fn kind(cell: Str) -> Kind {
  Kind.all.first_where(one => unicode.name_key(one.label) == unicode.name_key(cell))
    else fail Misread.not_kind
}
