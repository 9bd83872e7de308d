// How amounts, days and the things in the book are put into words.
import locale
import time
import ../rules/book { Book }
import ../rules/catalog { GroupId }
import ../rules/days { Day }
import ../rules/money { Percent, Usd }

pub fn dollars(amount: Usd) -> Text { locale.money(amount, "USD") }
pub fn percent(rate: Percent) -> Text { "{locale.number(rate)}%" }
pub fn date(day: Day) -> Text { locale.date(time.Date.from_day_number(day)) }

pub fn group_name(book: Book, id: GroupId?) -> Text {
  book.group(id else return "No group")?.name else "A deleted group"
}

pub fn by_name<T: Copy + Owned>(items: [T], name_of: fn(T) -> Text) -> List<T> {
  var sorted: List<T> = copy items
  locale.sort_by(edit sorted, name_of)
  sorted
}
