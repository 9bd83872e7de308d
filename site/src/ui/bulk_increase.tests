import random
import test_tabs { BrowserTab, css, open_tab, role, wait }
import unicode
import ../rules/money
import ../rules/sample { sample_book }
import ./pages {
  add_product, after_increase, after_two_increases, alerts, apply_plan, butter_row, chips, figures,
  pick, pick_to_raise, preview, price, question, rows, set_amount, show_day,
}

with test_tabs

fn plan(goods: Str) -> BrowserTab {
  tab = open_tab("/increase")
  tab.type("Raise prices by, in %", "10")
  pick_to_raise(tab, goods)
  tab
}

test "the preview shows who is reached, who is shielded, and whose margin is squeezed" {
  tab = plan("Espresso beans, 5 lb")
  tab.type("Your costs rise by, in %", "10")

  // Two cafés and two grocers have a break each. The 16 prices go from $867.88 to $949.71.
  expect figures(tab) == ["11 of 12", "9.43%", "1", "1"]
  expect tab.is_visible("15 prices rise") and tab.is_visible("1 new with this change")

  tab.click(role(:tab, "Raised"))
  expect rows(tab).size == 15
  expect rows(tab, having: "Lakeview")
    == ["Lakeview Inn Espresso beans, 5 lb Lakeview loyalty $54.52 $59.97 24.79% 24.79%"]
  for (name, next) in [("Shielded", " $58.70 from Nov 1, 2027"), ("Thin margins", "")] {
    tab.click(role(:tab, name))
    expect rows(tab) == [
      "Alder Street Coffee Espresso beans, 5 lb Alder espresso contract through Oct 31, 2027 $49.50 $49.50{next} 17.17% 8.88%",
    ]
  }

  tab.click("Alder Street Coffee")
  expect tab.texts(css(".outlook li")) == ["From Nov 1, 2027 Café coffee program $58.70"]
}

test "a net price shields its customer until net prices are included" {
  tab = plan("Butter, 10 lb")
  expect figures(tab)[2..] == ["1", "1"] and tab.is_visible("0 new with this change")
  tab.click("Raise net prices too")
  expect figures(tab) == ["12 of 12", "10%", "0", "0"]
}

test "applying raises prices from the start, keeps promises, and can't be done twice by mistake" {
  tab = open_tab("/increase")
  tab.click("Raise net prices too")
  tab.type("Round new prices", "Up to 10 cents")
  apply_plan(tab)
  expect tab.is_disabled("Apply increase")
  expect tab.texts(css(".applied small"))
    == ["5% on 16 products from Apr 1, 2027, net prices included"]

  tab.click("Customers")
  show_day(tab, "2027-03-31")
  expect rows(tab, having: "Oat")[0].contains("$39.00 $36.00")
  show_day(tab, "2027-04-01")
  expect rows(tab, having: "Oat")[0].contains("$41.00 $37.80 $34.20 from 25")
  expect rows(tab, having: "Espresso")[0].contains("$60.90 $49.50")
  tab.click("Undo")
  expect rows(tab, having: "Oat")[0].contains("$39.00 $36.00")
}

test "nothing is applied if it's declined, or if the book changed since the preview" {
  (tab, other) = (open_tab("/increase"), open_tab("/agreements"))
  tab.click("Apply increase")
  tab.click("Cancel")
  tab.click("Apply increase")
  other.click("Café terms")
  other.click("Delete")
  tab.click("Apply")
  expect tab.is_visible("The book changed in another tab. Check the preview again.")
  expect tab.count(css(".applied")) == 0
}

test "an increase isn't applied if its first day passes while the question is open" {
  tab = open_tab("/increase")

  // Until something is saved, the sample's dates move with the day, which would stop it too.
  pick(tab, "Margin floor, in %", "16")
  tab.type("Starting", "2027-03-01")
  tab.click("Apply increase")
  wait(16h)
  tab.click("Apply")
  expect tab.count(css(".applied")) == 0
  expect tab.is_visible("An increase can't start before today.")
}

test "an increase doesn't erase a promise's change that this tab hasn't heard of yet" {
  tab = open_tab("/increase")
  pick(tab, "Margin floor, in %", "16")
  tab.click("Apply increase")
  saved = tab.stored(:unsent, "book") else panic("the floor has been saved")
  changed = saved.replace("49.50", "48.00")
  expect changed != saved
  tab.store(:unsent, "book", changed, is_heard: false)
  tab.click("Apply")
  expect tab.is_visible("The book changed in another tab. Check the preview again.")
  expect tab.stored(:unsent, "book") == changed
}

test "each price that the preview shows is the one that's charged once it's applied" {
  tab = plan("Oat milk, 12 qt")
  tab.click("Raise net prices too")
  tab.type("Round new prices", "Up to 10 cents")
  tab.click(role(:tab, "Raised"))
  expect rows(tab, having: "Alder").size == 2
  expect rows(tab, having: "Alder")[0].contains("$36.00 $39.60")
  expect rows(tab, having: "Alder")[1].contains("25 or more Alder oat milk price $32.50 $35.80")

  apply_plan(tab)
  tab.visit("/")
  tab.reload()
  show_day(tab, "2027-04-01")
  expect rows(tab, having: "Oat")[0].contains("$42.90 $39.60 $35.80 from 25")
}

test "a plan that can't be applied says why" {
  tab = open_tab("/increase")
  tab.type("Starting", "2027-02-28")
  expect tab.is_visible("An increase can't start before today.")
    and tab.is_disabled("Apply increase")
  tab.type("Raise prices by, in %", "-3")
  expect tab.is_visible("Enter a rise from 0 to 100% to see whom it would reach.")
}

fn expect_refused(tab: BrowserTab, reason: Str) {
  expect tab.is_visible(reason) and tab.is_disabled("Apply increase")
}

test "an increase has to change something, and can take a price to $1,000,000 but no further" {
  set_time_limit(2m)
  tab = open_tab("/increase")
  tab.type("Raise prices by, in %", "0")
  expect_refused(tab, "A rise of 0% would change nothing.")
  tab.type("Raise prices by, in %", "5")
  tab.type("Your costs rise by, in %", "101")
  expect_refused(tab, "Enter a rise in your costs from 0 to 100%.")
  tab.type("Your costs rise by, in %", "0")
  set_amount(tab, "Vanilla extract, 1 qt", "New list price", "952380.96")
  tab.click("Increase")
  expect_refused(tab, "That would take an amount over $1,000,000.")

  set_amount(tab, "Vanilla extract, 1 qt", "New list price", "952380.95")
  tab.click("Increase")
  apply_plan(tab)
  tab.click("Price list")
  expect rows(tab, having: "Vanilla")[0].contains("$1,000,000.00 from Apr 1, 2027 $952,380.95")
}

test "the map has a square for each customer and product, which opens its explanation" {
  tab = open_tab("/increase")
  counts = ["raised", "partly", "promise", "net"].map(
    kind => tab.count(css("td .square[data-kind={kind}]"))
  )

  // The restaurants' promise on olive oil ends in March, so it isn't among the five.
  expect counts == [182, 1, 5, 4] and tab.count(css("td .square.thin")) == 1

  // The hospital's tenders, at $68.20, stay. Its other $632.44 of prices and breaks rise by 5%.
  expect rows(tab, having: "Hospital")[0].starts_with("Riverside Hospital 4.51%")

  tab.click("Corner Pantry, Bread flour, 50 lb: $24.18 to $25.39")
  expect tab.is_visible("That's 7% off the list price of $27.30.")
}

test "higher costs squeeze the fixed prices, even at a break" {
  tab = open_tab("/increase")
  tab.type("Your costs rise by, in %", "5")
  expect figures(tab)[2..] == ["12", "7"] and tab.is_visible("for 7 customers")

  // Alder's oat milk, Saffron's rice and the Meridian's coffee are thin only in larger orders.
  expect tab.count(css("td .square.thin")) == 7

  // Only Blue Door's butter is marked as thin before the increase too.
  tab.click(role(:tab, "Thin margins"))
  expect tab.count(css(".margin.thin")) == 8
}

test "a margin that the increase makes thin only on a later day is shown, with that day" {
  tab = plan("Espresso beans, 5 lb")
  tab.type("Your costs rise by, in %", "2")
  expect figures(tab) == ["11 of 12", "9.43%", "1", "0"]
  tab.click("Price list")
  tab.click("Espresso beans, 5 lb")
  tab.type("New cost", "42")
  tab.type("Starting", "2027-04-02")
  tab.click("Save")
  tab.click("Increase")

  // The cost is $41.82 on the first day, and $42.84 from the second. It's still one shielded price.
  expect figures(tab) == ["11 of 12", "9.43%", "1", "1"]
  expect tab.is_visible("1 new with this change")
  expect tab.attribute(css("td .square.thin"), "data-tip")
    == "Espresso beans, 5 lb: stays at $49.50, thin from Apr 2, 2027"
  tab.click(role(:tab, "Thin margins"))
  [row] = rows(tab) else panic("there's one thin price")
  expect row.ends_with("from Apr 2, 2027 through Oct 31, 2027 $49.50 $49.50 15.15% 13.45%")
  tab.click(role(:tab, "Shielded"))
  expect rows(tab).size == 1
}

test "the plan doesn't name one product while it raises another" {
  tab = open_tab("/")
  add_product(tab, "Cocoa", "Sundries")
  tab.click("Increase")
  pick_to_raise(tab, "Cocoa")
  tab.click("Undo")
  add_product(tab, "Salt", "Sundries")
  tab.click("Increase")
  expect tab.has_text(css("aside form"), "Salt") == tab.texts(css(".names span")).has("Salt")
}

test "what's picked is named as the book has it now, however that has changed" {
  set_time_limit(2m)
  tab = plan("Cane sugar, 50 lb")
  tab.click("Price list")
  name = each("Beet sugar", "Rock salt", "A deleted product")
  tab.click("Cane sugar, 50 lb")
  if name == "A deleted product" { tab.click("Delete") } else { pick(tab, "Name", "Beet sugar") }
  if name == "Rock salt" {
    tab.store(:unsent, "book", tab.stored(:unsent, "book")?.replace("Beet sugar", name))
  }

  tab.click("Increase")
  expect tab.has_text(css("aside form"), name)
  expect not tab.has_text(css("aside form"), "Cane sugar")
  expect tab.is_disabled("Apply increase") == (name == "A deleted product")
}

test "several things can be picked in On, and dropped again" {
  tab = plan("Dairy")
  tab.type("On", "Olive")
  tab.click(role(:option, "Olive oil, 3 L"))
  expect tab.count(css(".names span")) == 5
  tab.press_in("On", "backspace")
  expect tab.count(css(".names span")) == 4
}

// Asks to apply an increase that starts today, in a page that was loaded this long after 09:00.
fn question_for_today(offset: Duration) -> BrowserTab {
  tab = open_tab("/increase")
  wait(offset)
  tab.reload()
  pick(tab, "Margin floor, in %", "16")
  tab.type("Starting", "2027-03-01")
  tab.click("Apply increase")
  tab
}

test "an increase can't start yesterday in the first minute of a day" {
  tab = question_for_today(50s)
  wait(15h - 20s)
  tab.click("Apply")
  expect tab.count(css(".applied")) == 0
}

test "the keyboard reaches a price that neither rises nor is shielded" {
  tab = plan("Cane sugar, 50 lb")
  tab.type("Raise prices by, in %", "0")
  tab.type("Your costs rise by, in %", "5")
  tab.press_in(role(:tab, "No change"), "enter")
  tab.press_in("Northside Catering", "enter")
  expect tab.texts(css(".answer dd")) == ["$38.00", "$27.30", "28.15%"]
}

fn oat_row(tab: BrowserTab, day: Str) -> Text { price(tab, "Alder Street Coffee", "Oat", day: day) }

test "an increase leaves a net price alone if a person gave it a last day" {
  tab = open_tab("/agreements")
  tab.click("Blue Door butter handshake")
  tab.type("Last day, if any", "2027-10-31")
  tab.click("Save")
  tab.click("Increase")
  tab.click("Raise net prices too")
  tab.click(role(:tab, "Shielded"))
  shielded = rows(tab, having: "handshake")
  apply_plan(tab)
  for day in ["2027-04-01", "2027-10-31"] {
    expect butter_row(tab, day).contains("handshake through Oct 31, 2027 $49.88 $38.00")
  }

  expect butter_row(tab, "2027-11-01").contains("Café terms $49.88 $47.88")
  expect oat_row(tab, "2027-04-01").contains("Alder oat milk price $40.95 $37.80")
  expect shielded.size == 1
    and shielded[0].contains("through Oct 31, 2027 $38.00 $38.00 $47.88 from Nov 1, 2027")
}

test "a last day that only an increase gave a net price promises nothing" {
  tab = after_two_increases()
  expect butter_row(tab, "2027-03-01").contains("handshake $47.50 $38.00")
  expect butter_row(tab, "2027-06-01").contains("handshake $50.88 $40.70")
  expect butter_row(tab, "2027-04-01").contains("handshake $48.45 $38.76")
  tab.click("Butter, 10 lb")
  expect tab.has_text(css(".answer"), "It isn't promised, so an increase may raise it.")
  tab.click(css(".applies button"))
  expect tab.is_visible("An increase set this last day, so it promises nothing.")

  tab.type("Last day, if any", "2027-05-30")
  expect not tab.is_visible("An increase set this last day, so it promises nothing.")
  tab.click("Save")
  expect tab.is_visible(
    "That's a net price through May 30, 2027, in place of the list price of $48.45. No increase can raise it."
  )
}

test "a shield that ends on the first day still counts, and shows the next day's price" {
  tab = plan("Mozzarella, 6 lb")
  tab.type("Raise prices by, in %", "5")
  tab.type("Starting", "2027-04-15")
  expect figures(tab)[0] == "11 of 12"
  tab.click(role(:tab, "Shielded"))
  expect rows(tab) == [
    "Casa Lucia Mozzarella, 6 lb Lucia pizza cheese through Apr 15, 2027 $23.00 $23.00 $28.35 from Apr 16, 2027 17.39% 17.39%",
  ]
}

// Returns the question that it asked.
fn withdraw_last(tab: BrowserTab) -> Text {
  tab.visit("/increase")
  tab.reload()
  tab.click("Withdraw")
  detail = question(tab)[1]
  tab.click("Withdraw it")
  detail
}

test "increases are withdrawn from the last back, after a reload, and Undo takes that back" {
  set_time_limit(2m)
  tab = after_two_increases()
  expect tab.texts(css(".applied small, .applied p, .applied button")) == [
    "2% on 16 products from Apr 1, 2027, net prices included",
    "Withdraw",
    "5% on 16 products from Jun 1, 2027, net prices included",
    "Only the one that was applied last can be withdrawn.",
  ]
  expect withdraw_last(tab)
    == "2% on 16 products from Apr 1, 2027, net prices included. List prices, costs and net prices go back to what they were."
  expect butter_row(tab, "2027-04-01").contains("handshake $47.50 $38.00")
  expect butter_row(tab, "2027-06-01").contains("handshake $49.88 $39.90")

  expect withdraw_last(tab).starts_with("5% on") and tab.count(css(".applied")) == 0
  tab.click("Agreements")
  expect rows(tab).size == 22
  expect rows(tab, having: "handshake")[0].ends_with("$38.00 In force From May 1, 2023")
  tab.click("Undo")
  expect butter_row(tab, "2027-06-01").contains("handshake $49.88 $39.90")
  tab.click("Increase")
  expect tab.is_visible("Withdraw")
}

test "a withdrawal names a product that was changed by hand, and leaves it whole" {
  tab = after_increase("Price list")
  tab.click("Butter, 10 lb")
  tab.type("New list price", "55")
  expect alerts(tab) == ["This list price would fall to $49.88 on Apr 1, 2027, as already planned."]
  tab.click("Save")
  expect withdraw_last(tab)
    .ends_with("were. But “Butter, 10 lb” has been changed by hand since, and stays as it is.")
  expect butter_row(tab, "2027-04-01").contains("$49.88 $39.90")
  expect oat_row(tab, "2027-04-01").contains("$39.00 $36.00")
}

test "a withdrawal names every product that was changed by hand, in the book's order" {
  set_time_limit(2m)
  tab = open_tab("/increase")
  apply_plan(tab)
  set_amount(tab, "Cane sugar, 50 lb", "New cost", "25")
  set_amount(tab, "Butter, 10 lb", "New list price", "48")
  expect withdraw_last(tab).ends_with(
    "But “Butter, 10 lb” and “Cane sugar, 50 lb” have been changed by hand since, and stay as they are."
  )
  tab.click("Price list")
  show_day(tab, "2027-04-01")
  expect rows(tab, having: "Butter")[0].contains("Dairy $49.88")
  expect rows(tab, having: "sugar")[0].contains("Dry goods $39.90")
  expect rows(tab, having: "Espresso")[0].contains("Beverages $58.00")
}

test "an increase can't be withdrawn on its first day, even if that comes during the question" {
  tab = open_tab("/increase")
  first_day = each("2027-03-01", "2027-03-02")
  tab.type("Starting", first_day)
  apply_plan(tab)
  if first_day == "2027-03-02" {
    tab.click("Withdraw")
    wait(16h)
    tab.click("Withdraw it")
  }

  expect tab.texts(css(".applied p")) == ["It has begun, so it can't be withdrawn."]
  expect not tab.is_visible("Withdraw")
}

test "nothing is withdrawn if it's declined, or if another tab withdrew that increase first" {
  tab = after_two_increases()
  tab.click("Withdraw")
  tab.click("Cancel")
  tab.click("Withdraw")
  expect withdraw_last(open_tab("/")).starts_with("2% on")
  tab.click("Withdraw it")
  expect tab.is_visible("The book changed in another tab, so nothing was withdrawn.")
  expect tab.texts(css(".applied small"))
    == ["5% on 16 products from Jun 1, 2027, net prices included"]
}

fn restore(tab: BrowserTab, backup: Str) {
  tab.click("This book")
  tab.add_file("book.json", "application/json", backup.bytes)
  tab.type(css("input[type=file]"), "book.json")
  tab.click("Replace")
}

test "an increase can be withdrawn from a restored backup" {
  (tab, other) = (after_two_increases(), open_tab("/", browser: "other"))
  tab.click("This book")
  tab.click("Download a backup")
  restore(other, tab.downloads()[0].text())
  expect withdraw_last(other).starts_with("2% on")
  expect butter_row(other, "2027-04-01").contains("handshake $47.50 $38.00")
}

test "the list says that an increase in an older book can't be withdrawn" {
  tab = open_tab("/increase")
  restore(tab, `{"pricebook":{"increases":[{"start":20909,"products":[],"rise":{"rate":5}}]}}`)
  expect tab.texts(css(".applied p"))
    == ["It was saved by an older version, so it can't be withdrawn."]
  expect not tab.is_visible("Withdraw")
}

const pick_or_clear = "Pick what you've typed in “On” from its list, or clear it."

fn expect_held_back(tab: BrowserTab) {
  expect figures(tab).is_empty() and tab.is_disabled("Apply increase")
  expect tab.is_visible(pick_or_clear)
  tab.press_in("Raise prices by, in %", "enter")
  expect tab.count(css("dialog")) == 0
}

test "nothing is previewed or applied until what's typed in On is picked or cleared" {
  tab = open_tab("/increase")
  tab.type("Starting", "2027-03-01")
  tab.type("On", "Dairy")
  tab.press("tab")
  expect_held_back(tab)

  tab.type("On", "")
  expect tab.count(css(".names span")) == 16
  pick(tab, "On", "Dairy")
  apply_plan(tab)
  expect butter_row(tab, "2027-03-01").contains("$49.88 $38.00")
  expect rows(tab, having: "Espresso")[0].contains("$58.00 $53.36")
}

test "what's only typed in On holds back an increase on what's picked there too" {
  tab = plan("Pantry")
  tab.type("On", "Dairy")
  tab.press("tab")
  expect_held_back(tab)
}

const entries: List<Text> = ["Dairy", "Pantry", "Olive", "Fish", " \u{a0}", ""]
const keys: List<Text> = ["enter", "tab", "escape", "backspace"]

fn use_on(tab: BrowserTab, edit rng: random.Rng) {
  match rng.below(7) {
    0 | 1 => tab.type("On", entries[rng.below(entries.size)])
    2 | 3 => pick(tab, "On", entries[rng.below(entries.size)])
    4 | 5 => tab.press_in("On", keys[rng.below(keys.size)])
    else => for link in ["Import", "Increase"] { tab.click(link) }
  }

  if tab.count(css("dialog")) > 0 { tab.click("Cancel") }
}

// The products that someone who reads the field would expect to rise.
fn shown_in_on(tab: BrowserTab) -> List<Text> {
  if unicode.trim(tab.value("On")) != "" { return [] }
  named = chips(tab)
  is_all = named.is_empty() or named.has("All products")
  sample_book(20_000).products
    .filter(it => is_all or named.has(it.name) or named.has(it.category))
    .map(it => copy it.name)
}

test "however On is used, the increase that's on offer is of just what it shows" {
  set_time_limit(3m)
  var rng = random.new(each(1, 2, 3))
  tab = open_tab("/increase")
  for _ in 0..20 {
    use_on(tab, edit rng)
    expect tab.texts(css(".names span")) == shown_in_on(tab)
    expect tab.is_disabled("Apply increase") == shown_in_on(tab).is_empty()
  }
}

test "a wide map has the right square under each name, wherever it's scrolled to" {
  set_time_limit(3m)
  tab = open_tab("/")
  sundries = List.filled_by(600, at => "Product {at},Sundries,{at + 100},1")
  preview(tab, "Products", [Text("Product,Category,List price,Cost")] + sundries)
  for target in ["Import this file", "Increase"] { tab.click(target) }

  for goods in ["Dairy", "All products"] { pick(tab, "On", goods) }

  for (distance, at) in [(0.0, 0), (12_300.0, 310), (20_000.0, 599), (-15_000.0, 200)] {
    tab.scroll_by(css(".map"), distance, 0.0)
    wait(1s)
    raised = money.Usd.units((at + 100) * 105)
    square = tab.bounding_box("Northside Catering, Product {at}: ${at + 100}.00 to ${raised}")
    strip = tab.bounding_box(css(".names"))
    expect square.x - strip.x == F64((16 + at) * 39) and 0.0 < square.x < 1280.0
  }

  tab.press_in("On", "backspace")
  wait(1s)
  expect tab.count(css("td .square")) == 12 * 4 and not tab.overflows_horizontally(css(".map"))
}
