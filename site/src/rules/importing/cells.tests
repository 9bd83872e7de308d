test "any amount reads back, with or without its sign and commas" (price: Price) {
  grouped = "{(price.units / 100).with_commas()}.{(price.units % 100).zero_pad(2)}"
  for cell in ["{price}", "${price}", "{grouped}", "${grouped}", "$ {grouped}"] {
    expect dollars(cell) == price
  }
}

test "an amount needs no decimals, and can't have three" {
  expect dollars("17") == 17 and dollars(".5") == 0.50 and dollars("$1,000,000") == 1_000_000
  expect dollars(each("31.005", "31.000")) fails :too_fine
  expect percent("7.125%") fails :too_fine
}

test "a cell that could mean two amounts is refused" {
  expect dollars(
    each(
      "12,50",
      "0,125",
      "1,2500",
      "1234,567",
      ",250",
      "1.2.3",
      "1e3",
      "-5",
      "(5)",
      "4%",
      "$",
      ".",
    )
  ) fails :not_money
  expect dollars(each("1,000,000.01", "99999999999999999999999")) fails :not_money
}

test "a discount may have a percent sign, but not a dollar sign" {
  expect percent("4%") == 4 and percent("7.5") == 7.50 and percent("100 %") == 100
  expect percent(each("$4", "100.01", "%", "-1%")) fails :not_percent
}

test "a quantity is a whole number within the limit" {
  expect quantity("10") == 10 and quantity("1,000,000") == 1_000_000
  expect quantity(each("0", "2.5", "1,5", "-3", "1000001", "ten")) fails :not_quantity
}

test "any day reads back in both forms" (written: Day) {
  date = Date.from_day_number(written)
  expect day("{date}") == written
  expect day("{date.month}/{date.day}/{date.year.zero_pad(4)}") == written
}

test "a date has its month first, and all of its year" {
  expect day("04/01/2027") == day("2027-04-01")
  expect day(
    each("13/1/2027", "2/29/2027", "4/1/27", "2027/4/1", "4//2027", "46478")
  ) fails :not_day
}

test "a cell names a kind of agreement whatever its case" {
  expect kind("NET PRICE") == :net and kind("promise") == :promise
  expect kind("Net") fails :not_kind
}
