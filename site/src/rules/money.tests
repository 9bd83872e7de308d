test "a discount is rounded to the nearest cent, and half a cent goes up" {
  expect discounted(19.99, 12.5) == 17.49
  expect discounted(0.10, 5) == 0.10
  expect discounted(0.10, 5.01) == 0.09
  expect discounted(19.99, 100) == 0
}

test "a rise is rounded up to its step" {
  expect Rise { rate: 4 }.on(10.30) == 10.71
  expect Rise { rate: 4, rounding: :nickel }.on(10.30) == 10.75
  expect Rise { rate: 4, rounding: :dime }.on(10.30) == 10.80
  expect Rise { rate: 4, rounding: :dime }.on(10) == 10.40
}

test "a rise goes to the nearest cent before it's rounded up" {
  expect Rise { rate: 0.04, rounding: :nickel }.on(10) == 10
  expect Rise { rate: 0.05, rounding: :nickel }.on(10) == 10.05
}

test "a rise of nothing isn't rounded" {
  expect Rise { rate: 0, rounding: :dime }.on(10.31) == 10.31
}

test "a rise can't take a price over the limit" {
  expect Rise { rate: 100 }.on(500_000) == 1_000_000
  expect Rise { rate: 100 }.on(500_000.01) is none
}

test "a margin is thin only when it's under the floor" {
  expect margin(30, 20) == 33.33
  expect margin(0, 20) is none
  expect not is_thin(100, 85, 15)
  expect is_thin(100, 85.01, 15)
}
