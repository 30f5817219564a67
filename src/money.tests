test "an amount is shown with its cents and with commas" {
  expect "{Money.zero()}" == "0.00"
  expect "{Money.of(0.05)}" == "0.05"
  expect "{Money.of(999.5)}" == "999.50"
  expect "{Money.of(1234567.89)}" == "1,234,567.89"
  expect "{Money.of(0.01).times(Nat.from_u64(10).pow(23))}" == "1,000,000,000,000,000,000,000.00"
}

test "a percentage is rounded to the nearest cent, and half a cent goes up" {
  expect Money.of(200).percent(12.5) == Money.of(25)
  expect Money.of(0.01).percent(49.99) == Money.zero()
  expect Money.of(0.01).percent(50) == Money.of(0.01)
  expect Money.of(0.05).percent(50) == Money.of(0.03)
  expect Money.of(3).percent(200) == Money.of(6)
}
