fn date(text: Str) -> Date { Date.parse(text) else panic("that's a date") }

test "nights are counted by the calendar" {
  expect nights_between(date("2027-02-28"), date("2027-03-01")) == 1
  expect nights_between(date("2028-02-28"), date("2028-03-01")) == 2
  expect nights_between(date("2026-12-29"), date("2027-01-02")) == 4
  expect nights_between(date("0000-01-01"), date("9999-12-31")) == 3_652_424
}

test "there are no nights up to the same date, or an earlier one" {
  expect nights_between(date("2027-03-01"), date("2027-03-01")) is none
  expect nights_between(date("2027-03-02"), date("2027-03-01")) is none
}

test "a catch is shown to the nearest thousandth" {
  expect per_trap_night(12, 4) == 3
  expect per_trap_night(1, 3) == 0.333
  expect per_trap_night(2, 3) == 0.667
  expect per_trap_night(1, 16) == 0.063
  expect per_trap_night(1_000_000, 1) == 1_000_000
}

test "a catch is over only if it's more than the threshold, before any rounding" {
  expect not is_over(8, 4, 2)
  expect is_over(9, 4, 2)
  expect is_over(1, 3, 0.333)
  expect not is_over(2, 3, 0.667)
  expect is_over(1, 7_000_000, 0)
  expect not is_over(0, 1, 0)
}
