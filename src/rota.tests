import ./samples { shift }

test "a week starts on Monday, in any year" (date: time.Date) {
  midnight = midnight_of(date)
  expect date_of(midnight) == date and date_of(midnight + minutes_per_day - 1) == date
  expect (week_of(midnight) != week_of(midnight - 1)) == (date.weekday() == 1)
}

test "a Sunday night counts partly in each week" {
  night = shift(0, 166, 174)
  expect [-1, 0, 1, 2].map(week => night.seconds_in(week)) == [0, 2 * 3600, 6 * 3600, 0]
}

test "rest may be exactly enough" {
  expect are_apart(shift(0, 14, 22), shift(1, 33, 40), 660)
  expect are_apart(shift(1, 33, 40), shift(0, 14, 22), 660)
  expect not are_apart(shift(0, 14, 22), shift(1, 33, 40), 661)
}

test "shifts may touch but not overlap, even with no rest" {
  expect are_apart(shift(0, 6, 14), shift(1, 14, 22), 0)
  expect not are_apart(shift(0, 6, 14), shift(1, 13, 22), 0)
  expect not are_apart(shift(0, 6, 14), shift(1, 8, 10), 0)
}
