import ./samples { shift }

// Person 0 holds shift 2. Shift 3 runs from Monday into Tuesday.
fn three_days() -> Rota {
  Rota.new(
    [shift(0, 38, 46), shift(1, 30, 38), shift(2, 33, 41), shift(3, 22, 30), shift(4, 48, 56)],
    [1, 2, 0, 1, 2].map(id => PersonId(id)),
  )
}

fn ranked(shifts: [Int], days: [Int]) -> List<Int> {
  wishes = Wishes { shifts: shifts.map(id => ShiftId(id)), days: days.map(day => Day(day)) }
  Set.of(wishes.ranked(three_days(), PersonId(0))).map(id => Int(id))
}

test "listed shifts come first, and then each day's in the rota's order" {
  expect ranked([], [1]) == [0, 1]
  expect ranked([], [2, 0, 1]) == [4, 3, 0, 1]
  expect ranked([1, 4], [1, 0]) == [1, 4, 0, 3]
  expect ranked([], [-1, 3]).is_empty()
}

test "a day covers the shifts that start on it" {
  wishes = Wishes { days: [1] }
  expect three_days().shifts.map(other => wishes.covers(other)) == [true, true, true, false, false]
}
