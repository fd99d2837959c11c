import ./samples { trade_of }

fn leg(person: Int, gives: Int, takes: Int) -> Leg {
  Leg { person: PersonId(person), gives: ShiftId(gives), takes: ShiftId(takes) }
}

test "a circle closes, and has nobody and no shift twice" {
  expect is_circle([leg(0, 5, 6), leg(1, 6, 7), leg(2, 7, 5)])
  expect not is_circle([])
  expect not is_circle([leg(0, 5, 5)])
  expect not is_circle([leg(0, 5, 6), leg(1, 6, 7)])
  expect not is_circle([leg(0, 5, 6), leg(0, 6, 5)])
  expect not is_circle([leg(0, 5, 5), leg(1, 5, 5)])
}

test "shifts are reserved in one order, whichever way the circle runs" {
  expect trade_of(1, [(0, 0), (2, 2), (1, 1)]).reserving_order().map(id => Int(id)) == [0, 1, 2]
}
