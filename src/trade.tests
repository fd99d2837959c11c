import ./samples { chain_of, trade_of }

fn leg(person: Int, gives: Int, takes: Int) -> Leg {
  Leg { person: PersonId(person), gives: ShiftId(gives), takes: ShiftId(takes) }
}

test "a circle closes, and has nobody and no shift twice" {
  expect form_a_trade([leg(0, 5, 6), leg(1, 6, 7), leg(2, 7, 5)])
  expect not form_a_trade([])
  expect not form_a_trade([leg(0, 5, 5)])
  expect not form_a_trade([leg(0, 5, 6), leg(1, 6, 7)])
  expect not form_a_trade([leg(0, 5, 6), leg(0, 6, 5)])
  expect not form_a_trade([leg(0, 5, 5), leg(1, 5, 5)])
}

test "shifts are reserved in one order, whichever way the circle runs" {
  expect trade_of(1, [(0, 0), (2, 2), (1, 1)]).reserving_order().map(id => Int(id)) == [0, 1, 2]
}

test "a chain has just one gap" {
  gives_away = Leg { ..leg(0, 5, 0), takes: none }
  picks_up = Leg { ..leg(1, 0, 5), gives: none }
  expect form_a_trade([gives_away, picks_up])
  expect not form_a_trade([gives_away, leg(1, 6, 5)])
  expect not form_a_trade([
    gives_away,
    Leg { ..leg(1, 0, 6), gives: none },
    Leg { ..leg(2, 6, 0), takes: none },
    Leg { ..picks_up, person: PersonId(3) },
  ])
}

test "a chain is printed from its give-away to its pick-up, whoever proposed it" {
  chain = chain_of(1, [(2, 5), (0, 6), (3, 7)], picker: 1)
  turn = each(0..4)
  trade = Trade { ..chain, legs: chain.legs[turn..] + chain.legs[..turn] }
  expect trade.printing_order().map(part => Int(part.person)) == [2, 0, 3, 1]
}
