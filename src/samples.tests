// Short ways for tests to write shifts and trades.
import ./rota { PersonId, Shift, ShiftId, minutes_per_week, week_of }
import ./trade { Leg, Trade, TradeId }

// Hours count from the Monday of week 0, on a clock that never changes.
pub fn shift(id: Int, from_hour: Int, to_hour: Int, skills: List<Text> = []) -> Shift {
  (from, to) = (from_hour * 60, to_hour * 60)
  next_monday = (week_of(from) + 1) * minutes_per_week
  Shift {
    id: ShiftId(id),
    from,
    to,
    week: week_of(from),
    start: Moment.epoch() + from * 1m,
    week_break: Moment.epoch() + min(to, next_monday) * 1m,
    end: Moment.epoch() + to * 1m,
    skills,
  }
}

// Each pair is a person and the shift that they give. The first person is the proposer.
pub fn trade_of(serial: Int, stops: [(Int, Int)]) -> Trade {
  legs = List.filled_by(stops.size, i => Leg {
    person: PersonId(stops[i].0),
    gives: ShiftId(stops[i].1),
    takes: ShiftId(stops[(i + 1) % stops.size].1),
  })

  Trade { id: TradeId { proposer: legs[0].person, serial }, legs }
}

// The first person gives their shift away, each of the others takes the one before theirs, and
// `picker` takes the last. The first person is the proposer.
pub fn chain_of(serial: Int, stops: [(Int, Int)], picker: Int) -> Trade {
  var legs = List<Leg>(), passed: ShiftId? = none
  for (person, gives) in stops {
    legs.push(Leg { person: PersonId(person), gives: ShiftId(gives), takes: passed })
    passed = ShiftId(gives)
  }

  legs.push(Leg { person: PersonId(picker), gives: none, takes: passed })
  Trade { id: TradeId { proposer: legs[0].person, serial }, legs: legs[..1] + legs[1..].reversed() }
}
