// Short ways for tests to write shifts and trades.
import ./rota { PersonId, Shift, ShiftId }
import ./trade { Leg, Trade, TradeId }

// Hours count from the Monday of week 0.
pub fn shift(id: Int, from_hour: Int, to_hour: Int, skills: List<Text> = []) -> Shift {
  Shift { id: ShiftId(id), start: from_hour * 60, end: to_hour * 60, skills }
}

// Each pair is a person and the shift that they give. The first person is the proposer.
pub fn trade_of(serial: Int, stops: [(Int, Int)]) -> Trade {
  legs = List.filled_by(stops.size, i => Leg {
    person: PersonId(stops[i].0),
    gives: ShiftId(stops[i].1),
    takes: ShiftId(stops[(i + 1) % stops.size].1),
  })

  Trade { id: TradeId { proposer: legs[0].person, serial }, legs }
}
