// All that a run starts from: a shop, its staff's offers and the faults to simulate.
import ./diary { Diary, matches_roster }
import ./network { Links, Outage }
import ./rota { PersonId, Rota, ShiftId }

// The shift's first holder takes back their offer of it.
pub data Withdrawal { shift: ShiftId, at: Duration }

// The names and the diaries are in the order of their ids.
pub data Scenario {
  people: List<Text>,
  shift_names: List<Text>,
  rota: Rota,
  diaries: List<Diary>,
  withdrawals: List<Withdrawal> = [],
  links: Links,
  outages: List<Outage>,
  seed: Int,
  trading_time: Duration,
  settling_time: Duration,
  hold_time: Duration,
}

// Whether each shift starts in its holder's diary, and in no other.
pub spec fn Scenario.is_consistent(self) -> Bool {
  every holder in @rota.holders { Int(holder) < @diaries.size } and every id, diary in @diaries {
    matches_roster(@rota, @rota.holders, PersonId(id), diary.slots)
  }
}
