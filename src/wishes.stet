// What a person has agreed to take.
import ./rota { Day, PersonId, Rota, Shift, ShiftId, day_of }

// They'd take any of `shifts`, or a colleague's shift on any of `days`. Both are best first. With
// `is_give_away`, they'd also take nothing.
pub data Wishes { shifts: List<ShiftId> = [], days: List<Day> = [], is_give_away: Bool = false }

pub fn Wishes.is_empty(self) -> Bool {
  @shifts.is_empty() and @days.is_empty() and not @is_give_away
}

pub fn Wishes.allows(self, takes: read Shift?) -> Bool {
  if takes is some(shift) { @covers(shift) } else { @is_give_away }
}

pub fn Wishes.covers(self, shift: Shift) -> Bool {
  @days.has(day_of(shift.from)) or @shifts.has(shift.id)
}

// The shifts that `me` would take, best first. One that's listed comes up again with its day.
pub fn Wishes.ranked(self, rota: Rota, me: PersonId) -> List<ShiftId> {
  @shifts + @days.flat_map(day => rota.colleagues_shifts(me, day))
}

// The shifts that someone would pick up without giving one. `at_most` covers the whole run.
pub data Extra { at_most: Int = 0, accepts: Wishes = Wishes {} }
  where at_most >= 0, not accepts.is_give_away
