// What a person has agreed to take.
import ./rota { Day, PersonId, Rota, Shift, ShiftId, day_of, minutes_per_day }

// They'd take any of `shifts`, or a colleague's shift on any of `days`. Both are best first. With
// `is_give_away`, they'd also take nothing.
pub data Wishes { shifts: List<ShiftId> = [], days: List<Day> = [], is_give_away: Bool = false }

pub fn Wishes.is_empty(self) -> Bool {
  claim result == (self == Wishes {})

  @shifts.is_empty() and @days.is_empty() and not @is_give_away
}

pub fn Wishes.allows(self, takes: read Shift?) -> Bool {
  // It's a shift that was listed or that starts on a listed day, and nothing only for a give-away.
  claim if takes is none { result == @is_give_away }
  claim if takes is some(shift) {
    result
      == (@shifts.has(shift.id)
        or any day in @days { 0 <= shift.from - day * minutes_per_day < minutes_per_day })
  }

  if takes is some(shift) { @covers(shift) } else { @is_give_away }
}

pub fn Wishes.covers(self, shift: Shift) -> Bool {
  @days.has(day_of(shift.from)) or @shifts.has(shift.id)
}

// The shifts that `me` would take, best first. One that's listed comes up again with its day.
pub fn Wishes.ranked(self, rota: Rota, me: PersonId) -> List<ShiftId> {
  @shifts + @days.flat_map(day => rota.colleagues_shifts(me, day))
}

// The shifts that someone would pick up without giving one. `at_most` covers the whole run.
pub data Extra { at_most: Int = 0, accepts: Wishes = Wishes {} }
  where at_most >= 0, not accepts.is_give_away
