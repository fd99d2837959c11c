// The shifts that the shop has published, and the arithmetic on their times.
import time

// Each id is a position in the scenario's list of people or of shifts.
pub type PersonId = distinct Int where 0 <= Int(it)
pub type ShiftId = distinct Int where 0 <= Int(it)

pub const minutes_per_day = 24 * 60
pub const minutes_per_week = 7 * minutes_per_day

// Minutes on the shop's wall clock since a Monday's midnight, so that week 0 starts at minute 0.
// The range covers every date that can be written.
pub type Minute = Int where -5_000_000_000 <= it <= 5_000_000_000
pub type Week = Int where -500_000 <= it <= 500_000

// Day numbers count from a Thursday.
const days_since_monday = 3

// It includes its first minute, and not the one at `end`.
pub data Shift { id: ShiftId, start: Minute, end: Minute, skills: List<Text> }
  where start < end <= start + minutes_per_day

// The starting roster, which every phone has a copy of.
pub data Rota { shifts: List<Shift>, holders: List<PersonId> }
  where shifts.size == holders.size, every i, shift in shifts { Int(shift.id) == i }

pub fn Rota.shift(self, id: ShiftId) -> read Shift { @shifts[Int(id)] }
pub fn Rota.holder(self, id: ShiftId) -> PersonId { @holders[Int(id)] }

// Whether the shift has just the times and skills that were published under its id.
pub spec fn Rota.has(self, shift: Shift) -> Bool { @shifts.get(Int(shift.id)) == shift }

pub fn midnight_of(date: time.Date) -> Minute {
  (date.day_number() + days_since_monday) * minutes_per_day
}

pub fn date_of(minute: Minute) -> time.Date {
  time.Date.from_day_number(minute.floor_div(minutes_per_day) - days_since_monday)
}

pub fn week_of(minute: Minute) -> Week {
  claim result * minutes_per_week <= minute < (result + 1) * minutes_per_week

  minute.floor_div(minutes_per_week)
}

pub fn Shift.minutes_in(self, week: Week) -> Int {
  // All of a shift's minutes count in the weeks that it touches, and none count elsewhere.
  claim 0 <= result <= minutes_per_day
  claim (result > 0) == (week_of(@start) <= week <= week_of(@end - 1))
  claim if week_of(@start) == week == week_of(@end - 1) { result == @end - @start }
  claim if week_of(@start) == week < week_of(@end - 1) {
    @start + result == (week + 1) * minutes_per_week
  }

  claim if week_of(@start) < week == week_of(@end - 1) { @end - result == week * minutes_per_week }

  monday = week * minutes_per_week
  max(min(@end, monday + minutes_per_week) - max(@start, monday), 0)
}

// Whether one of the shifts ends at least `rest` minutes before the other starts.
pub fn are_apart(a: Shift, b: Shift, rest: u32) -> Bool {
  claim result == (a.end + rest <= b.start or b.end + rest <= a.start)

  max(a.start, b.start) - min(a.end, b.end) >= rest
}
