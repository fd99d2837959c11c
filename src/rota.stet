// The shifts that the shop has published, and the arithmetic on their times.
import time

// Each id is a position in the scenario's list of people or of shifts.
pub type PersonId = distinct Int where 0 <= Int(it)
pub type ShiftId = distinct Int where 0 <= Int(it)

pub const minutes_per_day = 24 * 60
pub const minutes_per_week = 7 * minutes_per_day

// Minutes on the shop's wall clock since a Monday's midnight, so that week 0 starts at minute 0.
// The range covers every date that can be written. Clocks change, so only Moments measure time.
pub type Minute = Int where -5_000_000_000 <= it <= 5_000_000_000
pub type Day = Int where -3_500_000 <= it <= 3_500_000
pub type Week = Int where -500_000 <= it <= 500_000

// Day numbers count from a Thursday.
const days_since_monday = 3

// The clock shows `from` at `start`, and `to` at `end`, which the shift doesn't include. Any part
// after `week_break` is in the week after `week`.
pub data Shift {
  id: ShiftId,
  from: Minute,
  to: Minute,
  week: Week,
  start: Moment,
  week_break: Moment,
  end: Moment,
  skills: List<Text>,
} where from < to <= from + minutes_per_day, week == week_of(from), start < week_break <= end

// The starting roster, which every phone has a copy of. `by_day` has its shifts sorted by the day
// that they start on, and then by id.
pub type Rota {
  pub readonly shifts: List<Shift>,
  pub readonly holders: List<PersonId>,
  by_day: List<ShiftId>,
} where shifts.size == holders.size, every i, shift in shifts { Int(shift.id) == i }

pub fn Rota.new(take shifts: List<Shift>, take holders: List<PersonId>) -> Rota {
  by_day = shifts.sorted_by(shift => day_of(shift.from)).map(shift => shift.id)
  Rota { shifts, holders, by_day }
}

pub fn Rota.shift(self, id: ShiftId) -> read Shift { @shifts[Int(id)] }
pub fn Rota.holder(self, id: ShiftId) -> PersonId { @holders[Int(id)] }

// For a part in a trade, which may take no shift.
pub fn Rota.shift_if_any(self, id: ShiftId?) -> read Shift? { @shift(try id) }

// The shifts that start on the day and aren't mine, in the order of their ids.
pub fn Rota.colleagues_shifts(self, me: PersonId, day: Day) -> List<ShiftId> {
  first = @by_day.partition_point(id => day_of(@shift(id).from) < day)
  end = @by_day.partition_point(id => day_of(@shift(id).from) <= day)
  @by_day[first..end].filter(id => @holder(id) != me)
}

pub spec fn Rota.lists(self, shift: ShiftId?) -> Bool {
  if shift is some(id) { Int(id) < @shifts.size }
}

// Whether the shift, if there is one, has just the times and skills published under its id.
pub spec fn Rota.has(self, shift: Shift?) -> Bool {
  if shift is some(held) { @shifts.get(Int(held.id)) == held }
}

pub fn midnight_of(date: time.Date) -> Minute {
  (date.day_number() + days_since_monday) * minutes_per_day
}

pub fn date_of(minute: Minute) -> time.Date {
  time.Date.from_day_number(minute.floor_div(minutes_per_day) - days_since_monday)
}

pub fn day_of(minute: Minute) -> Day {
  claim result * minutes_per_day <= minute < (result + 1) * minutes_per_day

  minute.floor_div(minutes_per_day)
}

pub fn week_of(minute: Minute) -> Week {
  claim result * minutes_per_week <= minute < (result + 1) * minutes_per_week

  minute.floor_div(minutes_per_week)
}

// It counts seconds, since a few clocks have changed by part of a minute.
pub fn Shift.seconds_in(self, week: Week) -> Int {
  // All of a shift's time counts in the weeks that it touches, and none counts elsewhere.
  claim result >= 0
  claim if week == @week { @start.seconds() + result == @week_break.seconds() }
  claim if week == @week + 1 { @end.seconds() - result == @week_break.seconds() }
  claim if result > 0 { @week <= week <= @week + 1 }

  match week - @week {
    0 => @week_break.seconds() - @start.seconds()
    1 => @end.seconds() - @week_break.seconds()
    else => 0
  }
}

// Whether one of the shifts ends at least `rest` minutes before the other starts.
pub fn are_apart(a: Shift, b: Shift, rest: u32) -> Bool {
  claim result == (b.start - a.end >= Int(rest) * 1m or a.start - b.end >= Int(rest) * 1m)

  max(a.start, b.start) - min(a.end, b.end) >= Int(rest) * 1m
}
