// Finds the moments at which the shop's clock shows its times, in a zone whose clocks may change.
import time
import zone { LocalTime, Zone }
import ./rota { Minute, Week, date_of, midnight_of, minutes_per_day, minutes_per_week }

// With no zone, the clock never changes.
pub data ShopClock { zone: Zone? }

const epoch_date = time.Date { year: 1970, month: 1, day: 1 }
const last_date = time.Date { year: 9999, month: 12, day: 31 }

// The calendar repeats after this many minutes, and so do a zone's yearly rules.
const four_centuries = 146_097 * minutes_per_day

// How many microseconds the clock is past `minute` at that moment.
spec fn ShopClock.past(self, minute: Int, at: Moment) -> Int {
  offset = if @zone is some(rules) { rules.offset_at(at).seconds } else { 0 }
  at.micros() + offset * 1_000_000 - (minute - midnight_of(epoch_date)) * 60_000_000
}

// The zone library proves its answers only for the years 1 to 9998.
spec fn ShopClock.is_proved_at(self, minute: Minute) -> Bool {
  @zone is none
    or midnight_of(time.Date { year: 1, month: 1, day: 1 })
      <= minute
      < midnight_of(time.Date { year: 9999, month: 1, day: 1 })
}

pub spec fn ShopClock.first_shows(self, minute: Minute, at: Moment) -> Bool {
  if @is_proved_at(minute) {
    @past(minute, at) == 0
      and every earlier: Moment { earlier >= at or @past(minute, earlier) != 0 }
  }
}

pub spec fn ShopClock.first_reaches(self, minute: Minute, at: Moment) -> Bool {
  if @is_proved_at(minute) {
    @past(minute, at) >= 0 and every earlier: Moment { earlier >= at or @past(minute, earlier) < 0 }
  }
}

// Returns the first moment at which the clock shows `minute`, or none if it skips that time.
pub fn ShopClock.first_showing(self, minute: Minute) -> Moment? {
  claim match result {
    some(first) => @first_shows(minute, first)
    none => if @is_proved_at(minute) {
      every at: Moment { @past(minute, at) != 0 }
    }
  }

  rules = @zone else return unchanging(minute)

  // A shift on the last date can end on a day that no Date holds.
  back = if minute < midnight_of(last_date) + minutes_per_day { 0 } else { four_centuries }
  match rules.to_moment(local_time(minute - back)) {
    :unique(first) | :ambiguous(first, _) => first + back * 1m
    :skipped(_, _) => none
  }
}

// Returns the first moment of the week's Monday, even if the clock skips its midnight.
pub fn ShopClock.start_of(self, week: Week) -> Moment {
  claim @first_reaches(week * minutes_per_week, result)

  monday = week * minutes_per_week
  rules = @zone else return unchanging(monday)
  rules.start_of_day(date_of(monday))
}

fn unchanging(minute: Minute) -> Moment { Moment.epoch() + (minute - midnight_of(epoch_date)) * 1m }

fn local_time(minute: Minute) -> LocalTime {
  claim result.date.at(result.time) == unchanging(minute)

  since_midnight = minute.floor_mod(minutes_per_day) * 1m
  LocalTime {
    date: date_of(minute),
    time: time.TimeOfDay.from_ms_since_midnight(since_midnight.ms()),
  }
}
