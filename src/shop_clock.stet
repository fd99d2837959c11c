// Finds the moments at which the shop's clock shows its times, in a zone whose clocks may change.
import time
import zone { LocalTime, Zone }
import ./rota { Minute, date_of, midnight_of, minutes_per_day }

// With no zone, the clock never changes.
pub data ShopClock { zone: Zone? }

const last_date = time.Date { year: 9999, month: 12, day: 31 }

// The calendar repeats after this many minutes, and so do a zone's yearly rules.
const four_centuries = 146_097 * minutes_per_day

// Returns the first moment at which the clock shows `minute`, or none if it skips that time.
pub fn ShopClock.first_showing(self, minute: Minute) -> Moment? {
  rules = @zone else return unchanging(minute)

  // A shift on the last date can end on a day that no Date holds.
  back = if minute < midnight_of(last_date) + minutes_per_day { 0 } else { four_centuries }
  match rules.to_moment(local_time(minute - back)) {
    :unique(first) | :ambiguous(first, _) => first + back * 1m
    :skipped(_, _) => none
  }
}

fn unchanging(minute: Minute) -> Moment {
  Moment.epoch() + (minute - midnight_of(time.Date { year: 1970, month: 1, day: 1 })) * 1m
}

fn local_time(minute: Minute) -> LocalTime {
  since_midnight = minute.floor_mod(minutes_per_day) * 1m
  LocalTime {
    date: date_of(minute),
    time: time.TimeOfDay.from_ms_since_midnight(since_midnight.ms()),
  }
}
