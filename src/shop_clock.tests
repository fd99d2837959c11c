import tzdata

// The time in UTC at which the zone's clock first shows that hour of the date.
fn first_shown(name: Str, date: Str, hour: Int) -> Text {
  day = time.Date.parse(date) else panic("the tests' dates are valid")
  clock = ShopClock { zone: tzdata.load(name) }
  moment = clock.first_showing(midnight_of(day) + hour * 60) else return "skipped"
  zone.format("%F %T", moment)
}

test first_shown {
  "Europe/London", "2027-03-28", 0     => "2027-03-28 00:00:00"
  "Europe/London", "2027-03-28", 1     => "skipped"
  "Europe/London", "2027-03-28", 2     => "2027-03-28 01:00:00"
  "Europe/London", "2027-10-31", 1     => "2027-10-31 00:00:00"
  "Europe/London", "2027-10-31", 2     => "2027-10-31 02:00:00"
  "Pacific/Apia", "2011-12-30", 12     => "skipped"
  "Africa/Monrovia", "1971-01-01", 0   => "1971-01-01 00:44:30"
  "Europe/London", "0000-01-01", 0     => "0000-01-01 00:01:15"
  "Australia/Sydney", "9999-12-31", 23 => "9999-12-31 12:00:00"
  "Australia/Sydney", "9999-12-31", 30 => "9999-12-31 19:00:00"
}

test "with no zone, the clock keeps to UTC" (date: time.Date, minutes: u8) {
  expect ShopClock { zone: none }.first_showing(midnight_of(date) + minutes)
    == date.start_of_day() + Int(minutes) * 1m
}

// So a time that's later on the clock is first shown later, and every shift ends after it starts.
test "no zone changes its clock twice in three days" {
  set_time_limit(120s)
  for name in tzdata.names() {
    rules = tzdata.load(name) else panic("the zone is listed")
    var at = time.Date { year: 1, month: 1, day: 1 }.start_of_day(), last_jump = at
    while rules.next_change(at) is some(change) and time.date(change).year < 2100 {
      if rules.offset_at(change).seconds != rules.offset_at(at).seconds {
        expect change - last_jump > 72h
        last_jump = change
      }

      at = change
    }
  }
}
