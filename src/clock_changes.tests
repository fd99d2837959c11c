// Draws shifts around real clock changes, and checks their trades against the time that passes.
// It counts that by watching the clock, and never turns a written time back into a moment.
import random
import time
import tzdata
import zone { LocalTime }
import server/scenarios
import ./runs { Offer, Person, Shift, Shop, delay_ms }

const quarter_minutes = 15

// What the clock shows as a quarter of an hour begins, and the Monday of the week that it's in.
data Quarter { shown: LocalTime, is_repeat: Bool, week: time.Date }

// The quarters of an hour from 30 hours before the year's first or second clock change.
fn quarters_around(name: Str, year: Int, is_second: Bool) -> List<Quarter> {
  rules = tzdata.load(name) else panic("the zone exists")
  new_year = time.Date { year, month: 1, day: 1 }.start_of_day()
  var change = rules.next_change(new_year) else panic("the clocks change")
  if is_second {
    change = rules.next_change(change) else panic("the clocks change back")
  }

  var quarters = List<Quarter>(), latest = rules.to_local(new_year)
  for count in 0..600 {
    shown = rules.to_local(change.round_down(15m) - 30h + count * 15m)
    is_repeat = (shown.date, shown.time) <= (latest.date, latest.time)
    if not is_repeat { latest = shown }
    quarters.push(Quarter { shown, is_repeat, week: latest.date.monday() })
  }

  quarters
}

// A shift, as positions in the quarters.
data Span { start: Int, end: Int }

// Two shifts of up to 20 hours on the clock, one after the other.
fn two_spans(edit rng: random.Rng, quarters: [Quarter]) -> (Span, Span) {
  writable = List.filled_by(quarters.size, at => at).filter(at => not quarters[at].is_repeat)
  start = rng.below(130)
  end = start + rng.between(1, 80)
  next_start = end + rng.between(0, 80)
  next_end = next_start + rng.between(1, 80)
  (
    Span { start: writable[start], end: writable[end] },
    Span { start: writable[next_start], end: writable[next_end] },
  )
}

// The most minutes that the `worked` shifts have in any week that one of the `new` ones is in.
fn fullest_week(quarters: [Quarter], worked: [Span], new: [Span]) -> Int {
  var minutes = Map<time.Date, Int>()
  for span in worked {
    for quarter in quarters[span.start..span.end] {
      minutes.get_or_insert(quarter.week, 0) += quarter_minutes
    }
  }

  totals =
    new.flat_map(span => quarters[span.start..span.end].map(quarter => minutes[quarter.week]))
  totals.max() else panic("a shift isn't empty")
}

fn on_clock(at: LocalTime) -> Text { "{at.time.hour.zero_pad(2)}:{at.time.minute.zero_pad(2)}" }

fn written(id: Str, holder: Str, quarters: [Quarter], span: Span) -> Shift {
  (from, to) = (quarters[span.start].shown, quarters[span.end].shown)
  Shift { id, date: "{from.date}", from: on_clock(from), to: on_clock(to), holder }
}

// ann offers two shifts of another year for `early` and `late`, unless she has `early` already.
// Messages are slow, so that her two trades are pending together.
fn shop_around(time_zone: Str, early: Shift, late: Shift) -> Shop {
  var shop = Shop {
    time_zone,
    network: delay_ms(9000),
    shifts: [
      early,
      late,
      Shift { id: "one", date: "2000-06-01", from: "09:00", to: "10:00", holder: "ann" },
      Shift { id: "two", date: "2000-07-01", from: "09:00", to: "10:00", holder: "ann" },
    ],
    people: [
      Person { name: "ann", offers: [Offer { gives: "two", accepts: ["late"] }] },
      Person { name: "bo", rest_minutes: 0, weekly_minutes: 60 },
      Person {
        name: "cy",
        rest_minutes: 0,
        weekly_minutes: 60,
        offers: [Offer { gives: "late", accepts: ["two"] }],
      },
    ],
  }

  if early.holder == "bo" {
    shop.person("ann").offers.insert(0, Offer { gives: "one", accepts: ["early"] })
    shop.person("bo").offers.push(Offer { gives: "early", accepts: ["one"] })
  }

  shop
}

// Who the report's roster gives the shift to. Its date and times have to be as they were written.
fn printed_holder(report: Str, shift: Shift) -> Text {
  start = "  {shift.date}  {shift.from}-{shift.to}  {shift.id} "
  row = report.lines().first_where(line => line.starts_with(start))
    else panic("the shift is printed as it was written")
  row.words().list()[3]
}

test "limits can be met to the minute that really passes, and never broken" (seed: u32)
    with scenarios {
  set_time_limit(120s)
  (name, year) = each(
    ("Europe/London", 2027),
    ("America/New_York", 2127),
    ("Australia/Lord_Howe", 2027),  // The clocks change by half an hour.
    ("Antarctica/Troll", 2027),     // They change by two hours.
    ("Asia/Tehran", 2020),          // They go back from a Monday's midnight.
    ("Asia/Tehran", 2021),          // They skip a Monday's midnight.
    ("America/St_Johns", 2005),     // They go back across midnight.
  )

  var rng = random.new(seed)
  quarters = quarters_around(name, year, rng.chance(0.5))
  (early, late) = two_spans(edit rng, quarters)
  has_early = rng.chance(0.5)
  var shop = shop_around(
    name,
    written("early", if has_early { "ann" } else { "bo" }, quarters, early),
    written("late", "cy", quarters, late),
  )

  rest = (late.start - early.end) * quarter_minutes
  new: List<Span> = if has_early { [late] } else { [early, late] }
  weekly = fullest_week(quarters, [early, late], new)
  for (more_rest, fewer_minutes) in [(0, 0), (1, 0), (0, 1)] {
    shop.person("ann").rest_minutes = rest + more_rest
    shop.person("ann").weekly_minutes = weekly - fewer_minutes
    report = shop.report()
    holders = shop.shifts[..2].map(shift => printed_holder(report, shift))
    expect (holders == ["ann", "ann"]) == (more_rest == 0 and fewer_minutes == 0)
  }
}
