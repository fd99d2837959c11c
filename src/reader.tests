const sample = """
  \{"shifts": [
    \{"id": "day", "date": "2027-01-11", "from": "09:00", "to": "17:30", "holder": "ann"},
    \{"id": "night", "date": "2027-01-17", "from": "22:00", "to": "06:00", "holder": "bo",
     "skills": ["keys"]}],
   "people": [
    \{"name": "ann", "skills": ["keys"], "rest_minutes": 660, "weekly_minutes": 2400,
     "offers": [\{"gives": "day", "accepts": ["night"]}]},
    \{"name": "bo", "rest_minutes": 0, "weekly_minutes": 600,
     "outages": [\{"kind": "offline", "from_seconds": 5}]}],
   "network": \{"min_delay_ms": 1, "max_delay_ms": 9, "loss_percent": 10, "duplicate_percent": 20},
   "store_outages": [\{"kind": "crash", "from_seconds": 1, "until_seconds": 2}],
   "seed": 7, "trading_seconds": 100, "settling_seconds": 200, "hold_seconds": 30}
  """

test "every part of a scenario is read" {
  scenario = parse(sample)
  expect scenario.people == ["ann", "bo"] and scenario.shift_names == ["day", "night"]
  expect scenario.rota.holders == [PersonId(0), PersonId(1)]
  expect scenario.rota.shifts.map(shift => shift.end - shift.start) == [510m, 480m]
  expect scenario.rota.shifts[1].start - scenario.rota.shifts[0].start == 6 * 24h + 13h
  expect scenario.rota.shifts[1].skills == ["keys"]
  expect scenario.diaries[0].limits
    == Limits { skills: ["keys"], rest_minutes: 660, weekly_minutes: 2400 }
  expect scenario.diaries[0].slots
    == [Slot { shift: scenario.rota.shifts[0], accepts: Wishes { shifts: [ShiftId(1)] } }]
  expect scenario.diaries[1].slots == [Slot { shift: scenario.rota.shifts[1] }]
  expect scenario.links
    == Links { min_delay_ms: 1, max_delay_ms: 9, loss_percent: 10, duplicate_percent: 20 }
  expect scenario.outages == [
    Outage { node: :store, kind: :crash, from: 1s, until: 2s },
    Outage { node: :phone(PersonId(1)), kind: :offline, from: 5s, until: none },
  ]
  expect (scenario.seed, scenario.trading_time, scenario.settling_time, scenario.hold_time)
    == (7, 100s, 200s, 30s)
}

test "all of a person's offers and outages are read, in order" {
  more_shifts = ["eve", "dawn"].map(
    id => `{"date": "2027-01-12", "from": "09:00", "to": "17:00", "holder": "bo", "id": "ID"},`.replace(
      "ID",
      id,
    )
  )
  more_of_bo = `"offers": [{"gives": "night", "accepts": ["day"]},`
    + `{"gives": "eve", "accepts": ["day"]}],`
    + `"outages": [{"kind": "crash", "from_seconds": 8, "until_seconds": 9},`
  scenario = parse(
    sample
      .replace(`"shifts": [`, `"shifts": [` + more_shifts.join(""))
      .replace(`["night"]`, `["dawn", "night", "dawn", "eve"]`)
      .replace(`"outages": [`, more_of_bo)
  )

  slots = scenario.diaries.flat_map(diary => diary.slots)
  expect slots.map(slot => slot.accepts.shifts.map(id => scenario.shift_names[Int(id)]).join(" "))
    == ["dawn night eve", "day", "", "day"]
  expect scenario.outages.map(outage => outage.from) == [1s, 8s, 5s]
}

test "an offer's days are read in order and once each, with or without its list" {
  days = `"days": ["2027-01-17", "1970-01-01", "2027-01-17", "2027-01-11"]`
  list = each(`"accepts": ["night"],`, `"accepts": [],`, "")
  scenario = parse(sample.replace(`"accepts": ["night"]`, list + days))
  wishes = scenario.diaries[0].slots[0].accepts
  expect wishes.days.map(day => "{rota.date_of(day * minutes_per_day)}")
    == ["2027-01-17", "1970-01-01", "2027-01-11"]
  expect wishes.ranked(scenario.rota, PersonId(0)).all(id => id == ShiftId(1))
  expect wishes.covers(scenario.rota.shifts[1])
}

test "a give-away needs no replacement, and may have some" {
  (written, shifts) = each(("", 0), (`, "accepts": []`, 0), (`, "accepts": ["night"]`, 1))
  scenario = parse(sample.replace(`"accepts": ["night"]`, `"give_away": true` + written))
  wishes = scenario.diaries[0].slots[0].accepts
  expect wishes.is_give_away and wishes.shifts.size == shifts
}

test "an extra is read as an offer is, with its limit" {
  extra = `"extra": {"at_most": 9000000000, "accepts": ["day", "day"], "days": ["2027-01-11"]},`
  scenario = parse(sample.replace(`"name": "bo",`, `"name": "bo",` + extra))
  accepts = Wishes { shifts: [ShiftId(0)], days: [day_of(scenario.rota.shifts[0].from)] }
  expect scenario.diaries.map(diary => diary.limits.extra)
    == [Extra {}, Extra { at_most: 9_000_000_000, accepts }]
}

fn withdrawing_at(seconds: Str) -> Text {
  sample.replace(`"gives": "day",`, "\"gives\": \"day\", \"withdraw_seconds\": {seconds},")
}

test "a withdrawal's time is read as an outage's is" {
  seconds = each(0, 6, 4_294_967_295)
  expect parse(withdrawing_at("{seconds}")).withdrawals
    == [Withdrawal { shift: ShiftId(0), at: seconds * 1s }]
  expect parse(sample).withdrawals.is_empty()
    and parse(withdrawing_at("null")).withdrawals.is_empty()
}

test "a bad time for a withdrawal is refused, and an extra can't have one" {
  seconds = each("-1", "1.5", "4294967296", `"6"`, "true", "[6]")
  expect complaint(sample, withdrawing_at(seconds)).contains("people[0].offers[0].withdraw_seconds")
  expect complaint_about_extra(`"at_most": 1, "accepts": ["day"], "withdraw_seconds": 6`)
    .contains("isn't allowed here")
}

fn complaint_about_extra(fields: Str) -> Text {
  complaint(`"name": "bo",`, "\"name\": \"bo\", \"extra\": \{{fields}},")
}

test complaint_about_extra {
  `"at_most": 1, "days": ["2030-01-01"]`    => "accepted"
  `"at_most": 1, "accepts": ["night"]`      => "bo accepts night, which is their own"
  `"at_most": 1, "accepts": ["dusk"]`       => "there's no shift called dusk"
  `"at_most": 1, "accepts": [" day"]`       => `"people[1].extra.accepts[0]": can't start or end with a space`
  `"at_most": 1, "accepts": [], "days": []` => `"people[1].extra": accepts can't be empty without days`
  `"at_most": 0, "accepts": ["day"]`        => `"people[1].extra.at_most": must be at least 1`
}

test "an extra needs its limit, and only an offer can be a give-away" {
  expect complaint_about_extra(`"accepts": ["day"]`).contains("at_most")
  expect complaint_about_extra(`"at_most": 1, "accepts": ["day"], "give_away": true`)
    .contains("isn't allowed here")
  expect complaint(`"accepts": ["night"]`, `"give_away": false`) == complaint(`["night"]`, `[]`)
  expect complaint(`"offers": [`, `"offers": [{"gives": "day", "give_away": true},`)
    == "ann offers day twice"
}

// The message for the sample with one mistake in it.
fn complaint(right: Str, wrong: Str) -> Text {
  _ = parse(sample.replace(right, wrong)) catch e { return e.message }
  "accepted"
}

test complaint {
  `"name": "bo"`, `"name": "ann"`             => "the person ann is listed twice"
  `"id": "night"`, `"id": "day"`              => "the shift day is listed twice"
  `"holder": "bo"`, `"holder": "cy"`          => "there's no person called cy"
  `["night"]`, `["dusk"]`                     => "there's no shift called dusk"
  `["night"]`, `["day"]`                      => "ann accepts day, which is their own"
  `"gives": "day"`, `"gives": "night"`        => "ann offers night, which is someone else's"
  `["night"]}`, `["night"]}, {"gives": "day", "accepts": ["night"]}` => "ann offers day twice"
  `["night"]`, `[]`                           => `"people[0].offers[0]": accepts can't be empty without days or give_away`
  `"name": "bo"`, `"name": "b\no"`            => `"people[1].name": can't have control characters`
  `17:30`, `17:30:15`                         => `"shifts[0].to": must be written as HH:MM`
  `"until_seconds": 2`, `"until_seconds": 1`  => `"store_outages[0]": must end after it starts`
  `"max_delay_ms": 9`, `"max_delay_ms": 0`    => `"network": min_delay_ms is above max_delay_ms`
  `"loss_percent": 10`, `"loss_percent": 101` => `"network.loss_percent": must be 0 to 100`
}

test "an offer's days are dates, and count as offering the shift even if they have no shifts" {
  expect complaint(`"accepts": ["night"]`, `"days": []`) == complaint(`["night"]`, `[]`)
  expect complaint(`"accepts": ["night"]`, `"days": ["2027-02-30"]`).contains("offers[0].days[0]")
  twice = `"days": ["2030-01-01"]}, {"gives": "day", "accepts": ["night"]`
  expect complaint(`"accepts": ["night"]`, twice) == "ann offers day twice"
}

test "a misspelled or missing limit is refused" {
  expect complaint(`"skills": ["keys"]}`, `"skill": ["keys"]}`).contains("skill")
  expect complaint(`"rest_minutes": 0,`, "").contains("rest_minutes")
}

test "a name that's only spaces and invisible characters is blank" {
  name = each("", " ", `\u00a0`, `\u200b`, `\u00ad`, `\u3164`, ` \u00ad\u3000`)
  expect complaint(`"bo"`, "\"{name}\"") == `"shifts[1].holder": can't be blank`
  expect complaint(`"bo"`, "\"b{name}o\"") == "accepted"
}

// Unicode's White_Space characters.
const spaces = "\t\n\u{b}\u{c}\r \u{85}\u{a0}\u{1680}\u{2000}\u{2001}\u{2002}\u{2003}\u{2004}"
  + "\u{2005}\u{2006}\u{2007}\u{2008}\u{2009}\u{200a}\u{2028}\u{2029}\u{202f}\u{205f}\u{3000}"

test "no name, id or skill starts or ends with white space, wherever it's written" {
  (field, before, name, after) = each(
    ("shifts[0].id", `"id": "`, "day", `"`),
    ("shifts[0].holder", `"holder": "`, "ann", `"`),
    ("shifts[1].skills[0]", `["`, "keys", `"]}`),
    ("people[0].name", `"name": "`, "ann", `"`),
    ("people[0].skills[0]", `["`, "keys", `"],`),
    ("people[0].offers[0].gives", `"gives": "`, "day", `"`),
    ("people[0].offers[0].accepts[0]", `["`, "night", `"]`),
  )

  for character in spaces.chars {
    space = "\\u{Int(character).hex(4)}"
    for (written, problem) in [
      (space + name, "can't start or end with a space"),
      (name + space, "can't start or end with a space"),
      (space, "can't be blank"),
    ] {
      expect complaint(before + name + after, before + written + after) == "\"{field}\": {problem}"
    }
  }
}

test "spaces inside a name are kept, and tell names apart" {
  scenario = parse(sample.replace(`"ann"`, `"b o"`).replace(`"bo"`, `"b  o"`))
  expect scenario.people == ["b o", "b  o"]
}

fn is_accepted_zone(name: Str) -> Bool {
  _ = parse("\{\"shifts\": [], \"people\": [], \"time_zone\": \"{name}\"}") catch _ { return false }
  true
}

// A name such as EST or CET is used in places whose clocks change on different days, or not at all.
test "a zone is accepted just if it's a place, or plainly a clock that never changes" {
  year_one = time.Date { year: 1, month: 1, day: 1 }.start_of_day()
  for name in tzdata.names() {
    expect is_accepted_zone(name) == (name == "UTC" or name.contains("/"))
    if not is_accepted_zone(name) { continue }
    rules = tzdata.load(name) else panic("the zone is listed")
    expect (rules.next_change(year_one) is none) == (name == "UTC" or name.starts_with("Etc/"))
  }
}
