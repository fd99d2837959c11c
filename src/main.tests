// These tests run the real main on a simulated machine.
import server/scenarios { CommandResult, run_command, write_file }
import ./runs { Offer, Person, Shift, Shop, refused }

const circle: Str = embed "../examples/circle.json"
const stormy: Str = embed "../examples/stormy.json"
const stormy_report: Str = embed "../test/stormy.out"

fn with_tool(scene: fn()) {
  scenarios.run(main, autostart: false, files: [("circle", circle), ("stormy", stormy)], scene)
}

test "three people who can't swap in pairs trade in a circle" with scenarios {
  expected = """
    Roster
      2027-01-11  09:00-17:00  mon  cy   from ann, in ann#1
      2027-01-12  09:00-17:00  tue  ann  from bo, in ann#1
      2027-01-13  22:00-06:00  wed  bo   from cy, in ann#1

    Trades: 1 completed, 0 collided, 0 expired
      ann#1 completed at 12.0s
        ann: mon for tue
        bo: tue for wed
        cy: wed for mon

    """
  with_tool(() => {
    expect run_command("circle") == CommandResult { stdout: expected }
  })
}

test "overlapping circles collide, and one with a crashed phone expires" with scenarios {
  with_tool(() => {
    expect run_command("stormy") == CommandResult { stdout: stormy_report }
    expect run_command("stormy --seed 2").stdout.contains("ann#1 completed")
  })
}

// Each shift is written as "ID DATE FROM TO HOLDER". ann offers the first for the last, and bo the
// last for the first. Both need 660 minutes of rest.
fn swap_in(zone: Str, shifts: [Text], ann_weekly_minutes: Int = 2400) -> CommandResult {
  rows = shifts.map(shift => shift.words().list())
  entries = rows.map(row => """
    \{"id": "{row[0]}", "date": "{row[1]}", "from": "{row[2]}", "to": "{row[3]}",
     "holder": "{row[4]}"}
    """)
  (first, last) = (rows[0][0], rows[rows.size - 1][0])
  source = """
    \{"time_zone": "{zone}", "shifts": [{entries.join(", ")}],
     "people": [
      \{"name": "ann", "rest_minutes": 660, "weekly_minutes": {ann_weekly_minutes},
       "offers": [\{"gives": "{first}", "accepts": ["{last}"]}]},
      \{"name": "bo", "rest_minutes": 660, "weekly_minutes": 2400,
       "offers": [\{"gives": "{last}", "accepts": ["{first}"]}]}]}
    """
  run_command("-", input: source)
}

test "a shift can't start or end at a time that the clock skips" with scenarios {
  (times, verb) = each(("2027-03-27 14:00 01:30", "ends"), ("2027-03-28 01:00 06:00", "starts"))
  shifts = [
    "tue 2027-03-23 09:00 17:00 ann",
    "stocktake {times} ann",
    "sun 2027-03-28 09:00 17:00 bo",
  ]
  with_tool(() => {
    expect swap_in("Europe/London", shifts)
      == refused("the shift stocktake {verb} at a time that the clock skips")
  })
}

const spring_weekend: List<Text> = [
  "tue 2027-03-23 09:00 17:00 ann",
  "sat 2027-03-27 14:00 22:00 ann",
  "sun 2027-03-28 09:00 17:00 bo",
]

test "an unknown time zone is refused, and so is a name for the machine's own" with scenarios {
  with_tool(() => {
    for zone in ["Europe/Londres", "europe/london", "/etc/localtime"] {
      expect swap_in(zone, spring_weekend) == refused("there's no time zone called {zone}")
    }

    for zone in ["", "localtime", "utc"] {
      expect swap_in(zone, spring_weekend) == refused_as_no_place(zone)
    }
  })
}

// bo works until 22:00 before London's clocks go forward, and would pick up 09:00 the next day.
fn spring_pick_up(zone: Str) -> CommandResult {
  source = """
    \{"time_zone": "{zone}", "network": \{"min_delay_ms": 0, "max_delay_ms": 0},
     "shifts": [
      \{"id": "sat", "date": "2027-03-27", "from": "14:00", "to": "22:00", "holder": "bo"},
      \{"id": "sun", "date": "2027-03-28", "from": "09:00", "to": "17:00", "holder": "ann"}],
     "people": [
      \{"name": "ann", "rest_minutes": 660, "weekly_minutes": 2400,
       "offers": [\{"gives": "sun", "give_away": true}]},
      \{"name": "bo", "rest_minutes": 660, "weekly_minutes": 2400,
       "extra": \{"at_most": 1, "accepts": ["sun"]}}]}
    """
  run_command("-", input: source)
}

fn refused_as_no_place(zone: Str) -> CommandResult {
  refused(
    "the time zone {zone} doesn't say where the shop is, so give a name such as Europe/London"
  )
}

test "GMT is refused, since a London shop that wrote it could lose an hour of rest" with scenarios {
  with_tool(() => {
    expect spring_pick_up("GMT") == refused_as_no_place("GMT")
    expect spring_pick_up("Europe/London").stdout.contains("bo would have too little rest")
  })
}

test "UTC is accepted, and its clocks don't change" with scenarios {
  expected = """
    Roster
      2027-03-27  14:00-22:00  sat  bo
      2027-03-28  09:00-17:00  sun  bo  from ann, in ann#1

    Trades: 1 completed, 0 collided, 0 expired
      ann#1 completed at 451.4s
        ann: gives away sun
        bo: picks up sun

    """
  with_tool(() => {
    expect spring_pick_up("UTC") == CommandResult { stdout: expected }
  })
}

test "the hour that the clocks skip isn't rest" with scenarios {
  expected = """
    Roster
      2027-03-23  09:00-17:00  tue  ann
      2027-03-27  14:00-22:00  sat  ann
      2027-03-28  09:00-17:00  sun  bo

    Trades: 0 completed, 0 collided, 0 expired

    Offers that weren't traded
      ann keeps tue
        ann would have too little rest between sun and sat
      bo keeps sun
        tue would fit, but no circle with it was completed

    """
  with_tool(() => {
    expect swap_in("Europe/London", spring_weekend) == CommandResult { stdout: expected }
  })
}

test "a shift that ends in the repeated hour ends the first time round" with scenarios {
  shifts: List<Text> = [
    "tue 2027-10-26 09:00 17:00 ann",
    "sat 2027-10-30 17:30 01:30 ann",
    "sun 2027-10-31 11:30 19:30 bo",
  ]
  expected = """
    Roster
      2027-10-26  09:00-17:00  tue  bo   from ann, in ann#1
      2027-10-30  17:30-01:30  sat  ann
      2027-10-31  11:30-19:30  sun  ann  from bo, in ann#1

    Trades: 1 completed, 0 collided, 0 expired
      ann#1 completed at 7.1s
        ann: tue for sun
        bo: sun for tue

    """
  with_tool(() => {
    expect swap_in("Europe/London", shifts) == CommandResult { stdout: expected }
  })
}

test "the hour that the clocks repeat counts toward weekly minutes" with scenarios {
  shifts: List<Text> = ["tue 2027-10-26 09:00 17:00 ann", "night 2027-10-30 22:00 06:00 bo"]
  expected = """
    Roster
      2027-10-26  09:00-17:00  tue    ann
      2027-10-30  22:00-06:00  night  bo

    Trades: 0 completed, 0 collided, 0 expired

    Offers that weren't traded
      ann keeps tue
        night would put ann over 480 minutes in the week that includes 2027-10-30
      bo keeps night
        tue would fit, but no circle with it was completed

    """
  with_tool(() => {
    expect swap_in("Europe/London", shifts, 480) == CommandResult { stdout: expected }
  })
}

// Liberia's clocks went forward by 44 minutes and 30 seconds.
test "a shift fits a week that has just the minutes that it really lasts" with scenarios {
  (zone, times, minutes) = each(
    ("Europe/London", "2027-03-27 22:00 06:00", 420),
    ("Europe/London", "2027-10-30 22:00 06:00", 540),
    ("Europe/London", "2027-10-30 09:00 09:00", 1500),
    ("Africa/Monrovia", "1972-01-06 22:00 06:00", 436),
  )
  shifts: List<Text> = ["day 2027-01-11 09:00 17:00 ann", "night {times} bo"]
  with_tool(() => {
    expect swap_in(zone, shifts, minutes).stdout.contains("1 completed")
    expect swap_in(zone, shifts, minutes - 1).stdout.contains("night would put ann over")
  })
}

test "half a minute short of rest is too little" with scenarios {
  (start, outcome) = each(("09:44", "too little rest"), ("09:45", "1 completed"))
  shifts: List<Text> = [
    "mon 1972-01-03 09:00 17:00 ann",
    "thu 1972-01-06 14:00 22:00 ann",
    "fri 1972-01-07 {start} 17:00 bo",
  ]
  with_tool(() => {
    expect swap_in("Africa/Monrovia", shifts).stdout.contains(outcome)
  })
}

test "a person can't be listed twice by way of a stray space" with scenarios {
  source = """
    \{"shifts": [
      \{"id": "mon", "date": "2027-01-11", "from": "09:00", "to": "17:00", "holder": "ann"},
      \{"id": "mon2", "date": "2027-01-11", "from": "10:00", "to": "18:00", "holder": "bo "},
      \{"id": "tue", "date": "2027-01-12", "from": "09:00", "to": "17:00", "holder": "bo"}],
     "people": [
      \{"name": "ann", "rest_minutes": 660, "weekly_minutes": 2400,
       "offers": [\{"gives": "mon", "accepts": ["tue"]}]},
      \{"name": "bo", "rest_minutes": 660, "weekly_minutes": 2400,
       "offers": [\{"gives": "tue", "accepts": ["mon"]}]},
      \{"name": "bo ", "rest_minutes": 660, "weekly_minutes": 2400, "offers": []}]}
    """
  with_tool(() => {
    expect run_command("-", input: source)
      == refused(`"shifts[1].holder": can't start or end with a space`)
  })
}

test "an empty shop has an empty roster" with scenarios {
  with_tool(() => {
    expect run_command("-", input: `{"shifts": [], "people": []}`).stdout
      == "Roster\n\nTrades: 0 completed, 0 collided, 0 expired\n"
  })
}

test "the help goes to standard output" with scenarios {
  expected = """
    usage: shift-swaps [options] SCENARIO
    Simulates staff phones that trade shifts in circles and chains, and prints the new roster.
      SCENARIO  the scenario, as JSON, or - for standard input
      --seed N  use this seed in place of the scenario's
      -h, --help

    """
  with_tool(() => {
    for option in ["--help", "-h"] {
      expect run_command(option) == CommandResult { stdout: expected }
    }
  })
}

test "bad input exits with 2" with scenarios {
  with_tool(() => {
    expect run_command("x")
      == CommandResult { exit_code: 2, stderr: "shift-swaps: \"x\": no such file or folder\n" }
    expect run_command("-", input: circle.replace(`["wed"]`, `["thu"]`))
      == CommandResult { exit_code: 2, stderr: "shift-swaps: there's no shift called thu\n" }
    no_room = `"name": "bo", "extra": {"at_most": 0, "accepts": ["mon"]},`
    expect run_command("-", input: circle.replace(`"name": "bo",`, no_room))
      == refused(`"people[1].extra.at_most": must be at least 1`)
    expect run_command("circle --seed soon").exit_code == 2
  })
}

test "a bad withdraw_seconds is refused with exit 2" with scenarios {
  source = circle.replace(`"gives": "mon",`, `"gives": "mon", "withdraw_seconds": -1,`)
  with_tool(() => {
    refused = run_command("-", input: source)
    expect refused.exit_code == 2 and refused.stdout.is_empty()
    expect refused.stderr.contains("withdraw_seconds")
  })
}

test "a shift can't end at 24:00" with scenarios {
  shop = Shop {
    shifts: [Shift { id: "eve", date: "2027-01-12", from: "16:00", to: "24:00", holder: "bo" }],
    people: [Person { name: "bo" }],
  }

  ended = shop.run()
  expect ended.exit_code == 2 and ended.stdout.is_empty() and ended.stderr.contains("shifts[0].to")
}

test "--seed takes the place of the scenario's seed" with scenarios {
  shop = Shop {
    seed: 7,
    shifts: [
      Shift { id: "mon", date: "2027-01-11", holder: "ann" },
      Shift { id: "tue", date: "2027-01-12", holder: "bo" },
      Shift { id: "wed", date: "2027-01-13", holder: "cy" },
      Shift { id: "thu", date: "2027-01-14", holder: "dee" },
    ],
    people: [
      Person { name: "ann", offers: [Offer { gives: "mon", accepts: ["wed"] }] },
      Person { name: "bo", offers: [Offer { gives: "tue", accepts: ["thu"] }] },
      Person { name: "cy", offers: [Offer { gives: "wed", accepts: ["tue"] }] },
      Person { name: "dee", offers: [Offer { gives: "thu", accepts: ["mon"] }] },
    ],
  }

  expected = """
    Roster
      2027-01-11  09:00-17:00  mon  dee  from ann, in ann#1
      2027-01-12  09:00-17:00  tue  cy   from bo, in ann#1
      2027-01-13  09:00-17:00  wed  ann  from cy, in ann#1
      2027-01-14  09:00-17:00  thu  bo   from dee, in ann#1

    Trades: 1 completed, 0 collided, 0 expired
      ann#1 completed at 8.8s
        ann: mon for wed
        cy: wed for tue
        bo: tue for thu
        dee: thu for mon

    """
  with_tool(() => {
    write_file("shop.json", shop.to_json())
    expect run_command("shop.json --seed 2") == CommandResult { stdout: expected }
  })
}
