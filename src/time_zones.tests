// Whole runs in a shop with a time zone: which zones are accepted, and what their clock changes do
// to rest and weekly minutes. clock_changes.tests does that for generated shifts.
import server/scenarios { CommandResult }
import ./runs { Extra, Offer, Person, Shift, Shop, delay_ms, refused }

// ann offers the first shift for the last, and bo the last for the first.
fn first_for_last(time_zone: Str, shifts: [Shift]) -> Shop {
  (first, last) = (shifts[0].id, shifts[shifts.size - 1].id)
  Shop {
    time_zone,
    shifts,
    people: [
      Person { name: "ann", offers: [Offer { gives: first, accepts: [last] }] },
      Person { name: "bo", offers: [Offer { gives: last, accepts: [first] }] },
    ],
  }
}

// London's clocks go forward between sat and sun.
const spring_weekend: List<Shift> = [
  Shift { id: "tue", date: "2027-03-23", holder: "ann" },
  Shift { id: "sat", date: "2027-03-27", from: "14:00", to: "22:00", holder: "ann" },
  Shift { id: "sun", date: "2027-03-28", holder: "bo" },
]

test "the hour that the clocks skip isn't rest" with scenarios {
  expect first_for_last("Europe/London", spring_weekend).report() == """
    Roster
      2027-03-23  09:00-17:00  tue  ann
      2027-03-27  14:00-22:00  sat  ann
      2027-03-28  09:00-17:00  sun  bo

    Trades: 0 completed, 0 collided, 0 expired

    Offers that weren't traded
      ann keeps tue
        ann would have too little rest between sun and sat
      bo keeps sun
        tue would fit, but no circle with it was completed

    """
}

test "the hour that the clocks repeat counts toward weekly minutes" with scenarios {
  var shop = first_for_last("Europe/London", [
    Shift { id: "tue", date: "2027-10-26", holder: "ann" },
    Shift { id: "night", date: "2027-10-30", from: "22:00", to: "06:00", holder: "bo" },
  ])
  shop.person("ann").weekly_minutes = 480
  expect shop.report() == """
    Roster
      2027-10-26  09:00-17:00  tue    ann
      2027-10-30  22:00-06:00  night  bo

    Trades: 0 completed, 0 collided, 0 expired

    Offers that weren't traded
      ann keeps tue
        night would put ann over 480 minutes in the week that includes 2027-10-30
      bo keeps night
        tue would fit, but no circle with it was completed

    """
}

test "a shift that ends in the repeated hour ends the first time round" with scenarios {
  shop = first_for_last("Europe/London", [
    Shift { id: "tue", date: "2027-10-26", holder: "ann" },
    Shift { id: "sat", date: "2027-10-30", from: "17:30", to: "01:30", holder: "ann" },
    Shift { id: "sun", date: "2027-10-31", from: "11:30", to: "19:30", holder: "bo" },
  ])
  expect shop.report() == """
    Roster
      2027-10-26  09:00-17:00  tue  bo   from ann, in ann#1
      2027-10-30  17:30-01:30  sat  ann
      2027-10-31  11:30-19:30  sun  ann  from bo, in ann#1

    Trades: 1 completed, 0 collided, 0 expired
      ann#1 completed at 7.1s
        ann: tue for sun
        bo: sun for tue

    """
}

test "a shift can't start or end at a time that the clock skips" with scenarios {
  (date, from, to, verb) =
    each(("2027-03-27", "14:00", "01:30", "ends"), ("2027-03-28", "01:00", "06:00", "starts"))
  shop = first_for_last("Europe/London", [
    Shift { id: "tue", date: "2027-03-23", holder: "ann" },
    Shift { id: "stocktake", date, from, to, holder: "ann" },
    Shift { id: "sun", date: "2027-03-28", holder: "bo" },
  ])
  expect shop.run() == refused("the shift stocktake {verb} at a time that the clock skips")
}

// Liberia's clocks went forward by 44 minutes and 30 seconds.
test "a shift fits a week that has just the minutes that it really lasts" with scenarios {
  (zone, date, from, to, minutes) = each(
    ("Europe/London", "2027-03-27", "22:00", "06:00", 420),
    ("Europe/London", "2027-10-30", "22:00", "06:00", 540),
    ("Europe/London", "2027-10-30", "09:00", "09:00", 1500),
    ("Africa/Monrovia", "1972-01-06", "22:00", "06:00", 436),
  )
  var shop = first_for_last(zone, [
    Shift { id: "day", date: "2027-01-11", holder: "ann" },
    Shift { id: "night", date, from, to, holder: "bo" },
  ])
  shop.person("ann").weekly_minutes = minutes
  expect shop.report().contains("1 completed")

  shop.person("ann").weekly_minutes = minutes - 1
  expect shop.report().contains("night would put ann over")
}

test "half a minute short of rest is too little" with scenarios {
  (start, outcome) = each(("09:44", "too little rest"), ("09:45", "1 completed"))
  shop = first_for_last("Africa/Monrovia", [
    Shift { id: "mon", date: "1972-01-03", holder: "ann" },
    Shift { id: "thu", date: "1972-01-06", from: "14:00", to: "22:00", holder: "ann" },
    Shift { id: "fri", date: "1972-01-07", from: start, to: "17:00", holder: "bo" },
  ])
  expect shop.report().contains(outcome)
}

fn refused_as_no_place(zone: Str) -> CommandResult {
  refused(
    "the time zone {zone} doesn't say where the shop is, so give a name such as Europe/London"
  )
}

test "an unknown time zone is refused, and so is a name for the machine's own" with scenarios {
  for zone in ["Europe/Londres", "europe/london", "/etc/localtime"] {
    expect first_for_last(zone, spring_weekend).run()
      == refused("there's no time zone called {zone}")
  }

  for zone in ["", "localtime", "utc"] {
    expect first_for_last(zone, spring_weekend).run() == refused_as_no_place(zone)
  }
}

// bo works until 22:00 before London's clocks go forward, and would pick up 09:00 the next day.
fn spring_pick_up(time_zone: Str) -> Shop {
  Shop {
    time_zone,
    network: delay_ms(0),
    shifts: [
      Shift { id: "sat", date: "2027-03-27", from: "14:00", to: "22:00", holder: "bo" },
      Shift { id: "sun", date: "2027-03-28", holder: "ann" },
    ],
    people: [
      Person { name: "ann", offers: [Offer { gives: "sun", give_away: true }] },
      Person { name: "bo", extra: Extra { at_most: 1, accepts: ["sun"] } },
    ],
  }
}

test "GMT is refused, since a London shop that wrote it could lose an hour of rest" with scenarios {
  expect spring_pick_up("GMT").run() == refused_as_no_place("GMT")
  expect spring_pick_up("Europe/London").report().contains("bo would have too little rest")
}

test "UTC is accepted, and its clocks don't change" with scenarios {
  expect spring_pick_up("UTC").report() == """
    Roster
      2027-03-27  14:00-22:00  sat  bo
      2027-03-28  09:00-17:00  sun  bo  from ann, in ann#1

    Trades: 1 completed, 0 collided, 0 expired
      ann#1 completed at 451.4s
        ann: gives away sun
        bo: picks up sun

    """
}
