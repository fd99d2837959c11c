// Whole runs with give-aways and extra shifts, from the scenario to the report.
import ./runs { no_delay, person, report_for, shift }

const gives_away_mon = `"offers": [{"gives": "mon", "give_away": true}]`

const gives_away_both =
  `"offers": [{"gives": "mon", "give_away": true}, {"gives": "tue", "give_away": true}]`

const picks_up_mon = `"extra": {"at_most": 1, "accepts": ["mon"]}`

test "a shift that's given away is picked up, once half of the trading time has passed" {
  text = report_for(
    [shift("mon", 11, "ann"), shift("tue", 12, "ann")],
    [
      person("ann", gives_away_mon),
      person("bo", `"extra": {"at_most": 2, "days": ["2027-01-11", "2027-01-12"]}`),
    ],
  )
  expect text == """
    Roster
      2027-01-11  09:00-17:00  mon  bo   from ann, in ann#1
      2027-01-12  09:00-17:00  tue  ann

    Trades: 1 completed, 0 collided, 0 expired
      ann#1 completed at 451.4s
        ann: gives away mon
        bo: picks up mon

    """
}

test "a chain of four is proposed from its middle, and printed from its give-away" {
  shifts = [shift("mon", 11, "ann"), shift("tue", 12, "bo"), shift("wed", 13, "cy")]
  people = [
    person("bo", `"offers": [{"gives": "tue", "days": ["2027-01-11"]}]`),
    person("dee", `"extra": {"at_most": 1, "accepts": ["wed"]}`),
    person("ann", gives_away_mon),
    person("cy", `"offers": [{"gives": "wed", "accepts": ["tue"]}]`),
  ]
  text = report_for(shifts, people, no_delay + `"trading_seconds": 600,`)
  expect text == """
    Roster
      2027-01-11  09:00-17:00  mon  bo   from ann, in bo#1
      2027-01-12  09:00-17:00  tue  cy   from bo, in bo#1
      2027-01-13  09:00-17:00  wed  dee  from cy, in bo#1

    Trades: 1 completed, 0 collided, 0 expired
      bo#1 completed at 301.4s
        ann: gives away mon
        bo: tue for mon
        cy: wed for tue
        dee: picks up wed

    """
}

test "a circle goes before a chain" {
  text = report_for(
    [shift("mon", 11, "ann"), shift("tue", 12, "bo")],
    [
      person("ann", `"offers": [{"gives": "mon", "days": ["2027-01-12"], "give_away": true}]`),
      person("bo", `"offers": [{"gives": "tue", "accepts": ["mon"]}]`),
      person("cy", picks_up_mon),
    ],
  )
  expect text == """
    Roster
      2027-01-11  09:00-17:00  mon  bo   from ann, in ann#1
      2027-01-12  09:00-17:00  tue  ann  from bo, in ann#1

    Trades: 1 completed, 0 collided, 0 expired
      ann#1 completed at 6.4s
        ann: mon for tue
        bo: tue for mon

    """
}

test "a give-away has to be completed before its minutes go to an extra shift" {
  text = report_for(
    [shift("mon", 11, "ann"), shift("wed", 13, "bo")],
    [
      person("bo", `"offers": [{"gives": "wed", "give_away": true}],` + picks_up_mon, 480),
      person("ann", gives_away_mon),
      person("cy", `"extra": {"at_most": 1, "accepts": ["wed"]}`),
    ],
  )
  expect text == """
    Roster
      2027-01-11  09:00-17:00  mon  bo  from ann, in bo#2
      2027-01-13  09:00-17:00  wed  cy  from bo, in bo#1

    Trades: 2 completed, 0 collided, 0 expired
      bo#1 completed at 451.4s
        bo: gives away wed
        cy: picks up wed
      bo#2 completed at 456.4s
        ann: gives away mon
        bo: picks up mon

    """
}

test "a pending pick-up is named when it leaves no room for another" {
  text = report_for(
    [shift("mon", 11, "ann"), shift("tue", 12, "ann")],
    [
      person("ann", gives_away_both),
      person("cy", `"extra": {"at_most": 1, "accepts": ["tue", "mon"]}`),
    ],
  )
  expect text.contains(
    "ann#2 collided at 451.4s: cy has no room for another extra shift, counting the pending ann#1\n"
  )
  expect text.contains("1 completed, 1 collided")
}

test "a phone picks up as many as it may in one turn, best first, after its offered shifts" {
  shifts = [shift("mon", 11, "ann"), shift("tue", 12, "ann"), shift("fri", 15, "bo")]
  text = report_for(shifts, [
    person(
      "bo",
      `"extra": {"at_most": 2, "accepts": ["tue", "mon"]}, "offers": [{"gives": "fri", "give_away": true}]`,
    ),
    person("ann", gives_away_both + `, "extra": {"at_most": 1, "accepts": ["fri"]}`),
  ])
  expect text.ends_with("""
    Trades: 3 completed, 0 collided, 0 expired
      bo#1 completed at 451.4s
        bo: gives away fri
        ann: picks up fri
      bo#2 completed at 451.4s
        ann: gives away tue
        bo: picks up tue
      bo#3 completed at 451.4s
        ann: gives away mon
        bo: picks up mon

    """)
}

test "someone with room for one shift takes their best choice, and the other is kept" {
  text = report_for(
    [shift("mon", 11, "ann"), shift("tue", 12, "ann")],
    [
      person("bo", `"extra": {"at_most": 1, "accepts": ["tue"], "days": ["2027-01-11"]}`),
      person("ann", gives_away_both),
    ],
  )
  expect text == """
    Roster
      2027-01-11  09:00-17:00  mon  ann
      2027-01-12  09:00-17:00  tue  bo   from ann, in bo#1

    Trades: 1 completed, 0 collided, 0 expired
      bo#1 completed at 451.4s
        ann: gives away tue
        bo: picks up tue

    Offers that weren't traded
      ann keeps mon
        bo has no room for another extra shift

    """
}

test "a chain expires as a circle does" {
  text = report_for(
    [shift("mon", 11, "ann")],
    [
      person("ann", gives_away_mon),
      person("bo", picks_up_mon + `, "outages": [{"kind": "crash", "from_seconds": 400}]`),
    ],
  )
  expect text == """
    Roster
      2027-01-11  09:00-17:00  mon  ann

    Trades: 0 completed, 0 collided, 1 expired
      ann#1 expired at 515.0s: the store didn't hear from bo between 451.4s and 511.4s; down in that time: bo
        ann: gives away mon
        bo: picks up mon

    Offers that weren't traded
      ann keeps mon
        bo could pick up mon, but no chain with it was completed

    """
}

test "an offer that's left has lines for its list, then its days, and then those who'd pick it up" {
  shifts = [
    shift("sun", 10, "cy", "15:00", "23:00"),
    shift("mon", 11, "ann", skill: "keys"),
    shift("tue-early", 12, "bo", "06:00", "14:00"),
    shift("tue-late", 12, "cy", "14:00", "22:00"),
    shift("wed", 13, "cy", skill: "bakery"),
    shift("thu", 14, "bo"),
    shift("fri", 15, "dee"),
  ]
  people = [
    person(
      "ann",
      `"skills": ["keys"], "offers": [{"gives": "mon", "accepts": ["thu"],`
        + `"days": ["2027-01-13", "2027-01-15", "2027-01-12"], "give_away": true}]`,
    ),
    person("bo", `"offers": [{"gives": "tue-early", "give_away": true}],` + picks_up_mon),
    person(
      "cy",
      `"skills": ["keys", "bakery"], "offers": [{"gives": "wed", "accepts": ["fri"]}],`
        + `"extra": {"at_most": 1, "days": ["2027-01-11"]}`,
    ),
    person("dee", `"skills": ["keys"],` + picks_up_mon, 900),
    person("eve", `"skills": ["bakery"], "extra": {"at_most": 1, "accepts": ["wed"]}`),
  ]
  text = report_for(shifts, people, settings: "")
  expect text == """
    Roster
      2027-01-10  15:00-23:00  sun        cy
      2027-01-11  09:00-17:00  mon        ann
      2027-01-12  06:00-14:00  tue-early  bo
      2027-01-12  14:00-22:00  tue-late   cy
      2027-01-13  09:00-17:00  wed        cy
      2027-01-14  09:00-17:00  thu        bo
      2027-01-15  09:00-17:00  fri        dee

    Trades: 0 completed, 0 collided, 0 expired

    Offers that weren't traded
      ann keeps mon
        bo doesn't offer thu
        ann lacks the skill bakery for wed
        no colleague offers a shift on 2027-01-15
        tue-early would fit, but no circle with it was completed
        bo lacks the skill keys for mon
        cy would have too little rest between mon and sun
        mon would put dee over 900 minutes in the week that includes 2027-01-11
      bo keeps tue-early
        nobody wants tue-early as an extra shift
      cy keeps wed
        dee doesn't offer fri

    """
}

test "my own extra doesn't cover the shift that I give away" {
  extra = `, "extra": {"at_most": 1, "days": ["2027-01-11"]}`
  expect report_for([shift("mon", 11, "ann")], [person("ann", gives_away_mon + extra)])
    .ends_with("  ann keeps mon\n    nobody wants mon as an extra shift\n")
}
