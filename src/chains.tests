// Whole runs with give-aways and extra shifts, from the scenario to the report.
import ./report
import ./scenario
import ./simulation

// A shift in the week of Monday 2027-01-11.
fn shift(
  id: Str,
  day: Int,
  holder: Str,
  from: Str = "09:00",
  to: Str = "17:00",
  skill: Str = "",
) -> Text {
  """
    \{"id": "{id}", "date": "2027-01-{day}", "from": "{from}", "to": "{to}", "holder": "{holder}",
     "skills": [{if skill.is_empty() { "" } else { "\"{skill}\"" }}]}
    """
}

fn person(name: Str, fields: Str, weekly_minutes: Int = 2400) -> Text {
  "\{\"name\": \"{name}\", \"rest_minutes\": 660, \"weekly_minutes\": {weekly_minutes}, {fields}}"
}

const no_delay = `"network": {"min_delay_ms": 0, "max_delay_ms": 0},`
const gives_away_mon = `"offers": [{"gives": "mon", "give_away": true}]`

const gives_away_both =
  `"offers": [{"gives": "mon", "give_away": true}, {"gives": "tue", "give_away": true}]`

const picks_up_mon = `"extra": {"at_most": 1, "accepts": ["mon"]}`

fn report_for(shifts: [Text], people: [Text], settings: Str = no_delay) -> Text {
  shop = scenario.parse(
    "\{{settings} \"shifts\": [{shifts.join(",")}], \"people\": [{people.join(",")}]}"
  )
  report.render(shop, simulation.run(shop))
}

test "a shift that's given away is picked up, once half of the trading time has passed" {
  text = report_for(
    [shift("mon", 11, "ann"), shift("tue", 12, "ann")],
    [
      person("ann", gives_away_mon),
      person("bo", `"extra": {"at_most": 2, "days": ["2027-01-11", "2027-01-12"]}`),
    ],
  )
  expect text == """
    Roster
      2027-01-11  09:00-17:00  mon  bo   from ann, in ann#1
      2027-01-12  09:00-17:00  tue  ann

    Trades: 1 completed, 0 collided, 0 expired
      ann#1 completed at 451.4s
        ann: gives away mon
        bo: picks up mon

    """
}

test "a chain of four is proposed from its middle, and printed from its give-away" {
  shifts = [shift("mon", 11, "ann"), shift("tue", 12, "bo"), shift("wed", 13, "cy")]
  people = [
    person("bo", `"offers": [{"gives": "tue", "days": ["2027-01-11"]}]`),
    person("dee", `"extra": {"at_most": 1, "accepts": ["wed"]}`),
    person("ann", gives_away_mon),
    person("cy", `"offers": [{"gives": "wed", "accepts": ["tue"]}]`),
  ]
  text = report_for(shifts, people, no_delay + `"trading_seconds": 600,`)
  expect text == """
    Roster
      2027-01-11  09:00-17:00  mon  bo   from ann, in bo#1
      2027-01-12  09:00-17:00  tue  cy   from bo, in bo#1
      2027-01-13  09:00-17:00  wed  dee  from cy, in bo#1

    Trades: 1 completed, 0 collided, 0 expired
      bo#1 completed at 301.4s
        ann: gives away mon
        bo: tue for mon
        cy: wed for tue
        dee: picks up wed

    """
}

test "a circle goes before a chain" {
  text = report_for(
    [shift("mon", 11, "ann"), shift("tue", 12, "bo")],
    [
      person("ann", `"offers": [{"gives": "mon", "days": ["2027-01-12"], "give_away": true}]`),
      person("bo", `"offers": [{"gives": "tue", "accepts": ["mon"]}]`),
      person("cy", picks_up_mon),
    ],
  )
  expect text == """
    Roster
      2027-01-11  09:00-17:00  mon  bo   from ann, in ann#1
      2027-01-12  09:00-17:00  tue  ann  from bo, in ann#1

    Trades: 1 completed, 0 collided, 0 expired
      ann#1 completed at 6.4s
        ann: mon for tue
        bo: tue for mon

    """
}

test "a give-away has to be completed before its minutes go to an extra shift" {
  text = report_for(
    [shift("mon", 11, "ann"), shift("wed", 13, "bo")],
    [
      person("bo", `"offers": [{"gives": "wed", "give_away": true}],` + picks_up_mon, 480),
      person("ann", gives_away_mon),
      person("cy", `"extra": {"at_most": 1, "accepts": ["wed"]}`),
    ],
  )
  expect text == """
    Roster
      2027-01-11  09:00-17:00  mon  bo  from ann, in bo#2
      2027-01-13  09:00-17:00  wed  cy  from bo, in bo#1

    Trades: 2 completed, 0 collided, 0 expired
      bo#1 completed at 451.4s
        bo: gives away wed
        cy: picks up wed
      bo#2 completed at 456.4s
        ann: gives away mon
        bo: picks up mon

    """
}

test "a pending pick-up is named when it leaves no room for another" {
  text = report_for(
    [shift("mon", 11, "ann"), shift("tue", 12, "ann")],
    [
      person("ann", gives_away_both),
      person("cy", `"extra": {"at_most": 1, "accepts": ["tue", "mon"]}`),
    ],
  )
  expect text.contains(
    "ann#2 collided at 451.4s: cy has no room for another extra shift, counting the pending ann#1\n"
  )
  expect text.contains("1 completed, 1 collided")
}

test "a phone picks up as many as it may in one turn, best first, after its offered shifts" {
  shifts = [shift("mon", 11, "ann"), shift("tue", 12, "ann"), shift("fri", 15, "bo")]
  text = report_for(shifts, [
    person(
      "bo",
      `"extra": {"at_most": 2, "accepts": ["tue", "mon"]}, "offers": [{"gives": "fri", "give_away": true}]`,
    ),
    person("ann", gives_away_both + `, "extra": {"at_most": 1, "accepts": ["fri"]}`),
  ])
  expect text.ends_with("""
    Trades: 3 completed, 0 collided, 0 expired
      bo#1 completed at 451.4s
        bo: gives away fri
        ann: picks up fri
      bo#2 completed at 451.4s
        ann: gives away tue
        bo: picks up tue
      bo#3 completed at 451.4s
        ann: gives away mon
        bo: picks up mon

    """)
}
