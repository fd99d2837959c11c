// Whole runs in which offers are withdrawn, from the scenario to the report.
import server/scenarios
import ./runs { Extra, Offer, Person, Shift, Shop, no_delay, offline, person, report_for, shift }

// Ann would swap mon for bo's tue. With no delay, she proposes that at 6.4s. Each one's offer gets
// these further fields.
fn swap_report(anns: Str = "", bos: Str = "", settings: Str = no_delay) -> Text {
  report_for(
    [shift("mon", 11, "ann"), shift("tue", 12, "bo")],
    [
      person("ann", `"offers": [{` + anns + `"gives": "mon", "accepts": ["tue"]}]`),
      person("bo", `"offers": [{` + bos + `"gives": "tue", "accepts": ["mon"]}]`),
    ],
    settings,
  )
}

test "a phone proposes nothing with a withdrawn offer" {
  text = swap_report(anns: `"withdraw_seconds": 6,`)
  expect text == """
    Roster
      2027-01-11  09:00-17:00  mon  ann
      2027-01-12  09:00-17:00  tue  bo

    Trades: 0 completed, 0 collided, 0 expired

    Offers that weren't traded
      ann keeps mon
        withdrawn at 6.0s
      bo keeps tue
        ann doesn't offer mon

    """
}

test "a colleague who hasn't heard of the withdrawal collides with it" {
  text = swap_report(bos: `"withdraw_seconds": 6,`)
  expect text == """
    Roster
      2027-01-11  09:00-17:00  mon  ann
      2027-01-12  09:00-17:00  tue  bo

    Trades: 0 completed, 1 collided, 0 expired
      ann#1 collided at 6.4s: bo had withdrawn the offer of tue
        ann: mon for tue
        bo: tue for mon

    Offers that weren't traded
      ann keeps mon
        bo doesn't offer tue
      bo keeps tue
        withdrawn at 6.0s

    """
}

test "a withdrawal does nothing once the shift has changed hands" {
  text = swap_report(bos: `"withdraw_seconds": 100,`)
  expect text == """
    Roster
      2027-01-11  09:00-17:00  mon  bo   from ann, in ann#1
      2027-01-12  09:00-17:00  tue  ann  from bo, in ann#1

    Trades: 1 completed, 0 collided, 0 expired
      ann#1 completed at 6.4s
        ann: mon for tue
        bo: tue for mon

    """
}

test "a give-away that's withdrawn during a crash is off, and the other offer stands" {
  text = report_for(
    [shift("mon", 11, "ann"), shift("tue", 12, "ann")],
    [
      person(
        "ann",
        `"offers": [{"gives": "mon", "give_away": true, "withdraw_seconds": 300},`
          + `{"gives": "tue", "give_away": true}],`
          + `"outages": [{"kind": "crash", "from_seconds": 200, "until_seconds": 400}]`,
      ),
      person("bo", `"offers": [], "extra": {"at_most": 2, "accepts": ["mon", "tue"]}`),
    ],
  )
  expect text == """
    Roster
      2027-01-11  09:00-17:00  mon  ann
      2027-01-12  09:00-17:00  tue  bo   from ann, in ann#1

    Trades: 1 completed, 0 collided, 0 expired
      ann#1 completed at 451.4s
        ann: gives away tue
        bo: picks up tue

    Offers that weren't traded
      ann keeps mon
        withdrawn at 300.0s

    """
}

test "a withdrawn shift isn't offered on its day, and its owner's extra stands" {
  text = report_for(
    [shift("mon", 11, "ann"), shift("tue", 12, "bo"), shift("wed", 13, "ann")],
    [
      person(
        "ann",
        `"offers": [{"gives": "mon", "days": ["2027-01-12"]}, {"gives": "wed", "give_away": true}]`,
      ),
      person(
        "bo",
        `"offers": [{"gives": "tue", "days": ["2027-01-11"], "withdraw_seconds": 0}],`
          + `"extra": {"at_most": 1, "accepts": ["wed"]}`,
      ),
    ],
  )
  expect text == """
    Roster
      2027-01-11  09:00-17:00  mon  ann
      2027-01-12  09:00-17:00  tue  bo
      2027-01-13  09:00-17:00  wed  bo   from ann, in ann#1

    Trades: 1 completed, 0 collided, 0 expired
      ann#1 completed at 451.4s
        ann: gives away wed
        bo: picks up wed

    Offers that weren't traded
      ann keeps mon
        no colleague offers a shift on 2027-01-12
      bo keeps tue
        withdrawn at 0.0s

    """
}

test "a withdrawal counts until the end of the settling time, and not at it" {
  text = report_for(
    [shift("mon", 11, "ann"), shift("tue", 12, "bo"), shift("wed", 13, "cy")],
    [
      person("ann", `"offers": [{"gives": "mon", "accepts": ["tue"], "withdraw_seconds": 1799}]`),
      person("bo", `"offers": [{"gives": "tue", "accepts": ["wed"], "withdraw_seconds": 1800}]`),
      person("cy", `"offers": []`),
    ],
  )
  expect text == """
    Roster
      2027-01-11  09:00-17:00  mon  ann
      2027-01-12  09:00-17:00  tue  bo
      2027-01-13  09:00-17:00  wed  cy

    Trades: 0 completed, 0 collided, 0 expired

    Offers that weren't traded
      ann keeps mon
        withdrawn at 1799.0s
      bo keeps tue
        cy doesn't offer wed

    """
}

test "a trade that was agreed to is called off if the store hasn't completed it" {
  late_store =
    no_delay + `"store_outages": [{"kind": "crash", "from_seconds": 0, "until_seconds": 50}],`
  text = swap_report(`"withdraw_seconds": 7,`, `"withdraw_seconds": 7,`, late_store)
  expect text.contains("ann#1 collided at 51.4s: ann had withdrawn the offer of mon")
  expect swap_report(settings: late_store).contains("ann#1 completed at 5")
}

test "an offer is withdrawn even if its trade is left undecided" {
  no_store = no_delay + `"store_outages": [{"kind": "crash", "from_seconds": 0}],`
  text = swap_report(bos: `"withdraw_seconds": 7,`, settings: no_store)
  expect text.contains("ann#1 was undecided")
  expect text.ends_with("  bo keeps tue\n    withdrawn at 7.0s\n")
}

test "a give-away that only an offline phone knew of is called off" {
  text = report_for(
    [shift("mon", 11, "ann")],
    [
      person(
        "ann",
        `"offers": [{"gives": "mon", "give_away": true, "withdraw_seconds": 500}],`
          + `"outages": [{"kind": "offline", "from_seconds": 100, "until_seconds": 1500}]`,
      ),
      person("bo", `"extra": {"at_most": 1, "accepts": ["mon"]}`),
    ],
  )
  expect text == """
    Roster
      2027-01-11  09:00-17:00  mon  ann

    Trades: 0 completed, 1 collided, 0 expired
      ann#1 collided at 1501.4s: ann had withdrawn the offer of mon
        ann: gives away mon
        bo: picks up mon

    Offers that weren't traded
      ann keeps mon
        withdrawn at 500.0s

    """
}

fn store_offline_until(seconds: Int) -> Text {
  outage = "\{\"kind\": \"offline\", \"from_seconds\": 5, \"until_seconds\": {seconds}}"
  "{no_delay} \"store_outages\": [{outage}],"
}

test "a member who didn't propose the trade can call it off too" {
  text = swap_report(bos: `"withdraw_seconds": 10,`, settings: store_offline_until(400))
  expect text == """
    Roster
      2027-01-11  09:00-17:00  mon  ann
      2027-01-12  09:00-17:00  tue  bo

    Trades: 0 completed, 1 collided, 0 expired
      ann#1 collided at 404.1s: bo had withdrawn the offer of tue
        ann: mon for tue
        bo: tue for mon

    Offers that weren't traded
      ann keeps mon
        bo doesn't offer tue
      bo keeps tue
        withdrawn at 10.0s

    """
}

test "a withdrawal during a crash calls the trade off once the phone is back" {
  text = report_for(
    [shift("mon", 11, "ann"), shift("tue", 12, "bo")],
    [
      person(
        "ann",
        `"offers": [{"gives": "mon", "accepts": ["tue"], "withdraw_seconds": 20}],`
          + `"outages": [{"kind": "crash", "from_seconds": 7, "until_seconds": 100}]`,
      ),
      person("bo", `"offers": [{"gives": "tue", "accepts": ["mon"]}]`),
    ],
    store_offline_until(50),
  )
  expect text == """
    Roster
      2027-01-11  09:00-17:00  mon  ann
      2027-01-12  09:00-17:00  tue  bo

    Trades: 0 completed, 1 collided, 0 expired
      ann#1 collided at 101.4s: ann had withdrawn the offer of mon
        ann: mon for tue
        bo: tue for mon

    Offers that weren't traded
      ann keeps mon
        withdrawn at 20.0s
      bo keeps tue
        ann doesn't offer mon

    """
}

test "a withdrawal that came too late is reported, unless it was after the completion" {
  slow = `"network": {"min_delay_ms": 1000, "max_delay_ms": 1000},`
  text = swap_report(`"withdraw_seconds": 7,`, `"withdraw_seconds": 9,`, slow)
  expect text == """
    Roster
      2027-01-11  09:00-17:00  mon  bo   from ann, in ann#1
      2027-01-12  09:00-17:00  tue  ann  from bo, in ann#1

    Trades: 1 completed, 0 collided, 0 expired
      ann#1 completed at 8.4s
        ann: mon for tue; withdrawn too late, at 7.0s
        bo: tue for mon

    """
}

// The delays are random here, so ann#2's time depends on every draw that was made before it.
test "calling a trade off takes as many of the network's draws as a reminder does" with scenarios {
  shop = Shop {
    store_outages: [offline(from: 0, until: 100)],
    shifts: [
      Shift { id: "mon", date: "2027-01-11", holder: "ann" },
      Shift { id: "tue", date: "2027-01-12", holder: "bo" },
      Shift { id: "wed", date: "2027-01-13", holder: "bo" },
    ],
    people: [
      Person {
        name: "ann",
        offers: [Offer { gives: "mon", accepts: ["tue"], withdraw_seconds: 30 }],
        extra: Extra { at_most: 1, accepts: ["wed"] },
      },
      Person {
        name: "bo",
        offers: [Offer { gives: "tue", accepts: ["mon"] }, Offer { gives: "wed", give_away: true }],
      },
    ],
  }

  expect shop.report() == """
    Roster
      2027-01-11  09:00-17:00  mon  ann
      2027-01-12  09:00-17:00  tue  bo
      2027-01-13  09:00-17:00  wed  ann  from bo, in ann#2

    Trades: 1 completed, 1 collided, 0 expired
      ann#1 collided at 101.7s: ann had withdrawn the offer of mon
        ann: mon for tue
        bo: tue for mon
      ann#2 completed at 451.6s
        bo: gives away wed
        ann: picks up wed

    Offers that weren't traded
      ann keeps mon
        withdrawn at 30.0s
      bo keeps tue
        ann doesn't offer mon

    """
}
