// Whole runs with give-aways and extra shifts, from the scenario to the report.
import server/scenarios
import ./runs { Extra, Offer, Person, Shift, Shop, crash, delay_ms }

test "a shift that's given away is picked up, once half of the trading time has passed"
    with scenarios {
  shop = Shop {
    network: delay_ms(0),
    shifts: [
      Shift { id: "mon", date: "2027-01-11", holder: "ann" },
      Shift { id: "tue", date: "2027-01-12", holder: "ann" },
    ],
    people: [
      Person { name: "ann", offers: [Offer { gives: "mon", give_away: true }] },
      Person { name: "bo", extra: Extra { at_most: 2, days: ["2027-01-11", "2027-01-12"] } },
    ],
  }

  expect shop.report() == """
    Roster
      2027-01-11  09:00-17:00  mon  bo   from ann, in ann#1
      2027-01-12  09:00-17:00  tue  ann

    Trades: 1 completed, 0 collided, 0 expired
      ann#1 completed at 451.4s
        ann: gives away mon
        bo: picks up mon

    """
}

test "a chain of four is proposed from its middle, and printed from its give-away" with scenarios {
  shop = Shop {
    network: delay_ms(0),
    trading_seconds: 600,
    shifts: [
      Shift { id: "mon", date: "2027-01-11", holder: "ann" },
      Shift { id: "tue", date: "2027-01-12", holder: "bo" },
      Shift { id: "wed", date: "2027-01-13", holder: "cy" },
    ],
    people: [
      Person { name: "bo", offers: [Offer { gives: "tue", days: ["2027-01-11"] }] },
      Person { name: "dee", extra: Extra { at_most: 1, accepts: ["wed"] } },
      Person { name: "ann", offers: [Offer { gives: "mon", give_away: true }] },
      Person { name: "cy", offers: [Offer { gives: "wed", accepts: ["tue"] }] },
    ],
  }

  expect shop.report() == """
    Roster
      2027-01-11  09:00-17:00  mon  bo   from ann, in bo#1
      2027-01-12  09:00-17:00  tue  cy   from bo, in bo#1
      2027-01-13  09:00-17:00  wed  dee  from cy, in bo#1

    Trades: 1 completed, 0 collided, 0 expired
      bo#1 completed at 301.4s
        ann: gives away mon
        bo: tue for mon
        cy: wed for tue
        dee: picks up wed

    """
}

test "a circle goes before a chain" with scenarios {
  shop = Shop {
    network: delay_ms(0),
    shifts: [
      Shift { id: "mon", date: "2027-01-11", holder: "ann" },
      Shift { id: "tue", date: "2027-01-12", holder: "bo" },
    ],
    people: [
      Person {
        name: "ann",
        offers: [Offer { gives: "mon", days: ["2027-01-12"], give_away: true }],
      },
      Person { name: "bo", offers: [Offer { gives: "tue", accepts: ["mon"] }] },
      Person { name: "cy", extra: Extra { at_most: 1, accepts: ["mon"] } },
    ],
  }

  expect shop.report() == """
    Roster
      2027-01-11  09:00-17:00  mon  bo   from ann, in ann#1
      2027-01-12  09:00-17:00  tue  ann  from bo, in ann#1

    Trades: 1 completed, 0 collided, 0 expired
      ann#1 completed at 6.4s
        ann: mon for tue
        bo: tue for mon

    """
}

test "a give-away has to be completed before its minutes go to an extra shift" with scenarios {
  shop = Shop {
    network: delay_ms(0),
    shifts: [
      Shift { id: "mon", date: "2027-01-11", holder: "ann" },
      Shift { id: "wed", date: "2027-01-13", holder: "bo" },
    ],
    people: [
      Person {
        name: "bo",
        weekly_minutes: 480,
        offers: [Offer { gives: "wed", give_away: true }],
        extra: Extra { at_most: 1, accepts: ["mon"] },
      },
      Person { name: "ann", offers: [Offer { gives: "mon", give_away: true }] },
      Person { name: "cy", extra: Extra { at_most: 1, accepts: ["wed"] } },
    ],
  }

  expect shop.report() == """
    Roster
      2027-01-11  09:00-17:00  mon  bo  from ann, in bo#2
      2027-01-13  09:00-17:00  wed  cy  from bo, in bo#1

    Trades: 2 completed, 0 collided, 0 expired
      bo#1 completed at 451.4s
        bo: gives away wed
        cy: picks up wed
      bo#2 completed at 456.4s
        ann: gives away mon
        bo: picks up mon

    """
}

test "a pending pick-up is named when it leaves no room for another" with scenarios {
  shop = Shop {
    network: delay_ms(0),
    shifts: [
      Shift { id: "mon", date: "2027-01-11", holder: "ann" },
      Shift { id: "tue", date: "2027-01-12", holder: "ann" },
    ],
    people: [
      Person {
        name: "ann",
        offers: [Offer { gives: "mon", give_away: true }, Offer { gives: "tue", give_away: true }],
      },
      Person { name: "cy", extra: Extra { at_most: 1, accepts: ["tue", "mon"] } },
    ],
  }

  text = shop.report()
  expect text.contains(
    "ann#2 collided at 451.4s: cy has no room for another extra shift, counting the pending ann#1\n"
  )
  expect text.contains("1 completed, 1 collided")
}

test "a phone picks up as many as it may in one turn, best first, after its offered shifts"
    with scenarios {
  shop = Shop {
    network: delay_ms(0),
    shifts: [
      Shift { id: "mon", date: "2027-01-11", holder: "ann" },
      Shift { id: "tue", date: "2027-01-12", holder: "ann" },
      Shift { id: "fri", date: "2027-01-15", holder: "bo" },
    ],
    people: [
      Person {
        name: "bo",
        offers: [Offer { gives: "fri", give_away: true }],
        extra: Extra { at_most: 2, accepts: ["tue", "mon"] },
      },
      Person {
        name: "ann",
        offers: [Offer { gives: "mon", give_away: true }, Offer { gives: "tue", give_away: true }],
        extra: Extra { at_most: 1, accepts: ["fri"] },
      },
    ],
  }

  expect shop.report().ends_with("""
    Trades: 3 completed, 0 collided, 0 expired
      bo#1 completed at 451.4s
        bo: gives away fri
        ann: picks up fri
      bo#2 completed at 451.4s
        ann: gives away tue
        bo: picks up tue
      bo#3 completed at 451.4s
        ann: gives away mon
        bo: picks up mon

    """)
}

test "someone with room for one shift takes their best choice, and the other is kept"
    with scenarios {
  shop = Shop {
    network: delay_ms(0),
    shifts: [
      Shift { id: "mon", date: "2027-01-11", holder: "ann" },
      Shift { id: "tue", date: "2027-01-12", holder: "ann" },
    ],
    people: [
      Person { name: "bo", extra: Extra { at_most: 1, accepts: ["tue"], days: ["2027-01-11"] } },
      Person {
        name: "ann",
        offers: [Offer { gives: "mon", give_away: true }, Offer { gives: "tue", give_away: true }],
      },
    ],
  }

  expect shop.report() == """
    Roster
      2027-01-11  09:00-17:00  mon  ann
      2027-01-12  09:00-17:00  tue  bo   from ann, in bo#1

    Trades: 1 completed, 0 collided, 0 expired
      bo#1 completed at 451.4s
        ann: gives away tue
        bo: picks up tue

    Offers that weren't traded
      ann keeps mon
        bo has no room for another extra shift

    """
}

test "a chain expires as a circle does" with scenarios {
  shop = Shop {
    network: delay_ms(0),
    shifts: [Shift { id: "mon", date: "2027-01-11", holder: "ann" }],
    people: [
      Person { name: "ann", offers: [Offer { gives: "mon", give_away: true }] },
      Person {
        name: "bo",
        extra: Extra { at_most: 1, accepts: ["mon"] },
        outages: [crash(from: 400)],
      },
    ],
  }

  expect shop.report() == """
    Roster
      2027-01-11  09:00-17:00  mon  ann

    Trades: 0 completed, 0 collided, 1 expired
      ann#1 expired at 515.0s: the store didn't hear from bo between 451.4s and 511.4s; down in that time: bo
        ann: gives away mon
        bo: picks up mon

    Offers that weren't traded
      ann keeps mon
        bo could pick up mon, but no chain with it was completed

    """
}

test "an offer that's left has lines for its list, then its days, and then those who'd pick it up"
    with scenarios {
  shop = Shop {
    shifts: [
      Shift { id: "sun", date: "2027-01-10", from: "15:00", to: "23:00", holder: "cy" },
      Shift { id: "mon", date: "2027-01-11", holder: "ann", skills: ["keys"] },
      Shift { id: "tue-early", date: "2027-01-12", from: "06:00", to: "14:00", holder: "bo" },
      Shift { id: "tue-late", date: "2027-01-12", from: "14:00", to: "22:00", holder: "cy" },
      Shift { id: "wed", date: "2027-01-13", holder: "cy", skills: ["bakery"] },
      Shift { id: "thu", date: "2027-01-14", holder: "bo" },
      Shift { id: "fri", date: "2027-01-15", holder: "dee" },
    ],
    people: [
      Person {
        name: "ann",
        skills: ["keys"],
        offers: [
          Offer {
            gives: "mon",
            accepts: ["thu"],
            days: ["2027-01-13", "2027-01-15", "2027-01-12"],
            give_away: true,
          },
        ],
      },
      Person {
        name: "bo",
        offers: [Offer { gives: "tue-early", give_away: true }],
        extra: Extra { at_most: 1, accepts: ["mon"] },
      },
      Person {
        name: "cy",
        skills: ["keys", "bakery"],
        offers: [Offer { gives: "wed", accepts: ["fri"] }],
        extra: Extra { at_most: 1, days: ["2027-01-11"] },
      },
      Person {
        name: "dee",
        skills: ["keys"],
        weekly_minutes: 900,
        extra: Extra { at_most: 1, accepts: ["mon"] },
      },
      Person { name: "eve", skills: ["bakery"], extra: Extra { at_most: 1, accepts: ["wed"] } },
    ],
  }

  expect shop.report() == """
    Roster
      2027-01-10  15:00-23:00  sun        cy
      2027-01-11  09:00-17:00  mon        ann
      2027-01-12  06:00-14:00  tue-early  bo
      2027-01-12  14:00-22:00  tue-late   cy
      2027-01-13  09:00-17:00  wed        cy
      2027-01-14  09:00-17:00  thu        bo
      2027-01-15  09:00-17:00  fri        dee

    Trades: 0 completed, 0 collided, 0 expired

    Offers that weren't traded
      ann keeps mon
        bo doesn't offer thu
        ann lacks the skill bakery for wed
        no colleague offers a shift on 2027-01-15
        tue-early would fit, but no circle with it was completed
        bo lacks the skill keys for mon
        cy would have too little rest between mon and sun
        mon would put dee over 900 minutes in the week that includes 2027-01-11
      bo keeps tue-early
        nobody wants tue-early as an extra shift
      cy keeps wed
        dee doesn't offer fri

    """
}

test "my own extra doesn't cover the shift that I give away" with scenarios {
  shop = Shop {
    network: delay_ms(0),
    shifts: [Shift { id: "mon", date: "2027-01-11", holder: "ann" }],
    people: [
      Person {
        name: "ann",
        offers: [Offer { gives: "mon", give_away: true }],
        extra: Extra { at_most: 1, days: ["2027-01-11"] },
      },
    ],
  }

  expect shop.report().ends_with("  ann keeps mon\n    nobody wants mon as an extra shift\n")
}
