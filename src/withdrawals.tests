// Whole runs in which offers are withdrawn, from the scenario to the report.
import server/scenarios
import ./runs { Extra, Offer, Person, Shift, Shop, crash, delay_ms, offline, swap_of_two }

test "a phone proposes nothing with a withdrawn offer" with scenarios {
  var shop = swap_of_two()
  shop.person("ann").offers[0].withdraw_seconds = 6
  expect shop.report() == """
    Roster
      2027-01-11  09:00-17:00  mon  ann
      2027-01-12  09:00-17:00  tue  bo

    Trades: 0 completed, 0 collided, 0 expired

    Offers that weren't traded
      ann keeps mon
        withdrawn at 6.0s
      bo keeps tue
        ann doesn't offer mon

    """
}

test "a colleague who hasn't heard of the withdrawal collides with it" with scenarios {
  var shop = swap_of_two()
  shop.person("bo").offers[0].withdraw_seconds = 6
  expect shop.report() == """
    Roster
      2027-01-11  09:00-17:00  mon  ann
      2027-01-12  09:00-17:00  tue  bo

    Trades: 0 completed, 1 collided, 0 expired
      ann#1 collided at 6.4s: bo had withdrawn the offer of tue
        ann: mon for tue
        bo: tue for mon

    Offers that weren't traded
      ann keeps mon
        bo doesn't offer tue
      bo keeps tue
        withdrawn at 6.0s

    """
}

test "a withdrawal does nothing once the shift has changed hands" with scenarios {
  var shop = swap_of_two()
  shop.person("bo").offers[0].withdraw_seconds = 100
  expect shop.report() == """
    Roster
      2027-01-11  09:00-17:00  mon  bo   from ann, in ann#1
      2027-01-12  09:00-17:00  tue  ann  from bo, in ann#1

    Trades: 1 completed, 0 collided, 0 expired
      ann#1 completed at 6.4s
        ann: mon for tue
        bo: tue for mon

    """
}

test "a give-away that's withdrawn during a crash is off, and the other offer stands"
    with scenarios {
  shop = Shop {
    network: delay_ms(0),
    shifts: [
      Shift { id: "mon", date: "2027-01-11", holder: "ann" },
      Shift { id: "tue", date: "2027-01-12", holder: "ann" },
    ],
    people: [
      Person {
        name: "ann",
        offers: [
          Offer { gives: "mon", give_away: true, withdraw_seconds: 300 },
          Offer { gives: "tue", give_away: true },
        ],
        outages: [crash(from: 200, until: 400)],
      },
      Person { name: "bo", extra: Extra { at_most: 2, accepts: ["mon", "tue"] } },
    ],
  }

  expect shop.report() == """
    Roster
      2027-01-11  09:00-17:00  mon  ann
      2027-01-12  09:00-17:00  tue  bo   from ann, in ann#1

    Trades: 1 completed, 0 collided, 0 expired
      ann#1 completed at 451.4s
        ann: gives away tue
        bo: picks up tue

    Offers that weren't traded
      ann keeps mon
        withdrawn at 300.0s

    """
}

test "a withdrawn shift isn't offered on its day, and its owner's extra stands" with scenarios {
  shop = Shop {
    network: delay_ms(0),
    shifts: [
      Shift { id: "mon", date: "2027-01-11", holder: "ann" },
      Shift { id: "tue", date: "2027-01-12", holder: "bo" },
      Shift { id: "wed", date: "2027-01-13", holder: "ann" },
    ],
    people: [
      Person {
        name: "ann",
        offers: [
          Offer { gives: "mon", days: ["2027-01-12"] },
          Offer { gives: "wed", give_away: true },
        ],
      },
      Person {
        name: "bo",
        offers: [Offer { gives: "tue", days: ["2027-01-11"], withdraw_seconds: 0 }],
        extra: Extra { at_most: 1, accepts: ["wed"] },
      },
    ],
  }

  expect shop.report() == """
    Roster
      2027-01-11  09:00-17:00  mon  ann
      2027-01-12  09:00-17:00  tue  bo
      2027-01-13  09:00-17:00  wed  bo   from ann, in ann#1

    Trades: 1 completed, 0 collided, 0 expired
      ann#1 completed at 451.4s
        ann: gives away wed
        bo: picks up wed

    Offers that weren't traded
      ann keeps mon
        no colleague offers a shift on 2027-01-12
      bo keeps tue
        withdrawn at 0.0s

    """
}

test "a withdrawal counts until the end of the settling time, and not at it" with scenarios {
  shop = Shop {
    network: delay_ms(0),
    shifts: [
      Shift { id: "mon", date: "2027-01-11", holder: "ann" },
      Shift { id: "tue", date: "2027-01-12", holder: "bo" },
      Shift { id: "wed", date: "2027-01-13", holder: "cy" },
    ],
    people: [
      Person {
        name: "ann",
        offers: [Offer { gives: "mon", accepts: ["tue"], withdraw_seconds: 1799 }],
      },
      Person {
        name: "bo",
        offers: [Offer { gives: "tue", accepts: ["wed"], withdraw_seconds: 1800 }],
      },
      Person { name: "cy" },
    ],
  }

  expect shop.report() == """
    Roster
      2027-01-11  09:00-17:00  mon  ann
      2027-01-12  09:00-17:00  tue  bo
      2027-01-13  09:00-17:00  wed  cy

    Trades: 0 completed, 0 collided, 0 expired

    Offers that weren't traded
      ann keeps mon
        withdrawn at 1799.0s
      bo keeps tue
        cy doesn't offer wed

    """
}

test "a trade that was agreed to is called off if the store hasn't completed it" with scenarios {
  var shop = Shop { ..swap_of_two(), store_outages: [crash(from: 0, until: 50)] }
  expect shop.report().contains("ann#1 completed at 5")

  shop.person("ann").offers[0].withdraw_seconds = 7
  shop.person("bo").offers[0].withdraw_seconds = 7
  expect shop.report().contains("ann#1 collided at 51.4s: ann had withdrawn the offer of mon")
}

test "an offer is withdrawn even if its trade is left undecided" with scenarios {
  var shop = Shop { ..swap_of_two(), store_outages: [crash(from: 0)] }
  shop.person("bo").offers[0].withdraw_seconds = 7
  text = shop.report()
  expect text.contains("ann#1 was undecided")
  expect text.ends_with("  bo keeps tue\n    withdrawn at 7.0s\n")
}

test "a give-away that only an offline phone knew of is called off" with scenarios {
  shop = Shop {
    network: delay_ms(0),
    shifts: [Shift { id: "mon", date: "2027-01-11", holder: "ann" }],
    people: [
      Person {
        name: "ann",
        offers: [Offer { gives: "mon", give_away: true, withdraw_seconds: 500 }],
        outages: [offline(from: 100, until: 1500)],
      },
      Person { name: "bo", extra: Extra { at_most: 1, accepts: ["mon"] } },
    ],
  }

  expect shop.report() == """
    Roster
      2027-01-11  09:00-17:00  mon  ann

    Trades: 0 completed, 1 collided, 0 expired
      ann#1 collided at 1501.4s: ann had withdrawn the offer of mon
        ann: gives away mon
        bo: picks up mon

    Offers that weren't traded
      ann keeps mon
        withdrawn at 500.0s

    """
}

test "a member who didn't propose the trade can call it off too" with scenarios {
  var shop = Shop { ..swap_of_two(), store_outages: [offline(from: 5, until: 400)] }
  shop.person("bo").offers[0].withdraw_seconds = 10
  expect shop.report() == """
    Roster
      2027-01-11  09:00-17:00  mon  ann
      2027-01-12  09:00-17:00  tue  bo

    Trades: 0 completed, 1 collided, 0 expired
      ann#1 collided at 404.1s: bo had withdrawn the offer of tue
        ann: mon for tue
        bo: tue for mon

    Offers that weren't traded
      ann keeps mon
        bo doesn't offer tue
      bo keeps tue
        withdrawn at 10.0s

    """
}

test "a withdrawal during a crash calls the trade off once the phone is back" with scenarios {
  var shop = Shop { ..swap_of_two(), store_outages: [offline(from: 5, until: 50)] }
  shop.person("ann").offers[0].withdraw_seconds = 20
  shop.person("ann").outages = [crash(from: 7, until: 100)]
  expect shop.report() == """
    Roster
      2027-01-11  09:00-17:00  mon  ann
      2027-01-12  09:00-17:00  tue  bo

    Trades: 0 completed, 1 collided, 0 expired
      ann#1 collided at 101.4s: ann had withdrawn the offer of mon
        ann: mon for tue
        bo: tue for mon

    Offers that weren't traded
      ann keeps mon
        withdrawn at 20.0s
      bo keeps tue
        ann doesn't offer mon

    """
}

test "a withdrawal that came too late is reported, unless it was after the completion"
    with scenarios {
  var shop = Shop { ..swap_of_two(), network: delay_ms(1000) }
  shop.person("ann").offers[0].withdraw_seconds = 7
  shop.person("bo").offers[0].withdraw_seconds = 9
  expect shop.report() == """
    Roster
      2027-01-11  09:00-17:00  mon  bo   from ann, in ann#1
      2027-01-12  09:00-17:00  tue  ann  from bo, in ann#1

    Trades: 1 completed, 0 collided, 0 expired
      ann#1 completed at 8.4s
        ann: mon for tue; withdrawn too late, at 7.0s
        bo: tue for mon

    """
}

// The delays are random here, so ann#2's time depends on every draw that was made before it.
test "calling a trade off takes as many of the network's draws as a reminder does" with scenarios {
  shop = Shop {
    store_outages: [offline(from: 0, until: 100)],
    shifts: [
      Shift { id: "mon", date: "2027-01-11", holder: "ann" },
      Shift { id: "tue", date: "2027-01-12", holder: "bo" },
      Shift { id: "wed", date: "2027-01-13", holder: "bo" },
    ],
    people: [
      Person {
        name: "ann",
        offers: [Offer { gives: "mon", accepts: ["tue"], withdraw_seconds: 30 }],
        extra: Extra { at_most: 1, accepts: ["wed"] },
      },
      Person {
        name: "bo",
        offers: [Offer { gives: "tue", accepts: ["mon"] }, Offer { gives: "wed", give_away: true }],
      },
    ],
  }

  expect shop.report() == """
    Roster
      2027-01-11  09:00-17:00  mon  ann
      2027-01-12  09:00-17:00  tue  bo
      2027-01-13  09:00-17:00  wed  ann  from bo, in ann#2

    Trades: 1 completed, 1 collided, 0 expired
      ann#1 collided at 101.7s: ann had withdrawn the offer of mon
        ann: mon for tue
        bo: tue for mon
      ann#2 completed at 451.6s
        bo: gives away wed
        ann: picks up wed

    Offers that weren't traded
      ann keeps mon
        withdrawn at 30.0s
      bo keeps tue
        ann doesn't offer mon

    """
}
