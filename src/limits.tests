// Whole runs in which someone's weekly minutes stop a trade.
import server/scenarios
import ./runs { Offer, Person, Shift, Shop, delay_ms }

test "a shift may end at midnight, and a Sunday night counts in the next week too" with scenarios {
  shop = Shop {
    network: delay_ms(0),
    shifts: [
      Shift { id: "mon", date: "2027-01-11", holder: "ann" },
      Shift { id: "eve", date: "2027-01-12", from: "16:00", to: "00:00", holder: "bo" },
      Shift { id: "short", date: "2027-01-14", from: "09:00", to: "13:00", holder: "ann" },
      Shift { id: "night", date: "2027-01-17", from: "22:00", to: "06:00", holder: "bo" },
      Shift { id: "next", date: "2027-01-19", holder: "ann" },
    ],
    people: [
      Person {
        name: "ann",
        weekly_minutes: 720,
        offers: [
          Offer { gives: "mon", accepts: ["eve"] },
          Offer { gives: "short", accepts: ["night"] },
        ],
      },
      Person {
        name: "bo",
        offers: [
          Offer { gives: "eve", accepts: ["mon"] },
          Offer { gives: "night", accepts: ["short"] },
        ],
      },
    ],
  }

  expect shop.report() == """
    Roster
      2027-01-11  09:00-17:00  mon    bo   from ann, in ann#1
      2027-01-12  16:00-00:00  eve    ann  from bo, in ann#1
      2027-01-14  09:00-13:00  short  ann
      2027-01-17  22:00-06:00  night  bo
      2027-01-19  09:00-17:00  next   ann

    Trades: 1 completed, 0 collided, 0 expired
      ann#1 completed at 6.4s
        ann: mon for eve
        bo: eve for mon

    Offers that weren't traded
      ann keeps short
        night would put ann over 720 minutes in the week that includes 2027-01-18
      bo keeps night
        short would fit, but no circle with it was completed

    """
}

test "a trade collides if a pending one may use up the minutes that it needs" with scenarios {
  shop = Shop {
    network: delay_ms(0),
    shifts: [
      Shift { id: "mon", date: "2027-01-11", holder: "bo" },
      Shift { id: "tue", date: "2027-01-12", from: "08:00", to: "18:00", holder: "ann" },
      Shift { id: "wed", date: "2027-01-13", holder: "bo" },
      Shift { id: "thu", date: "2027-01-14", from: "08:00", to: "18:00", holder: "ann" },
    ],
    people: [
      Person {
        name: "ann",
        offers: [
          Offer { gives: "tue", accepts: ["mon"] },
          Offer { gives: "thu", accepts: ["wed"] },
        ],
      },
      Person {
        name: "bo",
        weekly_minutes: 1080,
        offers: [
          Offer { gives: "mon", accepts: ["tue"] },
          Offer { gives: "wed", accepts: ["thu"] },
        ],
      },
    ],
  }

  expect shop.report() == """
    Roster
      2027-01-11  09:00-17:00  mon  ann  from bo, in ann#1
      2027-01-12  08:00-18:00  tue  bo   from ann, in ann#1
      2027-01-13  09:00-17:00  wed  bo
      2027-01-14  08:00-18:00  thu  ann

    Trades: 1 completed, 1 collided, 0 expired
      ann#1 completed at 6.4s
        ann: tue for mon
        bo: mon for tue
      ann#2 collided at 6.4s: thu would put bo over 1080 minutes in the week that includes 2027-01-14, counting the pending ann#1
        ann: thu for wed
        bo: wed for thu

    Offers that weren't traded
      ann keeps thu
        wed would fit, but no circle with it was completed
      bo keeps wed
        thu would put bo over 1080 minutes in the week that includes 2027-01-14

    """
}
