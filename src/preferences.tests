// Whole runs in which more than one trade is possible, and which of them happens.
import server/scenarios
import ./runs { Offer, Person, Shift, Shop, delay_ms }

test "of two rival trades, the first to reserve wins, even if it's a second choice" with scenarios {
  shop = Shop {
    network: delay_ms(2000),
    shifts: [
      Shift { id: "mon", date: "2027-01-11", holder: "ann" },
      Shift { id: "tue", date: "2027-01-12", holder: "bo" },
      Shift { id: "wed", date: "2027-01-13", holder: "cy" },
    ],
    people: [
      Person { name: "ann", offers: [Offer { gives: "mon", accepts: ["wed"] }] },
      Person { name: "bo", offers: [Offer { gives: "tue", accepts: ["wed"] }] },
      Person { name: "cy", offers: [Offer { gives: "wed", accepts: ["mon", "tue"] }] },
    ],
  }

  expect shop.report() == """
    Roster
      2027-01-11  09:00-17:00  mon  ann
      2027-01-12  09:00-17:00  tue  cy   from bo, in bo#1
      2027-01-13  09:00-17:00  wed  bo   from cy, in bo#1

    Trades: 1 completed, 1 collided, 0 expired
      bo#1 completed at 13.1s
        bo: tue for wed
        cy: wed for tue
      ann#1 collided at 15.4s: cy had reserved wed for bo#1
        ann: mon for wed
        cy: wed for mon

    Offers that weren't traded
      ann keeps mon
        wed went to bo in bo#1

    """
}
