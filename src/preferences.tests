// Whole runs in which more than one trade is possible, and which of them happens.
import server/scenarios
import ./runs { Offer, Person, Shift, Shop, crash, delay_ms }

// ann can swap with bo or with cy. Her phone only starts once theirs have heard from each other.
fn two_choices(anns: Offer) -> Shop {
  Shop {
    shifts: [
      Shift { id: "mon", date: "2027-01-11", holder: "ann" },
      Shift { id: "tue", date: "2027-01-12", holder: "bo" },
      Shift { id: "wed", date: "2027-01-13", holder: "cy" },
    ],
    people: [
      Person { name: "ann", offers: [anns], outages: [crash(from: 0, until: 200)] },
      Person { name: "bo", offers: [Offer { gives: "tue", accepts: ["mon"] }] },
      Person { name: "cy", offers: [Offer { gives: "wed", accepts: ["mon"] }] },
    ],
  }
}

test "a phone that has heard of two swaps takes the one that's listed first" with scenarios {
  (best, other) = each(("tue", "wed"), ("wed", "tue"))
  text = two_choices(Offer { gives: "mon", accepts: [best, other] }).report()
  expect text.contains("1 completed, 0 collided") and text.contains("ann: mon for {best}\n")
}

test "a day's shifts rank after the listed ones, and in the order of the days" with scenarios {
  (offer, best) = each(
    (Offer { gives: "mon", accepts: ["wed"], days: ["2027-01-12"] }, "wed"),
    (Offer { gives: "mon", days: ["2027-01-12", "2027-01-13"] }, "tue"),
    (Offer { gives: "mon", days: ["2027-01-14", "2027-01-13", "2027-01-12"] }, "wed"),
  )
  text = two_choices(offer).report()
  expect text.contains("1 completed, 0 collided") and text.contains("ann: mon for {best}\n")
}

test "of two rival trades, the first to reserve wins, even if it's a second choice" with scenarios {
  shop = Shop {
    network: delay_ms(2000),
    shifts: [
      Shift { id: "mon", date: "2027-01-11", holder: "ann" },
      Shift { id: "tue", date: "2027-01-12", holder: "bo" },
      Shift { id: "wed", date: "2027-01-13", holder: "cy" },
    ],
    people: [
      Person { name: "ann", offers: [Offer { gives: "mon", accepts: ["wed"] }] },
      Person { name: "bo", offers: [Offer { gives: "tue", accepts: ["wed"] }] },
      Person { name: "cy", offers: [Offer { gives: "wed", accepts: ["mon", "tue"] }] },
    ],
  }

  expect shop.report() == """
    Roster
      2027-01-11  09:00-17:00  mon  ann
      2027-01-12  09:00-17:00  tue  cy   from bo, in bo#1
      2027-01-13  09:00-17:00  wed  bo   from cy, in bo#1

    Trades: 1 completed, 1 collided, 0 expired
      bo#1 completed at 13.1s
        bo: tue for wed
        cy: wed for tue
      ann#1 collided at 15.4s: cy had reserved wed for bo#1
        ann: mon for wed
        cy: wed for mon

    Offers that weren't traded
      ann keeps mon
        wed went to bo in bo#1

    """
}
