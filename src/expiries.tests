// Whole runs in which a trade expires, and what the report says of who was silent or down.
import server/scenarios
import ./runs { Person, Shop, circle_of_three, crash, delay_ms, offline }

test "an expiry says that the store was down" with scenarios {
  shop = Shop { ..circle_of_three(), store_outages: [offline(from: 12, until: 200)] }
  expect shop.report() == """
    Roster
      2027-01-11  09:00-17:00  mon  cy   from ann, in ann#2
      2027-01-12  09:00-17:00  tue  ann  from bo, in ann#2
      2027-01-13  22:00-06:00  wed  bo   from cy, in ann#2

    Trades: 1 completed, 0 collided, 1 expired
      ann#1 expired at 75.0s: the store didn't hear from bo between 11.6s and 71.6s; down in that time: the store
        ann: mon for tue
        bo: tue for wed
        cy: wed for mon
      ann#2 completed at 217.5s
        ann: mon for tue
        bo: tue for wed
        cy: wed for mon

    """
}

// ann is down twice, bo only after the hold time, and dev isn't in the trade.
test "an expiry lists the members who were down in its hold time, each once" with scenarios {
  var shop = Shop { ..circle_of_three(), network: delay_ms(4000) }
  shop.store_outages = [offline(from: 22, until: 200)]
  shop.person("ann").outages = [crash(from: 60, until: 65), offline(from: 70, until: 75)]
  shop.person("bo").outages = [offline(from: 81, until: 100)]
  shop.person("cy").outages = [offline(from: 40, until: 90)]
  shop.people.push(Person { name: "dev", outages: [crash(from: 30, until: 50)] })
  expect shop.report() == """
    Roster
      2027-01-11  09:00-17:00  mon  cy   from ann, in ann#2
      2027-01-12  09:00-17:00  tue  ann  from bo, in ann#2
      2027-01-13  22:00-06:00  wed  bo   from cy, in ann#2

    Trades: 1 completed, 0 collided, 1 expired
      ann#1 expired at 85.0s: the store didn't hear from bo between 20.4s and 80.4s; down in that time: the store, ann, cy
        ann: mon for tue
        bo: tue for wed
        cy: wed for mon
      ann#2 completed at 243.4s
        ann: mon for tue
        bo: tue for wed
        cy: wed for mon

    """
}

// The words of ann, bo and cy reach the store at 20.4s, 24.4s and 28.4s, all within the hold time.
// After the crash, a reminder from bo starts it again at 28.1s.
test "a member whose word the store lost is only said to be silent after that" with scenarios {
  var shop = Shop { ..circle_of_three(), network: delay_ms(4000) }
  shop.store_outages = [crash(from: 27, until: 28)]
  shop.person("ann").outages = [offline(from: 20)]
  expect shop.report().lines().filter(line => line.contains("expired at")) == [
    "  ann#1 expired at 90.0s: the store didn't hear from ann between 28.1s and 88.1s"
      + "; down in that time: ann",
  ]
}
