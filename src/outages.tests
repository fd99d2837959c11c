// Whole runs in which an outage leaves a trade undecided, or a phone behind.
import server/scenarios
import ./runs { Shop, circle_of_three, crash, delay_ms, offline, swap_of_two }

test "the shifts of a trade that's undecided are still reserved at the end" with scenarios {
  shop = Shop { ..swap_of_two(), store_outages: [crash(from: 0)] }
  expect shop.report() == """
    Roster
      2027-01-11  09:00-17:00  mon  ann
      2027-01-12  09:00-17:00  tue  bo

    Trades: 0 completed, 0 collided, 0 expired, 1 undecided
      ann#1 was undecided when the run ended, and has had no effect
        ann: mon for tue
        bo: tue for mon

    Offers that weren't traded
      ann keeps mon
        ann had reserved mon for ann#1
      bo keeps tue
        bo had reserved tue for ann#1

    """
}

test "a phone that never hears of its completed trade is listed as behind" with scenarios {
  var shop = Shop { ..swap_of_two(), network: delay_ms(1000) }
  shop.person("bo").outages = [crash(from: 8)]
  expect shop.report() == """
    Roster
      2027-01-11  09:00-17:00  mon  bo   from ann, in ann#1
      2027-01-12  09:00-17:00  tue  ann  from bo, in ann#1

    Trades: 1 completed, 0 collided, 0 expired
      ann#1 completed at 8.4s
        ann: mon for tue
        bo: tue for mon

    Phones that are behind
      bo hasn't heard how ann#1 ended

    """
}

test "nothing moves if the store never comes back" with scenarios {
  text = Shop { ..circle_of_three(), store_outages: [crash(from: 0)] }.report()
  expect text.contains("0 completed, 0 collided, 0 expired, 1 undecided\n  ann#1 was undecided")
  expect not text.contains("from")
}

// Every message takes 4 seconds here, so cy's word has left at 26s, and the outcome hasn't arrived.
test "a trade stands if a member's phone dies after it has reserved" with scenarios {
  var shop = Shop { ..circle_of_three(), network: delay_ms(4000) }
  shop.person("cy").outages = [crash(from: 26)]
  text = shop.report()
  expect text.contains("mon  cy   from ann, in ann#1")
  expect not text.contains("cy keeps wed")
  expect text.ends_with("Phones that are behind\n  cy hasn't heard how ann#1 ended\n")
}

// cy hears at 31s that the trade has expired, and bo's request for it arrives after the crash.
test "a phone that heard an outcome and then crashed isn't said to be behind" with scenarios {
  var shop = Shop { ..circle_of_three(), network: delay_ms(6000), hold_seconds: 1 }
  shop.person("cy").outages = [crash(from: 32, until: 33), offline(from: 36)]
  text = shop.report()
  expect text.contains("ann#1 expired at 25.0s")
  expect text.lines().filter(line => line.contains("hasn't heard")).is_empty()
}
