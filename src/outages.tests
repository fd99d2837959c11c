// Whole runs in which an outage leaves a trade undecided, or a phone behind.
import server/scenarios
import ./runs { Shop, crash, delay_ms, swap_of_two }

test "the shifts of a trade that's undecided are still reserved at the end" with scenarios {
  shop = Shop { ..swap_of_two(), store_outages: [crash(from: 0)] }
  expect shop.report() == """
    Roster
      2027-01-11  09:00-17:00  mon  ann
      2027-01-12  09:00-17:00  tue  bo

    Trades: 0 completed, 0 collided, 0 expired, 1 undecided
      ann#1 was undecided when the run ended, and has had no effect
        ann: mon for tue
        bo: tue for mon

    Offers that weren't traded
      ann keeps mon
        ann had reserved mon for ann#1
      bo keeps tue
        bo had reserved tue for ann#1

    """
}

test "a phone that never hears of its completed trade is listed as behind" with scenarios {
  var shop = Shop { ..swap_of_two(), network: delay_ms(1000) }
  shop.person("bo").outages = [crash(from: 8)]
  expect shop.report() == """
    Roster
      2027-01-11  09:00-17:00  mon  bo   from ann, in ann#1
      2027-01-12  09:00-17:00  tue  ann  from bo, in ann#1

    Trades: 1 completed, 0 collided, 0 expired
      ann#1 completed at 8.4s
        ann: mon for tue
        bo: tue for mon

    Phones that are behind
      bo hasn't heard how ann#1 ended

    """
}
