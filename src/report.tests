import time
import server/scenarios
import ./audit { Audit }
import ./network { Outage, OutageKind }
import ./reader
import ./runs { Offer, Person, Shift, Shop, delay_ms, offline, swap_of_two }
import ./samples { trade_of }
import ./shops { cut_short, stormy_shop }
import ./simulation

const stormy: [u8] = embed "../examples/stormy.json"

// Explains why ann can't swap mon-early for tue-early.
fn explained(reason: Refusal) -> Text {
  shop = reader.parse(stormy)
  run = simulation.run(Scenario { ..shop, trading_time: 0s, settling_time: 0s })
  var report = Report.new(shop, run)
  report.traded_in[ShiftId(0)] = by_bo(1)
  report.explain(Leg { person: PersonId(0), gives: ShiftId(0), takes: ShiftId(2) }, reason)
}

fn by_bo(serial: Int) -> TradeId { TradeId { proposer: PersonId(1), serial } }

// The week of 2027-01-11.
const week = 2976

test explained {
  :not_held                                     => "ann had already traded mon-early in bo#1"
  :not_accepted                                 => "ann doesn't accept tue-early for mon-early"
  :reserved_for(by_bo(2))                       => "ann had reserved mon-early for bo#2"
  :withdrawn                                    => "ann had withdrawn the offer of mon-early"
  :at_most_reached([])                          => "ann has no room for another extra shift"
  :at_most_reached([by_bo(2)])                  => "ann has no room for another extra shift, counting the pending bo#2"
  :lacks_skill("keys")                          => "ann lacks the skill keys for tue-early"
  :too_little_rest(ShiftId(2), none)            => "ann had already taken tue-early"
  :too_little_rest(ShiftId(2), by_bo(2))        => "ann was already due to take tue-early in bo#2"
  :too_little_rest(ShiftId(1), none)            => "ann would have too little rest between tue-early and mon-late"
  :too_little_rest(ShiftId(1), by_bo(2))        =>
    "ann would have too little rest between tue-early and mon-late, counting the pending bo#2"
  :too_many_minutes(week, [])                   =>
    "tue-early would put ann over 2400 minutes in the week that includes 2027-01-12"
  :too_many_minutes(week, [by_bo(2), by_bo(3)]) => "tue-early would put ann over 2400 minutes in the week that includes 2027-01-12, counting the pending bo#2 and bo#3"
}

test "the printed roster is the starting one with just the trades that are printed as completed" (
  seed: u32,
) {
  shop = cut_short(stormy_shop(seed))
  run = simulation.run(shop)
  text = render(shop, run)
  sections = text.split_text("\n\n").list()

  var expected = Map<Text, Text>(), is_completed = false
  for id, holder in shop.rota.holders { expected["s{id}"] = "p{holder}" }
  for line in sections[1].lines()[1..] {
    words = line.words().list()
    if not line.starts_with("    ") {
      is_completed = words[1] == "completed"
    } else if is_completed {
      expected[words[3]] = words[0].trim_suffix(":")
    }
  }

  rows = sections[0].lines()[1..].map(line => line.words().list())
  expect rows.size == expected.size and rows.all(row => expected.get(row[2]) == row[3])
  for id, holder in run.store.holders { expect expected.get("s{id}") == "p{holder}" }
}

test "every trade that was started is listed once, with the store's outcome" (seed: u32) {
  shop = cut_short(stormy_shop(seed))
  run = simulation.run(shop)
  text = render(shop, run)
  lines = text.lines()
  for trade in run.store.decisions.keys() + run.phones.flat_map(phone => phone.diary.pending()) {
    ending = match run.store.outcome(trade) {
      some(:completed) => "completed"
      some(:collided(_, _)) => "collided"
      some(:expired(_, _)) => "expired"
      none => "was undecided"
    }

    expect lines.count(
      line => line.starts_with("  p{trade.id.proposer}#{trade.id.serial} {ending}")
    ) == 1
  }
}

// Times at and around the ends of a hold time from 20s to 80s, many of which print alike.
const edges: List<Duration> = [0s, 19_999ms, 20s, 20_001ms, 79_999ms, 80s, 80_001ms]

type Edge = Int where 0 <= it < 7
type Party = Int where -1 <= it < 5  // It's the store or one of the first five people.

test "an expiry lists just those who were down, by the exact times" (
  drawn: List<(Party, OutageKind, Edge, Edge)>,
) {
  var shop = Scenario { ..reader.parse(stormy), trading_time: 0s, settling_time: 0s }
  shop.outages = drawn.map(((party, kind, from, until)) => Outage {
    node: if party < 0 { :store } else { :phone(PersonId(party)) },
    kind,
    from: edges[from],
    until: if until > from { edges[until] } else { none },
  })

  // The circle runs from ann to dev to bo, which isn't the scenario's order.
  trade = trade_of(1, [(0, 0), (3, 1), (1, 2)])
  run = simulation.run(shop)
  expect Report.new(shop, run).ending(trade, :expired(PersonId(1), 80s), 85s)
    == "expired at 85.0s: the store didn't hear from bo between 20.0s and 80.0s"
      + Audit.new(shop).down_note(trade, 20s, 80s)
}

test "a time is printed to the nearest tenth of a second, and a half rounds up" (whole: u32) {
  for ms in 0..1000 {
    exact = Int(whole) * 1000 + ms
    (digits, some(tenth)) = seconds(exact * 1ms).cut('.') else panic("a time has a point")
    printed = "{digits}{tenth.trim_suffix("s")}00".to_int() else panic("a time is a number")
    expect exact - 50 < printed <= exact + 50
  }
}

// The hold runs from 8.05s to 68.05s.
test "a hold of 60 seconds is printed as 60 seconds" with scenarios {
  var shop = Shop { ..swap_of_two(), network: delay_ms(1692), trading_seconds: 60 }
  shop.person("bo").outages = [offline(from: 6, until: 100)]
  expect shop.report() == """
    Roster
      2027-01-11  09:00-17:00  mon  ann
      2027-01-12  09:00-17:00  tue  bo

    Trades: 0 completed, 0 collided, 1 expired
      ann#1 expired at 70.0s: the store didn't hear from bo between 8.1s and 68.1s; down in that time: bo
        ann: mon for tue
        bo: tue for mon

    Offers that weren't traded
      ann keeps mon
        tue would fit, but no circle with it was completed
      bo keeps tue
        mon would fit, but no circle with it was completed

    """
}

test "a replacement that its holder doesn't offer is pointed out" with scenarios {
  var shop = Shop.from_json(stormy)
  shop.person("bo").offers.retain(offer => offer.gives != "tue-early")
  expect shop.report().contains("  ann keeps mon-early\n    bo doesn't offer tue-early\n")
}

test "each day gets a line for each other shift that a colleague offered, or says there's none"
    with scenarios {
  shop = Shop {
    shifts: [
      Shift { id: "mon", date: "2027-01-11", holder: "ann" },
      Shift { id: "late", date: "2027-01-12", from: "14:00", to: "22:00", holder: "bo" },
      Shift { id: "early", date: "2027-01-12", from: "03:00", to: "11:00", holder: "bo" },
      Shift { id: "kept", date: "2027-01-12", holder: "cy" },
      Shift { id: "wed", date: "2027-01-13", holder: "cy" },
    ],
    people: [
      Person {
        name: "ann",
        rest_minutes: 0,
        weekly_minutes: 480,
        offers: [
          Offer {
            gives: "mon",
            accepts: ["wed"],
            days: ["2027-01-13", "2027-01-11", "2027-01-12", "2027-01-11"],
          },
        ],
      },
      Person {
        name: "bo",
        rest_minutes: 0,
        weekly_minutes: 960,
        offers: [
          Offer { gives: "late", days: ["2027-01-12"] },
          Offer { gives: "early", days: ["2027-01-14"] },
        ],
      },
      Person {
        name: "cy",
        rest_minutes: 0,
        weekly_minutes: 960,
        offers: [Offer { gives: "wed", days: ["2027-01-14"] }],
      },
    ],
  }

  expect shop.report().ends_with("""
    Offers that weren't traded
      ann keeps mon
        wed would fit, but no circle with it was completed
        no colleague offers a shift on 2027-01-11
        late would fit, but no circle with it was completed
        early would fit, but no circle with it was completed
      bo keeps late
        no colleague offers a shift on 2027-01-12
      bo keeps early
        no colleague offers a shift on 2027-01-14
      cy keeps wed
        no colleague offers a shift on 2027-01-14

    """)
}

type Hours = Int where 0 <= it < 24
type Minutes = Int where 0 <= it < 60

fn written(at: (Hours, Minutes)) -> Text { "{at.0.zero_pad(2)}:{at.1.zero_pad(2)}" }

test "a shift's date and times are printed as they were written" (
  date: time.Date,
  from: (Hours, Minutes),
  to: (Hours, Minutes),
) with scenarios {
  shop = Shop {
    shifts: [
      Shift { id: "only", date: "{date}", from: written(from), to: written(to), holder: "ann" },
    ],
    people: [Person { name: "ann", rest_minutes: 0, weekly_minutes: 0 }],
  }

  expect shop.report().lines()[1] == "  {date}  {written(from)}-{written(to)}  only  ann"
}
