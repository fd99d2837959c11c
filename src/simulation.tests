// The rules of NOTES.md for the nodes together. The checks here work from the rosters alone, and
// use none of the diary's arithmetic.
import ./audit { Audit }
import ./network { OutageKind }
import ./phone { Phone }
import ./report
import ./rota { Shift }
import ./shops {
  accepts_of, calm_shop, harsh_shop, is_down_for_good, shop_with_lost_phones, stormy_shop,
  weekly_minutes,
}
import ./store { Store }

fn shifts_of(shop: Scenario, holders: [PersonId], person: PersonId) -> List<Shift> {
  shop.rota.shifts.filter(shift => holders[Int(shift.id)] == person)
}

// Whether the holder of `gives` may have `takes` in its place.
fn may_swap(shop: Scenario, holders: [PersonId], gives: Int, takes: Int) -> Bool {
  limits = shop.diaries[Int(holders[gives])].limits
  before = shifts_of(shop, holders, holders[gives])
  kept = before.filter(shift => Int(shift.id) != gives)
  new = shop.rota.shifts[takes]
  holders[gives] == shop.rota.holders[gives]
    and accepts_of(shop, gives).has(takes)
    and new.skills.all(skill => limits.skills.has(skill))
    and kept.all(
      other => new.from - other.to >= limits.rest_minutes
        or other.from - new.to >= limits.rest_minutes
    )
    and [0, 1].all(week => {
      after = weekly_minutes(kept + [new], week)
      after <= limits.weekly_minutes or after <= weekly_minutes(before, week)
    })
}

// Runs the shop, and checks after each event that the roster has changed only by a whole, allowed
// circle that's recorded as completed.
fn checked_run(shop: Scenario) -> Nodes {
  var simulation = Simulation.new(shop), holders = shop.rota.holders, seen = 0
  while simulation.step() {
    nodes = simulation.nodes
    if nodes.store.decisions.size > seen {
      for entry in nodes.store.decisions.entry_list()[seen..] {
        if entry.value.outcome is not :completed { continue }
        swaps =
          entry.key.legs.filter_map(leg => (leg.person, Int(try leg.gives), Int(try leg.takes)))
        expect swaps.size == entry.key.legs.size
        expect swaps.all(((person, gives, _)) => holders[gives] == person)
        expect swaps.all(((_, gives, takes)) => may_swap(shop, holders, gives, takes))
        for (person, _, takes) in swaps { holders[takes] = person }
      }

      seen = nodes.store.decisions.size
    }

    expect nodes.store.holders == holders
    for device in nodes.phones { expect_in_step(nodes.store, device) }
  }

  simulation.nodes
}

// A phone shows the store's roster, apart from completed trades that it hasn't heard of yet.
fn expect_in_step(record: Store, device: Phone) {
  due = device.diary.slots.filter_map(slot => match slot.reservation {
    some(held) if record.outcome(held.trade) == :completed => held.takes?.id
    else => slot.shift?.id
  })

  expect record.holders.count(holder => holder == device.owner) == due.size
  expect due.all(id => record.holders[Int(id)] == device.owner)
}

fn is_settled(nodes: Nodes) -> Bool {
  nodes.phones.all(device => device.diary.pending().is_empty())
}

// Whether the shifts in `path` begin a circle that could still be traded, by phones that are up.
fn has_circle(shop: Scenario, holders: [PersonId], path: List<Int>) -> Bool {
  last = path[path.size - 1]
  if is_down_for_good(shop, :phone(holders[last])) { return false }
  accepts_of(shop, last).any(
    next => may_swap(shop, holders, last, next)
      and (next == path[0]
        or (path.size < 4
          and path.all(id => holders[id] != holders[next])
          and has_circle(shop, holders, path + [next])))
  )
}

fn expect_no_circle_left(shop: Scenario, nodes: Nodes) {
  for id in 0..shop.rota.shifts.size { expect not has_circle(shop, nodes.store.holders, [id]) }
}

test "on a calm network, trading goes on until no circle is left, and nothing expires" (seed: u32) {
  shop = calm_shop(seed)
  nodes = checked_run(shop)
  expect is_settled(nodes)
  expect not nodes.store.decisions.any((_, decision) => decision.outcome is :expired(_, _))
  expect_no_circle_left(shop, nodes)
}

test "the rules hold through crashes and a bad network, and every phone catches up" (seed: u32) {
  expect is_settled(checked_run(stormy_shop(seed)))
}

test "given time after the outages, no circle is left" (seed: u32) {
  shop = Scenario { ..stormy_shop(seed), trading_time: 1000s, hold_time: 60s }
  expect_no_circle_left(shop, run(shop))
}

test "the rules hold with late messages and lost nodes, and phones in reach catch up" (seed: u32) {
  set_time_limit(120s)
  shop = harsh_shop(seed)
  nodes = checked_run(shop)
  for device in nodes.phones {
    if is_down_for_good(shop, :store) or is_down_for_good(shop, :phone(device.owner)) { continue }
    expect device.diary.pending().is_empty()
  }
}

test "phones that are down for good don't stop the others from trading" (seed: u32) {
  shop = Scenario { ..shop_with_lost_phones(seed), trading_time: 1000s, hold_time: 60s }
  expect_no_circle_left(shop, run(shop))
}

fn outage_kinds(shop: Scenario, node: Node, now: Duration) -> List<OutageKind> {
  shop.outages
    .filter(outage => outage.node == node and outage.from <= now < (outage.until else now + 1s))
    .map(outage => outage.kind)
}

test "a phone that's down is cut off, and works on what it knows unless it has crashed" (
  seed: u32,
) {
  shop = stormy_shop(seed)
  var simulation = Simulation.new(shop)
  while simulation.agenda.peek() is some(next) {
    node = match next.event {
      :tick(actor) | :crash(actor) => actor
      :arrival(letter) => recipient(letter)
    }

    kinds = outage_kinds(shop, node, next.at)
    if node is :phone(person) and not kinds.is_empty() {
      var expected = copy simulation.nodes.phones[Int(person)]
      if next.event is :tick(_) and not kinds.has(:crash) {
        _ = expected.propose(shop.rota, allows_chains: next.at * 2 >= shop.trading_time)
      }

      scheduled = simulation.scheduled
      _ = simulation.step()

      var device = copy simulation.nodes.phones[Int(person)]
      expect device.diary == expected.diary
      expect simulation.agenda.unordered()
        .all(item => item.order <= scheduled or item.event is :tick(_))

      // A crash loses the offers that it had heard of.
      if kinds.has(:crash) {
        expect device.propose(shop.rota, allows_chains: true).is_empty()
      }
    } else {
      _ = simulation.step()
    }
  }
}

test "a seed repeats its run" (seed: u32) {
  expect run(stormy_shop(seed)).store == run(stormy_shop(seed)).store
}

test "the generated shops reach every way for a trade to end" {
  set_time_limit(120s)
  var kinds = Set<Text>()
  for seed in 0..150 {
    for trade, decision in checked_run(stormy_shop(seed)).store.decisions {
      kinds.add(match decision.outcome {
        :completed => "circle of {trade.legs.size}"
        :expired(_, _) => "expired"
        :collided(_, :reserved_for(_)) => "reserved"
        :collided(_, :not_held) => "gone"
        :collided(_, :too_little_rest(_, some(_))) => "pending rest"
        :collided(_, :too_many_minutes(_, pending)) if not pending.is_empty() => "pending minutes"
        :collided(_, _) => continue
      })
    }
  }

  expect kinds.keys().sorted() == [
    "circle of 2", "circle of 3", "circle of 4", "expired", "gone", "pending minutes",
    "pending rest", "reserved",
  ]
}

test "the harsh shops reach trades that outlive a node, and words that come too late" {
  set_time_limit(120s)
  var kinds = Set<Text>()
  for seed in 0..150 {
    shop = harsh_shop(seed)
    nodes = run(shop)
    for trade in nodes.phones.flat_map(device => device.diary.pending()) {
      kinds.add(match nodes.store.outcome(trade) {
        none => "left undecided"
        some(:completed) => "completed unheard"
        some(_) => "called off unheard"
      })
    }

    if shop.links.min_delay_ms < shop.hold_time.ms() { continue }
    for _, decision in nodes.store.decisions {
      if decision.outcome is :expired(_, _) { kinds.add("expired by delay") }
    }
  }

  expect kinds.keys().sorted()
    == ["called off unheard", "completed unheard", "expired by delay", "left undecided"]
}

// Runs the shop, and checks its report against the messages that arrived.
fn audited_report(shop: Scenario) -> Text {
  var simulation = Simulation.new(shop), audit = Audit.new(shop)
  while simulation.agenda.peek() is some(next) {
    match next.event {
      :arrival(letter) => audit.see_arrival(letter, next.at, simulation.nodes.phones)
      :tick(:store) => audit.see_store_tick(next.at)
      :tick(:phone(_)) | :crash(_) => {}
    }

    _ = simulation.step()
  }

  text = report.render(shop, simulation.nodes)
  audit.expect_true(text, simulation.nodes.phones)
  text
}

// It stops in the middle of trading, so that offers are left with trades still pending.
fn cut_short(shop: Scenario) -> Scenario {
  Scenario { ..shop, trading_time: (shop.seed % 150) * 1s, settling_time: 0s }
}

fn shops_to_audit(seed: Int) -> List<Scenario> {
  [calm_shop(seed), stormy_shop(seed), harsh_shop(seed), cut_short(stormy_shop(seed))]
}

test "every line of the report is true, and none is missing" (seed: u32) {
  set_time_limit(120s)
  for shop in shops_to_audit(seed) { _ = audited_report(shop) }
}

// The rarest reason comes up about once in 300 seeds.
test "the audited reports reach every kind of reason" {
  set_time_limit(120s)
  text = List.filled_by(1000, seed => shops_to_audit(seed).map(audited_report).join("")).join("")
  collisions = text.lines().filter(line => line.contains(" collided at "))
  for phrase in ["already traded", "had reserved", "already taken", "already due"] {
    expect collisions.any(line => line.contains(phrase))
  }

  for phrase in ["too little rest", "would put"] {
    lines = collisions.filter(line => line.contains(phrase))
    expect 0 < lines.count(line => line.contains("counting the pending")) < lines.size
  }

  others = [
    "didn't hear from",
    "was undecided",
    "went to",
    "lacks the skill",
    "doesn't offer",
    "would fit",
    "hasn't heard",
    "down in that time: the store, p",
    "down in that time: p",
  ]
  for phrase in others { expect text.contains(phrase) }
}
