// The rules of NOTES.md for the nodes together. The checks here work from the rosters alone, and
// use none of the diary's arithmetic.
import ./audit { Audit }
import ./diary { Diary }
import ./network { OutageKind }
import ./phone { Phone }
import ./report
import ./rota { Shift, ShiftId }
import ./scenario { Withdrawal }
import ./shops {
  agreed_to, calm_shop, cut_short, harsh_shop, is_down_for_good, shop_with_lost_phones, stormy_shop,
  weekly_minutes, with_chains, with_withdrawals, withdrawn_by,
}
import ./store { Store }
import ./trade { Leg, Trade, TradeId }
import ./wishes { Wishes }

// Who holds each shift, and how many extra ones each person has picked up.
data Roster { holders: List<PersonId>, picked_up: List<Int> }

fn Roster.new(shop: Scenario) -> Roster {
  Roster { holders: shop.rota.holders, picked_up: List.filled(shop.people.size, 0) }
}

fn Roster.carry_out(edit self, trade: Trade) {
  for leg in trade.legs {
    if leg.takes is some(id) { @holders[Int(id)] = leg.person }
    if leg.gives is none { @picked_up[Int(leg.person)] += 1 }
  }
}

// Whether the person may take this part in a trade.
fn Roster.allows(self, shop: Scenario, leg: Leg) -> Bool {
  limits = shop.diaries[Int(leg.person)].limits
  has_slot = match leg.gives {
    some(id) => @holders[Int(id)] == leg.person and shop.rota.holder(id) == leg.person
    none => @picked_up[Int(leg.person)] < limits.extra.at_most
  }

  if not (has_slot and agreed_to(shop, leg)) { return false }
  new = shop.rota.shift(leg.takes else return true)
  before = shop.rota.shifts.filter(shift => @holders[Int(shift.id)] == leg.person)
  kept = before.filter(shift => shift.id != leg.gives)
  new.skills.all(skill => limits.skills.has(skill))
    and kept.all(
      other => new.from - other.to >= limits.rest_minutes
        or other.from - new.to >= limits.rest_minutes
    )
    and [0, 1].all(week => {
      after = weekly_minutes(kept + [new], week)
      after <= limits.weekly_minutes or after <= weekly_minutes(before, week)
    })
}

fn is_chain(trade: Trade) -> Bool { trade.legs.any(leg => leg.takes is none) }

// Runs the shop, and checks after each event that the roster has changed only by a whole, allowed
// trade that's recorded as completed, and that no withdrawn shift has been reserved.
fn checked_run(shop: Scenario) -> Nodes {
  var simulation = Simulation.new(shop), roster = Roster.new(shop), seen = 0
  var agreed = Set<(TradeId, ShiftId?)>()
  while simulation.step() {
    nodes = simulation.nodes
    if nodes.store.decisions.size > seen {
      for entry in nodes.store.decisions.entry_list()[seen..] {
        if entry.value.outcome is not :completed { continue }
        expect entry.key.legs.all(leg => roster.allows(shop, leg))
        roster.carry_out(entry.key)
      }

      seen = nodes.store.decisions.size
    }

    expect nodes.store.holders == roster.holders
    for device in nodes.phones {
      expect_in_step(nodes.store, device)
      expect simulation.now * 2 >= shop.trading_time or not device.diary.pending().any(is_chain)
      for slot in device.diary.slots {
        part = ((slot.reservation else continue).trade.id, slot.shift?.id)
        expect agreed.has(part) or withdrawn_by(shop, slot.shift?.id, simulation.now) is none
        agreed.add(part)
      }
    }
  }

  simulation.nodes
}

// A phone shows the store's roster, apart from completed trades that it hasn't heard of yet.
fn expect_in_step(record: Store, device: Phone) {
  due = device.diary.slots.filter_map(slot => match slot.reservation {
    some(held) if record.outcome(held.trade) == :completed => held.takes?.id
    else => slot.shift?.id
  })

  expect record.holders.count(holder => holder == device.owner) == due.size
  expect due.all(id => record.holders[Int(id)] == device.owner)
}

fn is_settled(nodes: Nodes) -> Bool {
  nodes.phones.all(device => device.diary.pending().is_empty())
}

// Whether `legs` begin a circle or a chain that's made of `parts`.
fn can_close(legs: List<Leg>, parts: [Leg]) -> Bool {
  wanted = legs[legs.size - 1].takes
  wanted == legs[0].gives
    or (legs.size < 4
      and parts.any(
        next => next.gives == wanted
          and legs.all(leg => leg.person != next.person)
          and can_close(legs + [next], parts)
      ))
}

// No circle or chain could still be traded by the phones that are up.
fn expect_no_trade_left(shop: Scenario, nodes: Nodes) {
  var roster = Roster.new(shop), parts = List<Leg>()
  for trade, decision in nodes.store.decisions {
    if decision.outcome is :completed { roster.carry_out(trade) }
  }

  var choices: List<ShiftId?> = [none]
  for shift in shop.rota.shifts { choices.push(shift.id) }
  for device in nodes.phones {
    if is_down_for_good(shop, :phone(device.owner)) { continue }
    for gives in choices {
      if withdrawn_by(shop, gives) is not none { continue }
      legs = choices.map(takes => Leg { person: device.owner, gives, takes })
      parts.append(legs.filter(leg => roster.allows(shop, leg)))
    }
  }

  for leg in parts { expect not can_close([leg], parts) }
}

// The shop as it is, with days, give-aways and extras, and then with withdrawals too.
fn every_way(shop: Scenario) -> List<Scenario> {
  [shop, with_chains(shop), with_withdrawals(with_chains(shop))]
}

test "on a calm network, trading goes on until no trade is left, and nothing expires" (seed: u32) {
  for shop in every_way(calm_shop(seed)) {
    nodes = checked_run(shop)
    expect is_settled(nodes)
    expect not nodes.store.decisions.any((_, decision) => decision.outcome is :expired(_, _))
    expect_no_trade_left(shop, nodes)
  }
}

test "the rules hold through crashes and a bad network, and every phone catches up" (seed: u32) {
  for shop in every_way(stormy_shop(seed)) { expect is_settled(checked_run(shop)) }
}

test "given time after the outages, no circle or chain is left" (seed: u32) {
  for shop in every_way(Scenario { ..stormy_shop(seed), trading_time: 1000s, hold_time: 60s }) {
    expect_no_trade_left(shop, run(shop))
  }
}

test "the rules hold with late messages and lost nodes, and phones in reach catch up" (seed: u32) {
  set_time_limit(120s)
  for shop in every_way(harsh_shop(seed)) {
    for device in checked_run(shop).phones {
      if is_down_for_good(shop, :store) or is_down_for_good(shop, :phone(device.owner)) { continue }
      expect device.diary.pending().is_empty()
    }
  }
}

test "phones that are down for good don't stop the others from trading" (seed: u32) {
  shop = Scenario { ..shop_with_lost_phones(seed), trading_time: 1000s, hold_time: 60s }
  expect_no_trade_left(shop, run(shop))

  // Chains get only the second half of the time, so they need twice as much.
  longer = with_chains(Scenario { ..shop, trading_time: 2000s })
  expect_no_trade_left(longer, run(longer))
}

fn outage_kinds(shop: Scenario, node: Node, now: Duration) -> List<OutageKind> {
  shop.outages
    .filter(outage => outage.node == node and outage.from <= now < (outage.until else now + 1s))
    .map(outage => outage.kind)
}

test "a phone that's down is cut off, and works on what it knows unless it has crashed" (
  seed: u32,
) {
  shop = stormy_shop(seed)
  var simulation = Simulation.new(shop)
  while simulation.agenda.peek() is some(next) {
    node = match next.event {
      :tick(actor) | :crash(actor) => actor
      :withdrawal(shift) => :phone(shop.rota.holder(shift))
      :arrival(letter) => recipient(letter)
    }

    kinds = outage_kinds(shop, node, next.at)
    if node is :phone(person) and not kinds.is_empty() {
      var expected = copy simulation.nodes.phones[Int(person)]
      if next.event is :tick(_) and not kinds.has(:crash) {
        _ = expected.propose(shop.rota, allows_chains: next.at * 2 >= shop.trading_time)
      }

      scheduled = simulation.scheduled
      _ = simulation.step()

      var device = copy simulation.nodes.phones[Int(person)]
      expect device.diary == expected.diary
      expect simulation.agenda.unordered()
        .all(item => item.order <= scheduled or item.event is :tick(_))

      // A crash loses the offers that it had heard of.
      if kinds.has(:crash) {
        expect device.propose(shop.rota, allows_chains: true).is_empty()
      }
    } else {
      _ = simulation.step()
    }
  }
}

// When each offered shift is first reserved, whether by its owner's proposal or a colleague's.
fn first_reservations(shop: Scenario) -> Map<ShiftId, Duration> {
  var simulation = Simulation.new(shop), times = Map<ShiftId, Duration>()
  while simulation.step() {
    for device in simulation.nodes.phones {
      for slot in device.diary.slots {
        if slot.reservation is not none and slot.shift is some(held) and not times.has(held.id) {
          times[held.id] = simulation.now
        }
      }
    }
  }

  times
}

test "a withdrawal counts from its very moment, and no sooner" (seed: u32) {
  shop = with_chains(stormy_shop(seed))
  for entry in first_reservations(shop).entry_list().last_items(2) {
    (shift, at) = (entry.key, entry.value)
    in_time = Scenario { ..shop, withdrawals: [Withdrawal { shift, at }] }
    too_late = Scenario { ..shop, withdrawals: [Withdrawal { shift, at: at + 1ms }] }
    expect not first_reservations(in_time).has(shift)
    expect first_reservations(too_late).get(shift) == at
  }
}

// The same shop, where each shift that's traded is withdrawn this long after it changes hands.
fn withdrawing_traded(take shop: Scenario, delay: Duration) -> Scenario {
  for trade, decision in run(shop).store.decisions {
    if decision.outcome is not :completed { continue }
    for shift in trade.legs.filter_map(leg => leg.gives) {
      shop.withdrawals.push(Withdrawal { shift, at: decision.at + delay })
    }
  }

  shop
}

test "withdrawing each shift just after it changes hands leaves the report as it was" (seed: u32) {
  shop = with_chains(harsh_shop(seed))
  withdrawing = withdrawing_traded(shop, 1ms)
  expect report.render(withdrawing, run(withdrawing)) == report.render(shop, run(shop))
}

test "withdrawing each shift as it changes hands only adds a note to its line" (seed: u32) {
  shop = with_chains(harsh_shop(seed))
  withdrawing = withdrawing_traded(shop, 0s)
  text = audited_report(withdrawing)
  cut = text.lines().map(line => line.cut_text("; withdrawn too late, at "))
  expect cut.count(parts => parts.1 is not none) == withdrawing.withdrawals.size
  expect cut.map(parts => parts.0) == report.render(shop, run(shop)).lines()
}

test "offers that are withdrawn at the start lead to the trades that no offer would" (seed: u32) {
  var withdrawing = with_withdrawals(with_chains(stormy_shop(seed)))
  for edit withdrawal in withdrawing.withdrawals { withdrawal.at = 0s }

  var without = Scenario { ..withdrawing, withdrawals: [] }
  for edit diary in without.diaries {
    var slots = diary.slots.filter(slot => not slot.is_extra)
    for edit slot in slots {
      if withdrawn_by(withdrawing, slot.shift?.id) is not none { slot.accepts = Wishes {} }
    }

    diary = Diary.new(diary.limits, slots)
  }

  expect run(withdrawing).store == run(without).store
}

test "the generated shops reach every end for a trade whose shift is withdrawn meanwhile" {
  var kinds = Set<Text>()
  for seed in 0..150 {
    var simulation = Simulation.new(with_withdrawals(with_chains(stormy_shop(seed))))
    var overtaken = List<Trade>()
    while simulation.agenda.peek() is some(next) {
      if next.event is :withdrawal(shift) {
        pending = simulation.nodes.phones[Int(simulation.nodes.rota.holder(shift))].diary.pending()
        undecided = pending.filter(trade => not simulation.nodes.store.decisions.has(trade))
        overtaken.append(undecided.filter(trade => trade.legs.any(leg => leg.gives == shift)))
      }

      _ = simulation.step()
    }

    for outcome in overtaken.filter_map(trade => simulation.nodes.store.outcome(trade)) {
      kinds.add(match outcome {
        :completed => "completed"
        :expired(_, _) => "expired"
        :collided(_, _) => "collided"
      })
    }
  }

  expect kinds.keys().sorted() == ["collided", "completed", "expired"]
}

test "a seed repeats its run" (seed: u32) {
  expect run(stormy_shop(seed)).store == run(stormy_shop(seed)).store
}

test "the generated shops reach every way for a trade to end" {
  set_time_limit(120s)
  var kinds = Set<Text>()
  for seed in 0..150 {
    for trade, decision in checked_run(stormy_shop(seed)).store.decisions {
      kinds.add(match decision.outcome {
        :completed => "circle of {trade.legs.size}"
        :expired(_, _) => "expired"
        :collided(_, :reserved_for(_)) => "reserved"
        :collided(_, :not_held) => "gone"
        :collided(_, :too_little_rest(_, some(_))) => "pending rest"
        :collided(_, :too_many_minutes(_, pending)) if not pending.is_empty() => "pending minutes"
        :collided(_, _) => continue
      })
    }
  }

  expect kinds.keys().sorted() == [
    "circle of 2", "circle of 3", "circle of 4", "expired", "gone", "pending minutes",
    "pending rest", "reserved",
  ]
}

test "the generated shops reach every kind of chain, and every way for one to end" {
  set_time_limit(120s)
  var kinds = Set<Text>()
  for seed in 0..300 {
    for trade, decision in checked_run(with_chains(stormy_shop(seed))).store.decisions {
      if not is_chain(trade) { continue }
      kinds.add(match decision.outcome {
        :completed => "chain of {trade.legs.size}"
        :expired(_, _) => "expired"
        :collided(_, :reserved_for(_)) => "reserved"
        :collided(_, :not_held) => "gone"
        :collided(_, :at_most_reached(pending)) => if pending.is_empty() {
          "no room"
        } else {
          "pending room"
        }
        :collided(_, :too_little_rest(_, some(_))) => "pending rest"
        :collided(_, :too_many_minutes(_, pending)) if not pending.is_empty() => "pending minutes"
        :collided(_, _) => continue
      })
    }
  }

  expect kinds.keys().sorted() == [
    "chain of 2", "chain of 3", "chain of 4", "expired", "gone", "no room", "pending minutes",
    "pending rest", "pending room", "reserved",
  ]
}

test "the harsh shops reach trades that outlive a node, and words that come too late" {
  set_time_limit(120s)
  var kinds = Set<Text>()
  for seed in 0..150 {
    shop = harsh_shop(seed)
    nodes = run(shop)
    for trade in nodes.phones.flat_map(device => device.diary.pending()) {
      kinds.add(match nodes.store.outcome(trade) {
        none => "left undecided"
        some(:completed) => "completed unheard"
        some(_) => "called off unheard"
      })
    }

    if shop.links.min_delay_ms < shop.hold_time.ms() { continue }
    for _, decision in nodes.store.decisions {
      if decision.outcome is :expired(_, _) { kinds.add("expired by delay") }
    }
  }

  expect kinds.keys().sorted()
    == ["called off unheard", "completed unheard", "expired by delay", "left undecided"]
}

// Runs the shop, and checks its report against the messages that arrived.
fn audited_report(shop: Scenario) -> Text {
  var simulation = Simulation.new(shop), audit = Audit.new(shop)
  while simulation.agenda.peek() is some(next) {
    match next.event {
      :arrival(letter) => audit.see_arrival(letter, next.at, simulation.nodes.phones)
      :tick(:store) => audit.see_store_tick(next.at)
      :tick(:phone(person)) => audit.see_phone_tick(simulation.nodes.phones[Int(person)], next.at)
      :crash(_) | :withdrawal(_) => {}
    }

    _ = simulation.step()
  }

  text = report.render(shop, simulation.nodes)
  audit.expect_true(text, simulation.nodes.phones)
  text
}

fn shops_to_audit(seed: Int) -> List<Scenario> {
  shops = [calm_shop(seed), stormy_shop(seed), harsh_shop(seed), cut_short(stormy_shop(seed))]
  shops.flat_map(every_way)
}

test "every line of the report is true, and none is missing" (seed: u32) {
  set_time_limit(120s)
  for shop in shops_to_audit(seed) { _ = audited_report(shop) }
}

// The rarest reason comes up about once in 300 seeds.
test "the audited reports reach every kind of reason" {
  set_time_limit(120s)
  text = List.filled_by(1000, seed => shops_to_audit(seed).map(audited_report).join("")).join("")
  collisions = text.lines().filter(line => line.contains(" collided at "))
  for phrase in [
    "already traded", "had reserved", "already taken", "already due", "had withdrawn",
  ] {
    expect collisions.any(line => line.contains(phrase))
  }

  for phrase in ["too little rest", "would put", "no room"] {
    lines = collisions.filter(line => line.contains(phrase))
    expect 0 < lines.count(line => line.contains("counting the pending")) < lines.size
  }

  others = [
    "didn't hear from",
    "was undecided",
    "went to",
    "lacks the skill",
    "doesn't offer",
    "would fit",
    "no colleague offers",
    "could pick up",
    "nobody wants",
    "withdrawn at",
    "withdrawn too late",
    "hasn't heard",
    "down in that time: the store, p",
    "down in that time: p",
  ]
  for phrase in others { expect text.contains(phrase) }
}
