// Generates small, busy shops, in which many trades overlap and the limits are tight.
import random
import ./diary { Diary, Limits, Slot }
import ./network { Links, Node, Outage, OutageKind }
import ./rota { Day, PersonId, Rota, Shift, ShiftId }
import ./samples { shift }
import ./scenario { Scenario, Withdrawal }
import ./trade { Leg }
import ./wishes { Extra, Wishes }

// The shifts run from a Friday to a Tuesday, so they're in two weeks. There are no faults.
pub fn calm_shop(seed: Int) -> Scenario {
  var rng = random.new(seed)
  people = rng.between(2, 9)
  shifts = List.filled_by(people * rng.between(1, 3), id => {
    start = rng.between(4 * 24, 9 * 24)
    shift(id, start, start + rng.between(3, 10), if rng.chance(0.2) { ["keys"] } else { [] })
  })

  rota = Rota.new(shifts, List.filled_by(shifts.size, id => PersonId(id % people)))
  mixing = rng.float()
  Scenario {
    people: List.filled_by(people, id => "p{id}"),
    shift_names: List.filled_by(shifts.size, id => "s{id}"),
    rota,
    diaries: List.filled_by(people, id => random_diary(edit rng, rota, PersonId(id), mixing)),
    links: Links {},
    outages: [],
    seed,
    trading_time: 200s,
    settling_time: 30s,
    hold_time: 20s,
  }
}

fn random_diary(edit rng: random.Rng, rota: Rota, me: PersonId, mixing: F64) -> Diary {
  limits = Limits {
    skills: if rng.chance(0.6) { ["keys"] } else { [] },
    rest_minutes: u32(rng.below(12) * 60),
    weekly_minutes: u32(rng.between(8, 20) * 60),
  }

  // Favoring the next of four teams makes long circles that have no shortcut.
  others = rota.shifts.map(other => other.id).filter(id => {
    holder = rota.holder(id)
    holder != me and (Int(holder) % 4 == (Int(me) + 1) % 4 or rng.chance(mixing))
  })

  var slots = List<Slot>()
  for held in rota.shifts {
    if rota.holder(held.id) != me { continue }
    shifts = rng.sample(others, min(rng.below(7), others.size))
    slots.push(Slot { shift: held, accepts: Wishes { shifts } })
  }

  Diary.new(limits, slots)
}

// The same shop on a bad network, with outages that are all over 120 seconds in.
pub fn stormy_shop(seed: Int) -> Scenario {
  var rng = random.stream(seed, 2), shop = calm_shop(seed)
  shop.links = Links {
    max_delay_ms: u32(rng.between(20, 9000)),
    loss_percent: rng.below(35),
    duplicate_percent: rng.below(50),
  }

  for _ in 0..rng.below(20) {
    node: Node = if rng.chance(0.3) {
      :store
    } else {
      :phone(PersonId(rng.below(shop.people.size)))
    }

    from = rng.below(80_000) * 1ms
    until = from + rng.between(1, if rng.chance(0.5) { 1000 } else { 40_000 }) * 1ms
    shop.outages.push(Outage {
      node,
      kind: if rng.chance(0.6) { :crash } else { :offline },
      from,
      until,
    })
  }

  shop.settling_time = 300s
  shop
}

// A stormy shop in which up to three phones go down for good, at any point in their trades.
pub fn shop_with_lost_phones(seed: Int) -> Scenario {
  var rng = random.stream(seed, 3), shop = stormy_shop(seed)
  for _ in 0..rng.between(1, 3) {
    shop.outages.push(lasting_outage(edit rng, :phone(PersonId(rng.below(shop.people.size)))))
  }

  shop
}

// The same, where a message may also outlast the hold time, and the store may go down for good.
pub fn harsh_shop(seed: Int) -> Scenario {
  var rng = random.stream(seed, 4), shop = shop_with_lost_phones(seed)
  shop.hold_time = rng.between(1, 20) * 1s
  shop.links.max_delay_ms = u32(shop.hold_time.ms() * rng.between(1, 3))
  if rng.chance(0.2) { shop.links.min_delay_ms = u32(shop.hold_time.ms()) }
  if rng.chance(0.2) { shop.outages.push(lasting_outage(edit rng, :store)) }
  shop.settling_time = 700s
  shop
}

fn lasting_outage(edit rng: random.Rng, node: Node) -> Outage {
  kind: OutageKind = if rng.chance(0.5) { :crash } else { :offline }
  Outage { node, kind, from: rng.below(100_000) * 1ms, until: none }
}

pub fn is_down_for_good(shop: Scenario, node: Node) -> Bool {
  shop.outages.any(outage => outage.node == node and outage.until is none)
}

// The same shop, stopped in the middle of trading. Some trades are left undecided, and some phones
// are behind.
pub fn cut_short(shop: Scenario) -> Scenario {
  Scenario { ..shop, trading_time: (shop.seed % 150) * 1s, settling_time: 0s }
}

// The same shop with shorter lists, where people also accept days, give shifts away and pick up
// extra ones.
pub fn with_chains(take shop: Scenario) -> Scenario {
  var rng = random.stream(shop.seed, 5)
  for id in 0..shop.diaries.size {
    var limits = copy shop.diaries[id].limits, slots = shop.diaries[id].slots
    for edit slot in slots {
      slot.accepts.shifts.truncate(rng.below(4))
      slot.accepts.days = random_days(edit rng, if rng.chance(0.3) { 2 } else { 0 })
      slot.accepts.is_give_away = rng.chance(0.3)
    }

    others =
      shop.rota.shifts.map(other => other.id).filter(other => Int(shop.rota.holder(other)) != id)
    accepts = Wishes {
      shifts: rng.sample(others, min(rng.below(4), others.size)),
      days: random_days(edit rng, rng.below(4)),
    }

    if rng.chance(0.6) and not accepts.is_empty() {
      limits.extra = Extra { at_most: rng.between(1, 3), accepts }
      limits.weekly_minutes += u32(rng.below(20) * 60)
    }

    shop.diaries[id] = Diary.new(limits, slots)
  }

  shop
}

// The same shop, where some offers are withdrawn while circles or chains are being traded, and some
// around the end of the run.
pub fn with_withdrawals(take shop: Scenario) -> Scenario {
  var rng = random.stream(shop.seed, 6)
  starts = [0s, 0s, shop.trading_time / 2, max(shop.trading_time + shop.settling_time - 15s, 0s)]
  for id in shop.rota.shifts.map(offered => offered.id) {
    if offer_of(shop, id) == Wishes {} or rng.chance(0.6) { continue }
    shop.withdrawals.push(Withdrawal { shift: id, at: starts[rng.below(4)] + rng.below(30) * 1s })
  }

  shop
}

// When the offer was withdrawn, if that's before the run's end, and by `now` if that's given.
pub fn withdrawn_by(shop: Scenario, gives: ShiftId?, now: Duration? = none) -> Duration? {
  at = try shop.withdrawals.first_where(withdrawal => withdrawal.shift == gives)?.at
  if at <= (now else at) and at < shop.trading_time + shop.settling_time { at } else { none }
}

// No shift starts on day 3.
fn random_days(edit rng: random.Rng, count: Size) -> List<Day> {
  rng.sample(List.filled_by(7, i => Day(i + 3)), count)
}

// What the shift's first holder would take for it.
pub fn offer_of(shop: Scenario, gives: ShiftId) -> Wishes {
  slots = shop.diaries[Int(shop.rota.holder(gives))].slots
  slots.filter(slot => slot.shift?.id == gives)[0].accepts
}

pub fn colleagues_on(shop: Scenario, person: PersonId, day: Int) -> List<ShiftId> {
  on_day = shop.rota.shifts.filter(other => other.from / (24 * 60) == day).map(other => other.id)
  on_day.filter(id => shop.rota.holder(id) != person)
}

// Whether the person agreed to this part in a trade when the run began.
pub fn agreed_to(shop: Scenario, leg: Leg) -> Bool {
  wishes = if leg.gives is some(id) {
    offer_of(shop, id)
  } else {
    shop.diaries[Int(leg.person)].limits.extra.accepts
  }

  takes = leg.takes else return wishes.is_give_away
  wishes.shifts.has(takes)
    or wishes.days.any(day => colleagues_on(shop, leg.person, day).has(takes))
}

// Generated shifts are in whole hours, on a clock that never changes.
pub fn weekly_minutes(shifts: [Shift], week: Int) -> Int {
  var minutes = 0
  for shift in shifts {
    for hour in shift.from / 60..shift.to / 60 {
      if hour / 168 == week { minutes += 60 }
    }
  }

  minutes
}
