// Reads the JSON file that describes a shop, its staff's offers and the faults to simulate.
import json { Json }
import time
import tzdata
import unicode
import ./diary { Diary, Limits, Slot }
import ./network { Links, Node, Outage, OutageKind }
import ./rota {
  Day, PersonId, Rota, Shift, ShiftId, day_of, midnight_of, minutes_per_day, minutes_per_week,
  week_of,
}
import ./shop_clock { ShopClock }
import ./wishes { Extra, Wishes }

// The shift's first holder takes back their offer of it.
pub data Withdrawal { shift: ShiftId, at: Duration }

// The names and the diaries are in the order of their ids.
pub data Scenario {
  people: List<Text>,
  shift_names: List<Text>,
  rota: Rota,
  diaries: List<Diary>,
  withdrawals: List<Withdrawal> = [],
  links: Links,
  outages: List<Outage>,
  seed: Int,
  trading_time: Duration,
  settling_time: Duration,
  hold_time: Duration,
}

// Whether each shift starts in its holder's diary, and in no other.
pub spec fn Scenario.is_consistent(self) -> Bool {
  every holder in @rota.holders { Int(holder) < @diaries.size } and every id, diary in @diaries {
    lists_shifts_of(@rota, @rota.holders, PersonId(id), diary.slots)
  }
}

// Whether the slots have just the shifts that `holders` gives the person, each once and as it
// was published.
pub spec fn lists_shifts_of(
  rota: Rota,
  holders: [PersonId],
  person: PersonId,
  slots: [Slot],
) -> Bool {
  every slot in slots {
    if slot.shift is some(shift) { rota.has(shift) and holders.get(Int(shift.id)) == person }
  }
    and every i, slot in slots {
      every j, other in slots {
        i == j or slot.shift is none or slot.shift?.id != other.shift?.id
      }
    }
    and every id, holder in holders {
      holder != person or any slot in slots { slot.shift is some(shift) and Int(shift.id) == id }
    }
}

pub data Invalid { message: Text }

type Name = Text
  where not it.chars.all(c => c.is_space() or unicode.is_default_ignorable(c)), "can't be blank",
    unicode.trim(it) == it, "can't start or end with a space",
    it.chars.all(c => not c.is_unsafe_to_print()), "can't have control characters"

type WholeMinute = time.TimeOfDay where it.second == 0 and it.ms == 0, "must be written as HH:MM"
type AtMost = Int where it >= 1
type HoldSeconds = u32 where it >= 1

data ScenarioFile is Json {
  shifts: List<ShiftEntry>,
  people: List<PersonEntry>,
  time_zone: Text?,
  network: Links = Links {},
  store_outages: List<OutageEntry> = [],
  seed: Int = 1,
  trading_seconds: u32 = 900,
  settling_seconds: u32 = 900,
  hold_seconds: HoldSeconds = 60,
}

data ShiftEntry {
  id: Name,
  date: time.Date,
  from: WholeMinute,
  to: WholeMinute,
  holder: Name,
  skills: List<Name> = [],
}

data PersonEntry {
  name: Name,
  skills: List<Name> = [],
  rest_minutes: u32,
  weekly_minutes: u32,
  offers: List<OfferEntry> = [],
  extra: ExtraEntry?,
  outages: List<OutageEntry> = [],
}

data OfferEntry {
  gives: Name,
  accepts: List<Name> = [],
  days: List<time.Date> = [],
  give_away: Bool = false,
  withdraw_seconds: u32?,
}
  where give_away or not (accepts.is_empty() and days.is_empty()),
    "accepts can't be empty without days or give_away"

data ExtraEntry { at_most: AtMost, accepts: List<Name> = [], days: List<time.Date> = [] }
  where not (accepts.is_empty() and days.is_empty()), "accepts can't be empty without days"

data OutageEntry { kind: OutageKind, from_seconds: u32, until_seconds: u32? }
  where not (until_seconds is some(end) and end <= from_seconds), "must end after it starts"

pub fn parse(source: [u8]) -> Scenario {
  claim if succeeds { result.is_consistent() }

  file = json.decode_strict<ScenarioFile>(source) catch e { fail Invalid { message: "{e}" } }
  from_file(file)
}

fn from_file(file: ScenarioFile) -> Scenario {
  claim if succeeds { result.is_consistent() }

  // The rules are kept for the very shifts, limits and offers that were written.
  claim if succeeds {
    result.rota.shifts.size == file.shifts.size and every id, entry in file.shifts {
      entry.describes(result.rota.shifts[id])
        and file.people.get(Int(result.rota.holders[id]))?.name == entry.holder
    }
  }

  // Each shift really starts and ends when the shop's clock shows its times.
  claim if succeeds {
    every shift in result.rota.shifts { is_timed_by(clock_in(file.time_zone), shift) }
  }

  claim if succeeds {
    result.diaries.size == file.people.size and every id, person in file.people {
      person.has_limits(result.diaries[id].limits)
        and person.would_pick_up(result.diaries[id].limits.extra, file.shifts)
        and every slot in result.diaries[id].slots { person.consents_to(slot, file.shifts) }
    }
  }

  claim if succeeds { file.lists_just(result.withdrawals) }

  clock = clock_in(file.time_zone)
  people = Names.new("person", file.people.map(person => Text(person.name)))
  shifts = Names.new("shift", file.shifts.map(shift => Text(shift.id)))
  rota = Rota.new(
    List.filled_by(file.shifts.size, id => file.shifts[id].to_shift(ShiftId(id), clock)),
    file.shifts.map(shift => PersonId(people.position(shift.holder))),
  )

  var diaries = List<Diary>(), outages = file.store_outages.map(entry => entry.to_outage(:store))
  prove every holder in rota.holders { Int(holder) < file.people.size }
  for id, person in file.people {
    invariant diaries.size == id
    invariant every i, diary in diaries {
      file.people[i].has_limits(diary.limits)
        and file.people[i].lists_extra(diary.limits.extra, shifts)
        and every slot in diary.slots { file.people[i].lists(slot, shifts) }
    }

    diaries.push(person.to_diary(PersonId(id), rota, shifts))
    outages.append(person.outages.map(entry => entry.to_outage(:phone(PersonId(id)))))
  }

  Scenario {
    people: people.positions.keys(),
    shift_names: shifts.positions.keys(),
    rota,
    diaries,
    withdrawals: file.to_withdrawals(shifts),
    links: file.network,
    outages,
    seed: file.seed,
    trading_time: Duration.from_seconds(file.trading_seconds),
    settling_time: Duration.from_seconds(file.settling_seconds),
    hold_time: Duration.from_seconds(file.hold_seconds),
  }
}

// Whether the shift has the entry's times and skills. No Shift is over a day long on the clock, so
// the time of day settles when it ends.
spec fn ShiftEntry.describes(self, shift: Shift) -> Bool {
  shift.from - midnight_of(@date) == @from.hour * 60 + @from.minute
    and (shift.to - midnight_of(@date)) % minutes_per_day == @to.hour * 60 + @to.minute
    and are_same_names(@skills, shift.skills)
}

spec fn is_timed_by(clock: ShopClock, shift: Shift) -> Bool {
  next_monday = (shift.week + 1) * minutes_per_week
  clock.first_shows(shift.from, shift.start)
    and clock.first_shows(shift.to, shift.end)
    and if shift.to <= next_monday {
      shift.week_break == shift.end
    } else {
      clock.first_reaches(next_monday, shift.week_break)
    }
}

spec fn PersonEntry.has_limits(self, limits: Limits) -> Bool {
  limits.rest_minutes == @rest_minutes
    and limits.weekly_minutes == @weekly_minutes
    and limits.extra.at_most == (@extra?.at_most else 0)
    and are_same_names(@skills, limits.skills)
}

spec fn are_same_names(written: [Name], kept: [Text]) -> Bool {
  kept.size == written.size and every i, name in written { kept[i] == name }
}

// Whether the slot accepts only what the person listed for its shift. One with no shift is extra.
spec fn PersonEntry.consents_to(self, slot: Slot, shifts: [ShiftEntry]) -> Bool {
  shift = slot.shift else return slot.is_extra
  slot.accepts.is_empty()
    or (shifts.get(Int(shift.id)) is some(gives) and any offer in @offers {
      offer.gives == gives.id
        and offer.give_away == slot.accepts.is_give_away
        and are_written(slot.accepts, offer.accepts, offer.days, shifts)
    })
}

spec fn PersonEntry.would_pick_up(self, extra: Extra, shifts: [ShiftEntry]) -> Bool {
  entry = @extra else return extra.accepts.is_empty()
  are_written(extra.accepts, entry.accepts, entry.days, shifts)
}

// Whether each withdrawal that was written is there, with its shift and its time, and no other is.
spec fn ScenarioFile.lists_just(self, withdrawals: [Withdrawal]) -> Bool {
  every person in @people {
    every offer in person.offers {
      offer.withdraw_seconds is none
        or any withdrawal in withdrawals { offer.asks_for(withdrawal, @shifts) }
    }
  }
    and every withdrawal in withdrawals {
      any person in @people {
        any offer in person.offers { offer.asks_for(withdrawal, @shifts) }
      }
    }
}

spec fn OfferEntry.asks_for(self, withdrawal: Withdrawal, shifts: [ShiftEntry]) -> Bool {
  shifts.get(Int(withdrawal.shift))?.id == @gives
    and @withdraw_seconds is some(seconds)
    and withdrawal.at == Int(seconds) * 1s
}

spec fn are_written(
  wishes: Wishes,
  accepts: [Name],
  days: [time.Date],
  shifts: [ShiftEntry],
) -> Bool {
  every id in wishes.shifts { shifts.get(Int(id)) is some(takes) and accepts.has(takes.id) }
    and are_among(wishes.days, days)
}

// The same three, by the names' positions.
spec fn PersonEntry.lists(self, slot: Slot, shifts: Names) -> Bool {
  shift = slot.shift else return slot.is_extra
  slot.accepts.is_empty() or any offer in @offers {
    shifts.positions.get(offer.gives) == Int(shift.id)
      and offer.give_away == slot.accepts.is_give_away
      and are_listed(slot.accepts, offer.accepts, offer.days, shifts)
  }
}

spec fn PersonEntry.lists_extra(self, extra: Extra, shifts: Names) -> Bool {
  entry = @extra else return extra.accepts.is_empty()
  are_listed(extra.accepts, entry.accepts, entry.days, shifts)
}

spec fn are_listed(wishes: Wishes, accepts: [Name], days: [time.Date], shifts: Names) -> Bool {
  every id in wishes.shifts {
    any name in accepts { shifts.positions.get(name) == Int(id) }
  } and are_among(wishes.days, days)
}

spec fn are_among(days: [Day], dates: [time.Date]) -> Bool {
  every day in days {
    any date in dates { midnight_of(date) == day * minutes_per_day }
  }
}

type Names { noun: Text, positions: Map<Text, Size> }

fn Names.new(noun: Str, names: [Text]) -> Names {
  claim if succeeds {
    every name, position in result.positions { names.get(position) == name }
  }

  var positions = Map<Text, Size>()
  for position, name in names {
    if positions.has(name) {
      fail Invalid { message: "the {noun} {name} is listed twice" }
    }

    positions[name] = position
  }

  Names { noun, positions }
}

fn Names.position(self, name: Str) -> Size {
  @positions.get(name) else fail Invalid { message: "there's no {@noun} called {name}" }
}

// The zones are built in, so that a scenario gives the same report on any machine.
fn clock_in(time_zone: Text?) -> ShopClock {
  claim if succeeds { (result.zone is none) == (time_zone is none) }

  name = time_zone else return ShopClock { zone: none }
  if name != "UTC" and not name.contains("/") {
    advice = "give a name such as Europe/London"
    fail Invalid { message: "the time zone {name} doesn't say where the shop is, so {advice}" }
  }

  zone = tzdata.load(name) else fail Invalid { message: "there's no time zone called {name}" }
  ShopClock { zone }
}

// A shift that ends at or before its starting time ends on the next day.
fn ShiftEntry.to_shift(self, id: ShiftId, clock: ShopClock) -> Shift {
  claim if succeeds {
    result.id == id and @describes(result) and is_timed_by(clock, result)
  }

  from = midnight_of(@date) + @from.hour * 60 + @from.minute
  var to = midnight_of(@date) + @to.hour * 60 + @to.minute
  if to <= from { to += minutes_per_day }
  start = clock.first_showing(from)
    else fail Invalid { message: "the shift {@id} starts at a time that the clock skips" }
  end = clock.first_showing(to)
    else fail Invalid { message: "the shift {@id} ends at a time that the clock skips" }

  week = week_of(from)
  week_break = if to > (week + 1) * minutes_per_week { clock.start_of(week + 1) } else { end }
  Shift { id, from, to, week, start, week_break, end, skills: @skills.map(skill => Text(skill)) }
}

fn PersonEntry.to_diary(self, me: PersonId, rota: Rota, shifts: Names) -> Diary {
  claim if succeeds { lists_shifts_of(rota, rota.holders, me, result.slots) }
  claim if succeeds {
    @has_limits(result.limits) and @lists_extra(result.limits.extra, shifts)
  }

  claim if succeeds {
    every slot in result.slots { @lists(slot, shifts) }
  }

  var slots = Map<ShiftId, Slot>()
  for done, shift in rota.shifts {
    invariant indexes_shifts_of(rota, me, slots, done)
    invariant every _, slot in slots { slot.accepts.is_empty() }

    if rota.holder(shift.id) == me { slots[shift.id] = Slot { shift } }
  }

  for offer in @offers {
    invariant indexes_shifts_of(rota, me, slots, rota.shifts.size)
    invariant every _, slot in slots { @lists(slot, shifts) }

    edit slot = slots.get(ShiftId(shifts.position(offer.gives)))
      else fail Invalid { message: "{@name} offers {offer.gives}, which is someone else's" }
    if not slot.accepts.is_empty() {
      fail Invalid { message: "{@name} offers {offer.gives} twice" }
    }

    slot.accepts = @to_wishes(me, offer.accepts, offer.days, rota, shifts)
    slot.accepts.is_give_away = offer.give_away
  }

  limits = Limits {
    skills: @skills.map(skill => Text(skill)),
    rest_minutes: @rest_minutes,
    weekly_minutes: @weekly_minutes,
    extra: if @extra is some(entry) {
      Extra {
        at_most: entry.at_most,
        accepts: @to_wishes(me, entry.accepts, entry.days, rota, shifts),
      }
    } else {
      Extra {}
    },
  }

  Diary.new(limits, slots.values())
}

fn PersonEntry.to_wishes(
  self,
  me: PersonId,
  accepts: [Name],
  days: [time.Date],
  rota: Rota,
  shifts: Names,
) -> Wishes {
  claim if succeeds {
    are_listed(result, accepts, days, shifts) and not result.is_give_away
  }

  var wishes = Wishes {}
  for name in accepts {
    id = ShiftId(shifts.position(name))
    if rota.holder(id) == me {
      fail Invalid { message: "{@name} accepts {name}, which is their own" }
    }

    wishes.shifts.push_unique(id)
  }

  for date in days { wishes.days.push_unique(day_of(midnight_of(date))) }
  wishes
}

// Whether the slots are for the person's shifts among the first `count`, each under its own id.
spec fn indexes_shifts_of(
  rota: Rota,
  person: PersonId,
  slots: Map<ShiftId, Slot>,
  count: Int,
) -> Bool {
  every id, slot in slots {
    slot.shift?.id == id
      and not slot.is_extra
      and rota.has(slot.shift)
      and rota.holders.get(Int(id)) == person
  }
    and every id, holder in rota.holders {
      id >= count or holder != person or slots.has(ShiftId(id))
    }
}

fn ScenarioFile.to_withdrawals(self, shifts: Names) -> List<Withdrawal> {
  proved require every name, position in shifts.positions { @shifts.get(position)?.id == name }

  claim if succeeds { @lists_just(result) }

  var withdrawals = List<Withdrawal>()
  for offer in @people.flat_map(person => person.offers) {
    at = Duration.from_seconds(offer.withdraw_seconds else continue)
    withdrawals.push(Withdrawal { shift: ShiftId(shifts.position(offer.gives)), at })
  }

  withdrawals
}

fn OutageEntry.to_outage(self, node: Node) -> Outage {
  Outage {
    node,
    kind: @kind,
    from: Duration.from_seconds(@from_seconds),
    until: @until_seconds.map(seconds => Duration.from_seconds(seconds)),
  }
}
