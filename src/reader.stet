// Turns a JSON file into a Scenario, or says what's wrong with it. reader_json.stet has the file's
// shapes, and reader_spec.stet defines the terms that the claims use.
import json { Json }
import time
import tzdata
import unicode
import ./diary { Diary, Limits, Slot, matches_roster }
import ./network { Links, Node, Outage, OutageKind }
import ./rota {
  Day, PersonId, Rota, Shift, ShiftId, day_of, midnight_of, minutes_per_day, minutes_per_week,
  week_of,
}
import ./scenario { Scenario, Withdrawal }
import ./shop_clock { ShopClock }
import ./wishes { Extra, Wishes }

part reader_json, reader_spec

pub data Invalid { message: Text }

pub fn parse(source: [u8]) -> Scenario {
  claim if succeeds { result.is_consistent() }

  file = json.decode_strict<ScenarioFile>(source) catch e { fail Invalid { message: "{e}" } }
  from_file(file)
}

fn from_file(file: ScenarioFile) -> Scenario {
  claim if succeeds { result.is_consistent() }

  // The rules are kept for the very shifts, limits and offers that were written.
  claim if succeeds {
    result.rota.shifts.size == file.shifts.size and every id, entry in file.shifts {
      entry.describes(result.rota.shifts[id])
        and file.people.get(Int(result.rota.holders[id]))?.name == entry.holder
    }
  }

  // Each shift really starts and ends when the shop's clock shows its times.
  claim if succeeds {
    every shift in result.rota.shifts { is_timed_by(clock_in(file.time_zone), shift) }
  }

  claim if succeeds {
    result.diaries.size == file.people.size and every id, person in file.people {
      person.has_limits(result.diaries[id].limits)
        and person.consents_to_extra(result.diaries[id].limits.extra, file.shifts)
        and every slot in result.diaries[id].slots { person.consents_to_slot(slot, file.shifts) }
    }
  }

  claim if succeeds { file.has_just_withdrawals(result.withdrawals) }

  clock = clock_in(file.time_zone)
  people = Names.new("person", file.people.map(person => Text(person.name)))
  shifts = ShiftIndex.new(file.shifts)
  rota = Rota.new(
    List.filled_by(file.shifts.size, id => file.shifts[id].to_shift(ShiftId(id), clock)),
    file.shifts.map(shift => PersonId(people.position(shift.holder))),
  )

  var diaries = List<Diary>(), outages = file.store_outages.map(entry => entry.to_outage(:store))
  prove every holder in rota.holders { Int(holder) < file.people.size }
  for id, person in file.people {
    invariant diaries.size == id
    invariant every i, diary in diaries {
      file.people[i].has_limits(diary.limits)
        and file.people[i].consents_to_extra(diary.limits.extra, file.shifts)
        and every slot in diary.slots { file.people[i].consents_to_slot(slot, file.shifts) }
    }

    diaries.push(person.to_diary(PersonId(id), rota, shifts))
    outages.append(person.outages.map(entry => entry.to_outage(:phone(PersonId(id)))))
  }

  Scenario {
    people: people.positions.keys(),
    shift_names: shifts.names.positions.keys(),
    rota,
    diaries,
    withdrawals: file.to_withdrawals(shifts),
    links: file.network,
    outages,
    seed: file.seed,
    trading_time: Duration.from_seconds(file.trading_seconds),
    settling_time: Duration.from_seconds(file.settling_seconds),
    hold_time: Duration.from_seconds(file.hold_seconds),
  }
}

// ---- Shifts ----

// The zones are built in, so that a scenario gives the same report on any machine.
fn clock_in(time_zone: Text?) -> ShopClock {
  claim if succeeds { (result.zone is none) == (time_zone is none) }

  name = time_zone else return ShopClock { zone: none }
  if name != "UTC" and not name.contains("/") {
    advice = "give a name such as Europe/London"
    fail Invalid { message: "the time zone {name} doesn't say where the shop is, so {advice}" }
  }

  zone = tzdata.load(name) else fail Invalid { message: "there's no time zone called {name}" }
  ShopClock { zone }
}

// A shift that ends at or before its starting time ends on the next day.
fn ShiftEntry.to_shift(self, id: ShiftId, clock: ShopClock) -> Shift {
  claim if succeeds {
    result.id == id and @describes(result) and is_timed_by(clock, result)
  }

  from = midnight_of(@date) + @from.hour * 60 + @from.minute
  var to = midnight_of(@date) + @to.hour * 60 + @to.minute
  if to <= from { to += minutes_per_day }
  start = clock.first_showing(from)
    else fail Invalid { message: "the shift {@id} starts at a time that the clock skips" }
  end = clock.first_showing(to)
    else fail Invalid { message: "the shift {@id} ends at a time that the clock skips" }

  week = week_of(from)
  week_break = if to > (week + 1) * minutes_per_week { clock.start_of(week + 1) } else { end }
  Shift { id, from, to, week, start, week_break, end, skills: @skills.map(skill => Text(skill)) }
}

// ---- People ----

fn PersonEntry.to_diary(self, me: PersonId, rota: Rota, shifts: ShiftIndex) -> Diary {
  claim if succeeds { matches_roster(rota, rota.holders, me, result.slots) }
  claim if succeeds {
    @has_limits(result.limits) and @consents_to_extra(result.limits.extra, shifts.entries)
  }

  claim if succeeds {
    every slot in result.slots { @consents_to_slot(slot, shifts.entries) }
  }

  var slots = starting_slots(me, rota)
  @add_offers(edit slots, me, rota, shifts)
  Diary.new(@to_limits(me, rota, shifts), slots.values())
}

// A slot for each shift that the person holds, with nothing on offer yet.
fn starting_slots(me: PersonId, rota: Rota) -> Map<ShiftId, Slot> {
  claim indexes_shifts_of(rota, me, result)
  claim every _, slot in result { slot.accepts.is_empty() }

  var slots = Map<ShiftId, Slot>()
  for shift in rota.shifts {
    if rota.holder(shift.id) == me { slots[shift.id] = Slot { shift } }
  }

  slots
}

// Fails unless each offer is of a different one of the person's own shifts.
fn PersonEntry.add_offers(
  self,
  edit slots: Map<ShiftId, Slot>,
  me: PersonId,
  rota: Rota,
  shifts: ShiftIndex,
) {
  proved require indexes_shifts_of(rota, me, slots)
  proved require every _, slot in slots { slot.accepts.is_empty() }

  claim if succeeds { indexes_shifts_of(rota, me, slots) }
  claim if succeeds {
    every _, slot in slots { @consents_to_slot(slot, shifts.entries) }
  }

  for offer in @offers {
    invariant indexes_shifts_of(rota, me, slots)
    invariant every _, slot in slots { @consents_to_slot(slot, shifts.entries) }

    edit slot = slots.get(shifts.id_of(offer.gives))
      else fail Invalid { message: "{@name} offers {offer.gives}, which is someone else's" }
    if not slot.accepts.is_empty() {
      fail Invalid { message: "{@name} offers {offer.gives} twice" }
    }

    slot.accepts = @to_wishes(me, offer.accepts, offer.days, rota, shifts)
    slot.accepts.is_give_away = offer.give_away
  }
}

fn PersonEntry.to_limits(self, me: PersonId, rota: Rota, shifts: ShiftIndex) -> Limits {
  claim if succeeds {
    @has_limits(result) and @consents_to_extra(result.extra, shifts.entries)
  }

  Limits {
    skills: @skills.map(skill => Text(skill)),
    rest_minutes: @rest_minutes,
    weekly_minutes: @weekly_minutes,
    extra: if @extra is some(entry) {
      Extra {
        at_most: entry.at_most,
        accepts: @to_wishes(me, entry.accepts, entry.days, rota, shifts),
      }
    } else {
      Extra {}
    },
  }
}

fn PersonEntry.to_wishes(
  self,
  me: PersonId,
  accepts: [Name],
  days: [time.Date],
  rota: Rota,
  shifts: ShiftIndex,
) -> Wishes {
  claim if succeeds {
    are_written(result, accepts, days, shifts.entries) and not result.is_give_away
  }

  var wishes = Wishes {}
  for name in accepts {
    id = shifts.id_of(name)
    if rota.holder(id) == me {
      fail Invalid { message: "{@name} accepts {name}, which is their own" }
    }

    wishes.shifts.push_unique(id)
  }

  for date in days { wishes.days.push_unique(day_of(midnight_of(date))) }
  wishes
}

// ---- Withdrawals and outages ----

fn ScenarioFile.to_withdrawals(self, shifts: ShiftIndex) -> List<Withdrawal> {
  proved require shifts.entries == @shifts

  claim if succeeds { @has_just_withdrawals(result) }

  var withdrawals = List<Withdrawal>()
  for offer in @people.flat_map(person => person.offers) {
    at = Duration.from_seconds(offer.withdraw_seconds else continue)
    withdrawals.push(Withdrawal { shift: shifts.id_of(offer.gives), at })
  }

  withdrawals
}

fn OutageEntry.to_outage(self, node: Node) -> Outage {
  Outage {
    node,
    kind: @kind,
    from: Duration.from_seconds(@from_seconds),
    until: @until_seconds.map(seconds => Duration.from_seconds(seconds)),
  }
}

// ---- Looking names up ----

type Names { noun: Text, positions: Map<Text, Size> }

fn Names.new(noun: Str, names: [Text]) -> Names {
  claim if succeeds {
    every name, position in result.positions { names.get(position) == name }
  }

  var positions = Map<Text, Size>()
  for position, name in names {
    if positions.has(name) {
      fail Invalid { message: "the {noun} {name} is listed twice" }
    }

    positions[name] = position
  }

  Names { noun, positions }
}

fn Names.position(self, name: Str) -> Size {
  @positions.get(name) else fail Invalid { message: "there's no {@noun} called {name}" }
}

// Finds the file's shifts by their names. It keeps their entries so that the claims can speak of
// what was written.
type ShiftIndex { entries: [ShiftEntry], names: Names }
  claim every name, position in @names.positions { @entries.get(position)?.id == name }

fn ShiftIndex.new(entries: [ShiftEntry]) -> ShiftIndex {
  ShiftIndex { entries, names: Names.new("shift", entries.map(entry => Text(entry.id))) }
}

fn ShiftIndex.id_of(self, name: Str) -> ShiftId {
  claim if succeeds { @entries.get(Int(result))?.id == name }

  ShiftId(@names.position(name))
}
