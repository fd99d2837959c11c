// One person's shifts and reservations, and the check that lets them into a trade.
// diary_spec.stet defines the terms that the claims use.
import ./rota { PersonId, Rota, Shift, ShiftId, Week, are_apart }
import ./trade { Refusal, Trade, TradeId }
import ./wishes { Extra, Wishes }

part diary_spec

pub data Limits {
  skills: List<Text>,
  rest_minutes: u32,
  weekly_minutes: u32,
  extra: Extra = Extra {},
}

// A give-away takes nothing.
pub data Reservation { trade: Trade, takes: Shift? }

// A place for a shift that the person holds, which is empty once they've given it away. It's on
// offer if they accept anything for it. An extra slot starts empty, for a shift to be picked up.
pub data Slot {
  shift: Shift?,
  accepts: Wishes = Wishes {},
  reservation: Reservation? = none,
  is_extra: Bool = false,
}

// Any of the reservations may be completed or called off, whatever happens to the others, so the
// claims hold for the worst mix of the two. `withdrawn` says when each offer was taken back.
pub type Diary {
  pub readonly limits: Limits,
  pub readonly slots: List<Slot>,
  pub readonly withdrawn: Map<ShiftId, Duration> = Map(),
}
  // What a pending trade would bring is accepted, needs no missing skill and has rest around it.
  claim every slot in @slots {
    if slot.reservation is some(held) {
      slot.accepts.allows(held.takes) and is_qualified(@limits, held.takes)
    }
  }

  claim every i in 0..@slots.size {
    every j in 0..@slots.size {
      if i != j and @slots[i].reservation is some(held) {
        leaves_rest(@limits, held.takes, @slots[j])
      }
    }
  }

  // No week can gain minutes and end up over the limit.
  claim every week: Week {
    most_seconds(@slots, week) <= max(@limits.weekly_seconds(), seconds(@slots, week))
  }

  // Extra slots are added as they're needed, since `at_most` may be huge.
  claim extra_slots(@slots) <= @limits.extra.at_most
  claim extra_slots(@slots) == @limits.extra.at_most or any slot in @slots { slot.is_vacant() }
  claim every slot in @slots {
    if slot.is_extra {
      if slot.shift is none {
        slot.accepts == @limits.extra.accepts
      } else {
        slot.accepts.is_empty()
      }
    }
  }

  // No other step withdraws an offer, or changes when one was.
  claim every method except [withdraw] { @withdrawn == old @withdrawn }

  // Whatever is done to a diary, and in whatever order, it does its owner no harm.
  claim every method {
    @limits == old @limits and is_harmless(@limits, old @slots, @slots)
  }

  // A withdrawal is for good, and its shift gets no new reservation.
  claim every method { honors_withdrawals(old self, self) }

// ---- The steps ----

pub fn Diary.new(limits: Limits, take slots: List<Slot>) -> Diary {
  require slots.all(slot => slot.reservation is none and not slot.is_extra)

  keep_vacancy(edit slots, limits.extra)
  Diary { limits, slots }
}

// Sets `gives` aside for the trade, or says why it can't be.
pub fn Diary.reserve(edit self, trade: Trade, gives: ShiftId?, takes: read Shift?) -> Refusal? {
  claim result == (old self).refusal(gives, takes)
  claim if result is none {
    (old self).position(gives) is some(at)
      and @slots.size >= (old @slots).size
      and every i, slot in @slots {
        was = slot_at(@limits, old @slots, i)
        slot
          == if i == at { Slot { ..was, reservation: Reservation { trade, takes } } } else { was }
      }
  } else {
    @slots == old @slots
  }

  if @refusal(gives, takes) is some(reason) { return reason }
  at = @position(gives) else panic("a trade that has no slot is refused")
  @slots[at].reservation = Reservation { trade, takes }
  keep_vacancy(edit @slots, @limits.extra)
  none
}

// Ends the trade's reservation, if there is one, with the new shift or with the old.
pub fn Diary.settle(edit self, trade: Trade, is_completed: Bool) {
  claim match (old @slots).find_where(slot => slot.is_reserved_for(trade)) {
    some(at) => @slots == (old @slots).with_item_at(at, (old @slots)[at].settled(is_completed))
    none => @slots == old @slots
  }

  at = @slots.find_where(slot => slot.is_reserved_for(trade)) else return
  @slots[at] = @slots[at].settled(is_completed)
}

// Takes back the shift's offer for good. A reservation stands, since the store may have counted it.
pub fn Diary.withdraw(edit self, shift: ShiftId, now: Duration) { @withdrawn[shift] = now }

// Adds a slot for the next shift to be picked up, if there's none and there's room for one.
fn keep_vacancy(edit slots: List<Slot>, extra: Extra) {
  if slots.any(slot => slot.is_vacant()) or slots.count(slot => slot.is_extra) >= extra.at_most {
    return
  }

  slots.push(Slot { shift: none, accepts: extra.accepts, is_extra: true })
}

// ---- The check that lets its owner into a trade ----

// Says why the person can't swap `gives` for `takes` just now, or returns none if they can. A
// give-away takes nothing, and a pick-up gives nothing.
pub fn Diary.refusal(self, gives: ShiftId?, takes: read Shift?) -> Refusal? {
  claim never panics

  // A swap is refused only if it could break a rule.
  claim (result is none) == (@position(gives) is some(at) and @is_willing_and_able(at, takes))

  // The reason that's given is true.
  claim if result is some(reason) { @bears_out(gives, takes, reason) }

  at = @position(gives)
    else return if gives is none { :at_most_reached(@pending_pick_ups()) } else { :not_held }
  slot = @slots[at]
  if not slot.accepts.allows(takes) { return :not_accepted }

  // A reserved shift may have changed hands already, and then withdrawing it did nothing.
  if slot.reservation is some(held) { return :reserved_for(held.trade.id) }
  if @has_withdrawn(gives) { return :withdrawn }
  shift = try takes
  if shift.skills.first_where(skill => not @limits.skills.has(skill)) is some(skill) {
    return :lacks_skill(skill)
  }

  @rest_refusal(at, shift)
    else @minutes_refusal(slot, shift, shift.week)
    else @minutes_refusal(slot, shift, shift.week + 1)
}

fn Diary.rest_refusal(self, at: Size, takes: Shift) -> Refusal? {
  claim (result is none)
    == every j, other in @slots { j == at or leaves_rest(@limits, takes, other) }
  claim if result is some(reason) {
    reason is :too_little_rest(beside, pending) and @is_too_close(at, takes, beside, pending)
  }

  rest = @limits.rest_minutes
  for j, other in @slots {
    if j == at { continue }
    if other.shift is some(beside) and not are_apart(takes, beside, rest) {
      return :too_little_rest(beside.id, none)
    }

    if other.reservation is some(held)
        and held.takes is some(due)
        and not are_apart(takes, due, rest) {
      return :too_little_rest(due.id, held.trade.id)
    }
  }

  none
}

fn Diary.minutes_refusal(self, replaced: Slot, takes: Shift, week: Week) -> Refusal? {
  claim if result is some(reason) {
    reason is :too_many_minutes(named, pending)
      and @is_too_long(replaced.shift, takes, named, pending)
  }

  gain = takes.seconds_in(week) - seconds_in(replaced.shift, week)
  if gain <= 0 { return none }
  room = @limits.weekly_seconds() - gain

  // The sums are wide enough for any number of shifts, so the check always has an answer.
  if @slots.sum(slot => i128(slot.most_seconds_in(week))) <= room { return none }
  if @slots.sum(slot => i128(seconds_in(slot.shift, week))) > room {
    return :too_many_minutes(week, [])
  }

  longer = @slots.filter(slot => slot.most_seconds_in(week) > seconds_in(slot.shift, week))
  :too_many_minutes(week, longer.filter_map(slot => slot.reservation?.trade.id))
}

// Those of `wanted` that the person could take for `gives` just now, in the same order. Many shifts
// have the same times and skills, so each such pattern is checked once.
pub fn Diary.takeable_shifts(self, rota: Rota, gives: ShiftId?, wanted: [ShiftId]) -> Set<ShiftId> {
  claim every id in result {
    if rota.shifts.get(Int(id)) is some(takes) { @refusal(gives, takes) is none }
  }

  at = @position(gives) else return Set()
  var takeable = Set<ShiftId>(), answers = Map<Shift, Bool>()
  for id in wanted {
    invariant every checked, answer in answers { answer == @is_able(at, checked) }
    invariant every found in takeable {
      rota.shifts.get(Int(found)) is some(shift) and @is_willing_and_able(at, shift)
    }

    takes = rota.shift(id)
    if not @slots[at].accepts.covers(takes) { continue }

    // With one id for all, shifts that have the same times and skills are the same key in
    // `answers`. The id only matters to whether a shift is accepted, which was checked above.
    pattern = Shift { ..takes, id: ShiftId(0) }
    prove @is_able(at, pattern) == @is_able(at, takes)
    if answers.get_or_insert_by(pattern, () => @refusal(gives, takes) is none) { takeable.add(id) }
  }

  takeable
}

// ---- Looking things up ----

// The slot with the shift that's given, or a vacant one if none is.
fn Diary.position(self, gives: ShiftId?) -> Size? {
  if gives is none { return @slots.find_where(slot => slot.is_vacant()) }
  @slots.find_where(slot => slot.shift?.id == gives)
}

// Whether a trade in which the person gives this has a slot to reserve.
pub fn Diary.has_slot_to_reserve(self, gives: ShiftId?) -> Bool {
  @position(gives) is some(at) and @slots[at].reservation is none and not @has_withdrawn(gives)
}

pub fn Diary.has_withdrawn(self, gives: ShiftId?) -> Bool {
  gives is some(id) and @withdrawn.has(id)
}

pub fn Diary.is_reserved_for(self, trade: Trade) -> Bool {
  @slots.any(slot => slot.is_reserved_for(trade))
}

pub fn Diary.pending(self) -> List<Trade> { @slots.filter_map(slot => slot.reservation?.trade) }

fn Diary.pending_pick_ups(self) -> List<TradeId> {
  claim if @position(none) is none { @has_reached_at_most(result) }

  @slots.filter_map(slot => if slot.is_extra { slot.reservation?.trade.id } else { none })
}

// ---- Slots and their time ----

pub fn Slot.offered(self) -> ShiftId? {
  if @accepts.is_empty() { none } else { @shift?.id }
}

fn Slot.is_vacant(self) -> Bool { @is_extra and @shift is none and @reservation is none }

pub fn Slot.is_reserved_for(self, trade: Trade) -> Bool {
  @reservation is some(held) and held.trade == trade
}

pub fn Slot.settled(self, is_completed: Bool) -> Slot {
  if is_completed and @reservation is some(held) {
    return Slot { shift: held.takes, is_extra: @is_extra }
  }

  Slot { ..self, reservation: none }
}

fn Slot.most_seconds_in(self, week: Week) -> Int {
  held = @reservation else return seconds_in(@shift, week)
  max(seconds_in(@shift, week), seconds_in(held.takes, week))
}

fn seconds_in(shift: read Shift?, week: Week) -> Int {
  if shift is some(worked) { worked.seconds_in(week) } else { 0 }
}

fn Limits.weekly_seconds(self) -> Int { Int(@weekly_minutes) * 60 }
