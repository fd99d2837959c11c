// What a diary promises. These are the terms of the claims in diary.stet, and nothing here runs.
// In short, no mix of its trades does its owner harm, a withdrawal is for good, and it refuses a
// swap only if that could break a rule, and then for a true reason.
part of diary

// ---- It does its owner no harm ----

// Each new shift replaces one that it was accepted for, or is one of the few that the person would
// pick up. It needs no skill that they lack, and leaves rest before and after all their others.
// Only a give-away leaves its slot empty. No week gains minutes and ends up over the limit.
pub spec fn is_harmless(limits: Limits, before: [Slot], after: [Slot]) -> Bool {
  after.size >= before.size
    and extra_slots(after) <= limits.extra.at_most
    and every i, slot in after {
      was = slot_at(limits, before, i)
      slot.is_extra == was.is_extra
        and if slot.shift == was.shift {
          slot.accepts.is_empty() or slot.accepts == was.accepts
        } else {
          was.accepts.allows(slot.shift)
            and slot.accepts.is_empty()
            and is_qualified(limits, slot.shift)
            and every j, other in after {
              if j != i and slot.shift is some(new) and other.shift is some(beside) {
                beside.start - new.end >= Int(limits.rest_minutes) * 1m
                  or new.start - beside.end >= Int(limits.rest_minutes) * 1m
              }
            }
        }
    }
    and every week: Week {
      seconds(after, week) <= max(limits.weekly_minutes * 60, seconds(before, week))
    }
}

// Any of the pending trades may be completed together.
pub proof fn any_mix_is_harmless(diary: Diary, after: [Slot]) {
  require after.size == diary.slots.size
  require every i, slot in diary.slots {
    after[i] == slot
      or (slot.reservation is some(held)
        and after[i].shift == held.takes
        and after[i].accepts.is_empty()
        and after[i].is_extra == slot.is_extra)
  }

  claim is_harmless(diary.limits, diary.slots, after)
}

// A slot that's yet to be added counts as a vacant one.
pub spec fn slot_at(limits: Limits, slots: [Slot], i: Int) -> Slot {
  slots.get(i) else Slot { shift: none, accepts: limits.extra.accepts, is_extra: true }
}

spec fn extra_slots(slots: [Slot]) -> Int { slots.count(slot => slot.is_extra) }

spec fn is_qualified(limits: Limits, takes: Shift?) -> Bool {
  if takes is some(shift) {
    every skill in shift.skills { limits.skills.has(skill) }
  }
}

// Whether there's rest between the shift and whichever one ends up in the slot.
spec fn leaves_rest(limits: Limits, shift: Shift?, slot: Slot) -> Bool {
  not clash(limits, shift, slot.shift)
    and if slot.reservation is some(held) { not clash(limits, shift, held.takes) }
}

spec fn clash(limits: Limits, a: Shift?, b: Shift?) -> Bool {
  a is some(one) and b is some(other) and not are_apart(one, other, limits.rest_minutes)
}

// The time worked in the week, with the shifts that are held now.
spec fn seconds(slots: [Slot], week: Week) -> Int {
  slots.sum(slot => seconds_in(slot.shift, week))
}

// The most that it could come to, however the pending trades end.
spec fn most_seconds(slots: [Slot], week: Week) -> Int {
  slots.sum(slot => slot.most_seconds_in(week))
}

// ---- A withdrawal is for good ----

// Whether each withdrawal still stands, and no shift that had been withdrawn has a new reservation.
pub spec fn honors_withdrawals(before: Diary, after: Diary) -> Bool {
  every id, _ in before.withdrawn { after.withdrawn.has(id) } and every i, slot in after.slots {
    if slot.reservation is not none
        and slot.shift is some(shift)
        and before.withdrawn.has(shift.id) {
      before.slots.get(i) == slot
    }
  }
}

// ---- It refuses a swap only if that could break a rule ----

// Whether the person accepts `takes` for the shift in slot `at`, and is able to make that swap.
spec fn Diary.is_willing_and_able(self, at: Int, takes: Shift?) -> Bool {
  @slots[at].accepts.allows(takes) and @is_able(at, takes)
}

// Whether slot `at` is neither reserved nor withdrawn, and the person has the skills, the rest and
// the minutes for `takes` in it, whatever their other trades do. The shift's id plays no part.
spec fn Diary.is_able(self, at: Int, takes: Shift?) -> Bool {
  slot = @slots[at]
  slot.reservation is none
    and not @has_withdrawn(slot.shift?.id)
    and is_qualified(@limits, takes)
    and every j, other in @slots { j == at or leaves_rest(@limits, takes, other) }
    and every week: Week {
      gain = seconds_in(takes, week) - seconds_in(slot.shift, week)
      gain <= 0 or most_seconds(@slots, week) + gain <= @limits.weekly_seconds()
    }
}

// ---- The reason for a refusal is true ----

// Whether all that `reason` says about swapping `gives` for `takes` is so.
pub spec fn Diary.bears_out(self, gives: ShiftId?, takes: Shift?, reason: Refusal) -> Bool {
  at = @position(gives) else {
    if gives is not none { return reason is :not_held }
    return reason is :at_most_reached(pending) and @has_reached_at_most(pending)
  }

  slot = @slots[at]
  match reason {
    :not_held | :at_most_reached(_) => false
    :not_accepted => not slot.accepts.allows(takes)
    :reserved_for(rival) => slot.reservation is some(held) and held.trade.id == rival
    :withdrawn => gives is some(id) and @withdrawn.has(id) and slot.reservation is none
    :lacks_skill(skill) =>
      takes is some(shift) and shift.skills.has(skill) and not @limits.skills.has(skill)
    :too_little_rest(beside, pending) => @is_too_close(at, takes, beside, pending)
    :too_many_minutes(week, pending) => @is_too_long(slot.shift, takes, week, pending)
  }
}

// Whether the shifts that the person has picked up, or may yet, come to `at_most`. Pending trades
// are blamed only if it isn't reached without them, and then they're just the pick-ups.
spec fn Diary.has_reached_at_most(self, pending: [TradeId]) -> Bool {
  picked_up = @slots.count(slot => slot.is_extra and slot.shift is not none)
  @slots.count(slot => slot.is_extra and (slot.shift is not none or slot.reservation is not none))
      == @limits.extra.at_most
    and pending.is_empty() == (picked_up == @limits.extra.at_most)
    and every id: TradeId {
      pending.has(id) == any slot in @slots { slot.is_extra and slot.reservation?.trade.id == id }
    }
}

// Whether `takes` leaves too little rest around `beside`, which the person holds in another slot,
// or would get by the pending trade.
spec fn Diary.is_too_close(
  self,
  at: Int,
  takes: Shift?,
  beside: ShiftId,
  pending: TradeId?,
) -> Bool {
  any j, other in @slots {
    j != at and match pending {
      none => other.shift?.id == beside and clash(@limits, takes, other.shift)
      some(rival) => other.reservation is some(held)
        and held.trade.id == rival
        and held.takes?.id == beside
        and clash(@limits, takes, held.takes)
    }
  }
}

// Whether the swap adds minutes that take the week over its limit. Pending trades are blamed only
// if it would fit without them, and then they're just the ones that add minutes to that week.
spec fn Diary.is_too_long(
  self,
  gives: Shift?,
  takes: Shift?,
  week: Week,
  pending: [TradeId],
) -> Bool {
  gain = seconds_in(takes, week) - seconds_in(gives, week)
  gain > 0
    and most_seconds(@slots, week) + gain > @limits.weekly_seconds()
    and if seconds(@slots, week) + gain > @limits.weekly_seconds() {
      pending.is_empty()
    } else {
      every id: TradeId {
        pending.has(id) == any slot in @slots { slot.gains_by(id, week) }
      }
    }
}

spec fn Slot.gains_by(self, id: TradeId, week: Week) -> Bool {
  @reservation is some(held)
    and held.trade.id == id
    and seconds_in(held.takes, week) > seconds_in(@shift, week)
}

// ---- How a diary compares with a roster ----

// Whether the slots have just the shifts that `holders` gives the person, each once and as it
// was published.
pub spec fn matches_roster(
  rota: Rota,
  holders: [PersonId],
  person: PersonId,
  slots: [Slot],
) -> Bool {
  every slot in slots {
    if slot.shift is some(shift) { rota.has(shift) and holders.get(Int(shift.id)) == person }
  }
    and every i, slot in slots {
      every j, other in slots {
        i == j or slot.shift is none or slot.shift?.id != other.shift?.id
      }
    }
    and every id, holder in holders {
      holder != person or any slot in slots { slot.shift is some(shift) and Int(shift.id) == id }
    }
}
