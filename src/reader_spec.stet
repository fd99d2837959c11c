// What the reader promises. These are the terms of the claims in reader.stet, and nothing here
// runs. Each compares a part of the Scenario with what was written for it.
part of reader

// ---- Shifts ----

// Whether the shift has the entry's times and skills. No Shift is over a day long on the clock, so
// the time of day settles when it ends.
spec fn ShiftEntry.describes(self, shift: Shift) -> Bool {
  shift.from - midnight_of(@date) == @from.hour * 60 + @from.minute
    and (shift.to - midnight_of(@date)) % minutes_per_day == @to.hour * 60 + @to.minute
    and are_same_names(@skills, shift.skills)
}

spec fn is_timed_by(clock: ShopClock, shift: Shift) -> Bool {
  next_monday = (shift.week + 1) * minutes_per_week
  clock.first_shows(shift.from, shift.start)
    and clock.first_shows(shift.to, shift.end)
    and if shift.to <= next_monday {
      shift.week_break == shift.end
    } else {
      clock.first_reaches(next_monday, shift.week_break)
    }
}

spec fn are_same_names(written: [Name], kept: [Text]) -> Bool {
  kept.size == written.size and every i, name in written { kept[i] == name }
}

// ---- People and what they agreed to ----

spec fn PersonEntry.has_limits(self, limits: Limits) -> Bool {
  limits.rest_minutes == @rest_minutes
    and limits.weekly_minutes == @weekly_minutes
    and limits.extra.at_most == (@extra?.at_most else 0)
    and are_same_names(@skills, limits.skills)
}

// Whether the slot accepts only what the person listed for its shift. One with no shift is extra.
spec fn PersonEntry.consents_to_slot(self, slot: Slot, shifts: [ShiftEntry]) -> Bool {
  shift = slot.shift else return slot.is_extra
  slot.accepts.is_empty()
    or (shifts.get(Int(shift.id)) is some(gives) and any offer in @offers {
      offer.gives == gives.id
        and offer.give_away == slot.accepts.is_give_away
        and are_written(slot.accepts, offer.accepts, offer.days, shifts)
    })
}

// Whether `extra` covers only what the person wrote in theirs, and nothing if they have none.
spec fn PersonEntry.consents_to_extra(self, extra: Extra, shifts: [ShiftEntry]) -> Bool {
  entry = @extra else return extra.accepts.is_empty()
  are_written(extra.accepts, entry.accepts, entry.days, shifts)
}

// Whether each shift and each day of the wishes was written in `accepts` or `days`.
spec fn are_written(
  wishes: Wishes,
  accepts: [Name],
  days: [time.Date],
  shifts: [ShiftEntry],
) -> Bool {
  every id in wishes.shifts { shifts.get(Int(id)) is some(takes) and accepts.has(takes.id) }
    and are_among(wishes.days, days)
}

spec fn are_among(days: [Day], dates: [time.Date]) -> Bool {
  every day in days {
    any date in dates { midnight_of(date) == day * minutes_per_day }
  }
}

// Whether the slots are for just the person's shifts, each under its own id.
spec fn indexes_shifts_of(rota: Rota, person: PersonId, slots: Map<ShiftId, Slot>) -> Bool {
  every id, slot in slots {
    slot.shift?.id == id
      and not slot.is_extra
      and rota.has(slot.shift)
      and rota.holders.get(Int(id)) == person
  } and every id, holder in rota.holders { holder != person or slots.has(ShiftId(id)) }
}

// ---- Withdrawals ----

// Whether each withdrawal that was written is there, with its shift and its time, and no other is.
spec fn ScenarioFile.has_just_withdrawals(self, withdrawals: [Withdrawal]) -> Bool {
  every person in @people {
    every offer in person.offers {
      offer.withdraw_seconds is none
        or any withdrawal in withdrawals { offer.asks_for(withdrawal, @shifts) }
    }
  }
    and every withdrawal in withdrawals {
      any person in @people {
        any offer in person.offers { offer.asks_for(withdrawal, @shifts) }
      }
    }
}

spec fn OfferEntry.asks_for(self, withdrawal: Withdrawal, shifts: [ShiftEntry]) -> Bool {
  shifts.get(Int(withdrawal.shift))?.id == @gives
    and @withdraw_seconds is some(seconds)
    and withdrawal.at == Int(seconds) * 1s
}
