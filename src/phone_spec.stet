// What a phone promises. These are the terms of the claims in phone.stet, and nothing here runs.
// In short, its letters are true, it answers each request, it proposes only what its owner could
// take, and a reservation ends only as the store says.
part of phone

// ---- Its letters are true ----

// The store is told that the owner agrees to a trade only if they do, and only in their name. Only
// a member of such a trade is asked to join it. No letter is an outcome or a refusal.
pub spec fn Phone.stands_by(self, letters: [Letter]) -> Bool {
  every letter in letters {
    match letter {
      :to_store(from, :reserved(trade)) => from == @owner and @agrees_to(trade)
      :to_phone(to, :reserve(trade)) => @agrees_to(trade) and trade.has_member(to)
      :to_phone(_, :offers(_)) => true
      :to_store(_, :refused(_, _)) | :to_phone(_, :decided(_, _)) => false
    }
  }
}

// Whether the trade has a reservation, and not of a shift that has since been withdrawn.
spec fn Phone.agrees_to(self, trade: Trade) -> Bool {
  @diary.is_reserved_for(trade) and not @has_withdrawn_from(trade)
}

// Whether the letters are one refusal, in the owner's name and for a true reason, of a trade that
// they're in and haven't reserved.
pub spec fn Phone.refuses(self, rota: Rota, trade: Trade, letters: [Letter]) -> Bool {
  letters is [:to_store(from, :refused(about, reason))]
    and from == @owner
    and about == trade
    and not @diary.is_reserved_for(trade)
    and trade.leg_of(@owner) is some(leg)
    and rota.lists(leg.takes)
    and @diary.bears_out(leg.gives, rota.shift_if_any(leg.takes), reason)
}

// Whether the letter asks, in the owner's name, to call off a trade that has reserved a shift which
// they've since withdrawn.
pub spec fn Phone.calls_off(self, letter: Letter) -> Bool {
  letter is :to_store(from, :refused(trade, :withdrawn))
    and from == @owner
    and @diary.is_reserved_for(trade)
    and @has_withdrawn_from(trade)
}

// ---- It answers each request, and asks about each reservation ----

// Whether a request to reserve was answered. Only a repeat, or one that was overtaken by its
// outcome, is ignored.
spec fn is_answered(
  before: Phone,
  after: Phone,
  rota: Rota,
  trade: Trade,
  letters: [Letter],
) -> Bool {
  if before.ended.has(trade) or before.diary.is_reserved_for(trade) {
    letters.is_empty() and after.diary == before.diary
  } else if before.can_join(rota, trade) {
    after.stands_by(letters) and announces(letters, before.owner, trade)
  } else {
    after.refuses(rota, trade, letters) and after.diary == before.diary
  }
}

// Whether the owner could take their part in the trade.
spec fn Phone.can_join(self, rota: Rota, trade: Trade) -> Bool {
  trade.leg_of(@owner) is some(leg)
    and rota.lists(leg.takes)
    and @diary.refusal(leg.gives, rota.shift_if_any(leg.takes)) is none
}

spec fn announces(letters: [Letter], person: PersonId, trade: Trade) -> Bool {
  letters.has(:to_store(person, :reserved(trade)))
}

// Whether a letter to the store names the trade, which gets its outcome in reply.
spec fn asks_about(letters: [Letter], trade: Trade) -> Bool {
  any letter in letters { letter is :to_store(_, message) and message.trade() == trade }
}

// ---- It proposes only what its owner could take ----

// Whether the trade starts with the owner, in a part that they wouldn't refuse.
spec fn Phone.may_start(self, rota: Rota, legs: Legs) -> Bool {
  legs[0].person == @owner
    and if rota.lists(legs[0].takes) {
      @diary.refusal(legs[0].gives, rota.shift_if_any(legs[0].takes)) is none
    }
}

// ---- A reservation ends only as the store says ----

// No limit, offer or shift has changed, and no reservation has been given up. A new one was checked
// against the very times and skills that the rota gives its shift.
pub spec fn keeps_promises(rota: Rota, before: Diary, after: Diary) -> Bool {
  after.limits == before.limits
    and after.slots.size >= before.slots.size
    and every i, now in after.slots {
      slot = slot_at(before.limits, before.slots, i)
      now.shift == slot.shift
        and now.accepts == slot.accepts
        and (now.reservation == slot.reservation
          or (slot.reservation is none and now.reservation is some(held) and rota.has(held.takes)))
    }
}

// Whether the trade's reservation has ended as the outcome says, and nothing else has changed.
pub spec fn carries_out(before: Diary, after: Diary, trade: Trade, outcome: Outcome) -> Bool {
  after.limits == before.limits
    and after.slots.size == before.slots.size
    and every i, slot in before.slots {
      now = after.slots[i]
      if slot.reservation is some(held) and held.trade == trade {
        now.reservation is none
          and if outcome is :completed {
            now.shift == held.takes and now.accepts.is_empty()
          } else {
            now.shift == slot.shift and now.accepts == slot.accepts
          }
      } else {
        now == slot
      }
    }
}
