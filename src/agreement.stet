// What it means for a phone to agree with the store, and why each kind of step keeps that true.
// Nothing here runs.
import ./diary { Diary, Slot, is_harmless, matches_roster, slot_at }
import ./phone { Phone, carries_out, keeps_promises }
import ./rota { Rota, Shift, ShiftId }
import ./store { Store, are_held, holds, is_traded }
import ./trade { Outcome, Trade }

// The shift that the slot will have once its phone has heard all that the store has decided.
spec fn due_shift(store: Store, slot: Slot) -> Shift? {
  if slot.reservation is some(held) and store.is_completed(held.trade) {
    held.takes
  } else {
    slot.shift
  }
}

pub spec fn agrees(rota: Rota, store: Store, phone: Phone) -> Bool {
  shows_roster(store, phone)
    and follows_rota(rota, phone)
    and backs_polls(store, phone)
    and never_trades_twice(store, phone)
}

// The shifts that are due to the phone are just those that the store gives its owner, each once.
spec fn shows_roster(store: Store, phone: Phone) -> Bool {
  slots = phone.diary.slots
  every slot in slots {
    if due_shift(store, slot) is some(shift) { store.holders.get(Int(shift.id)) == phone.owner }
  }
    and every i, slot in slots {
      every j, other in slots {
        i == j
          or due_shift(store, slot) is none
          or due_shift(store, slot)?.id != due_shift(store, other)?.id
      }
    }
    and every id, holder in store.holders {
      holder != phone.owner or any slot in slots {
        due_shift(store, slot) is some(shift) and Int(shift.id) == id
      }
    }
}

// Every shift that the phone holds or has reserved is as it was published, and it offers only
// shifts that its owner started with.
spec fn follows_rota(rota: Rota, phone: Phone) -> Bool {
  every slot in phone.diary.slots {
    rota.has(slot.shift)
      and (slot.accepts.is_empty()
        or if slot.shift is some(shift) { rota.holders.get(Int(shift.id)) == phone.owner })
      and if slot.reservation is some(held) { rota.has(held.takes) }
  }
}

// Wherever the store counts on the owner, their shift is still reserved.
pub spec fn backs_polls(store: Store, phone: Phone) -> Bool {
  every trade, poll in store.polls {
    if poll.reserved.has(phone.owner) { phone.diary.is_reserved_for(trade) }
  }
}

// A shift that has been traded is never free to reserve again, and nothing is reserved again for a
// completed trade, even if a late request for it reaches a phone that has crashed.
spec fn never_trades_twice(store: Store, phone: Phone) -> Bool {
  every trade: Trade {
    if store.is_completed(trade) and trade.leg_of(phone.owner) is some(leg) {
      (phone.diary.is_reserved_for(trade) or phone.ended.has(trade))
        and every slot in phone.diary.slots {
          leg.gives is none
            or slot.shift?.id != leg.gives
            or slot.accepts.is_empty()
            or slot.is_reserved_for(trade)
        }
    }
  }
}

// The roster is the starting one with the whole of each completed trade, and no other change. Each
// trade was of shifts that its members started with, so none has undone part of another.
pub spec fn accounts_for_roster(rota: Rota, store: Store) -> Bool {
  every trade: Trade {
    if store.is_completed(trade) {
      are_held(rota.holders, trade)
        and every leg in trade.legs { holds(store.holders, leg.person, leg.takes) }
    }
  }
    and every id, holder in store.holders {
      rota.holders.get(id) == holder or any trade: Trade {
        store.is_completed(trade) and any leg in trade.legs { leg.takes == ShiftId(id) }
      }
    }
}

// The phone's slots, with each completed trade carried out.
spec fn due_slots(store: Store, phone: Phone) -> [Slot] {
  phone.diary.slots.map(
    slot => if slot.reservation is some(held) and store.is_completed(held.trade) {
      Slot { shift: held.takes, is_extra: slot.is_extra }
    } else {
      slot
    }
  )
}

// Whether the shifts that the store gives the phone's owner do them no harm, next to the diary that
// they started with. That doesn't wait for the phone to hear of its trades.
pub spec fn is_fair(rota: Rota, store: Store, phone: Phone, start: Diary) -> Bool {
  due = due_slots(store, phone)
  matches_roster(rota, store.holders, phone.owner, due)
    and is_harmless(start.limits, start.slots, due)
}

// Whether the diary has come from `start` by steps that did no harm.
pub spec fn descends(start: Diary, diary: Diary) -> Bool {
  diary.limits == start.limits and is_harmless(start.limits, start.slots, diary.slots)
}

// Whether the same shifts are due to both phones, slot by slot.
spec fn is_due_the_same(store: Store, before: Phone, after: Phone) -> Bool {
  after.diary.slots.size >= before.diary.slots.size and every i, slot in after.diary.slots {
    due_shift(store, slot) == due_shift(store, slot_at(before.diary.limits, before.diary.slots, i))
  }
}

// Whether the phone still holds each of its reservations for a trade that's undecided.
pub spec fn keeps_word(store: Store, before: Phone, after: Phone) -> Bool {
  every trade: Trade {
    if before.diary.is_reserved_for(trade) and not store.decisions.has(trade) {
      after.diary.is_reserved_for(trade)
    }
  }
}

pub proof fn phone_reserves(rota: Rota, store: Store, before: Phone, after: Phone) {
  require agrees(rota, store, before), after.owner == before.owner
  require keeps_promises(rota, before.diary, after.diary)
  require every heard in before.ended { after.ended.has(heard) }

  claim agrees(rota, store, after) and keeps_word(store, before, after)

  prove is_due_the_same(store, before, after)
}

pub proof fn phone_settles(
  rota: Rota,
  store: Store,
  before: Phone,
  after: Phone,
  trade: Trade,
  outcome: Outcome,
) {
  require agrees(rota, store, before), after.owner == before.owner
  require store.outcome(trade) == outcome, carries_out(before.diary, after.diary, trade, outcome)
  require after.ended.has(trade), every heard in before.ended { after.ended.has(heard) }

  claim agrees(rota, store, after) and keeps_word(store, before, after)

  prove is_due_the_same(store, before, after)
}

pub proof fn store_moves_nothing(rota: Rota, before: Store, after: Store, phone: Phone) {
  require agrees(rota, before, phone), backs_polls(after, phone), after.holders == before.holders
  require every trade: Trade { after.is_completed(trade) == before.is_completed(trade) }

  claim agrees(rota, after, phone)
}

pub proof fn store_completes(rota: Rota, before: Store, after: Store, phone: Phone, trade: Trade) {
  require agrees(rota, before, phone), backs_polls(after, phone)
  require not before.is_completed(trade), is_traded(before.holders, after.holders, trade)
  require every other: Trade {
    after.is_completed(other) == (other == trade or before.is_completed(other))
  }

  require if trade.has_member(phone.owner) { phone.diary.is_reserved_for(trade) }

  claim agrees(rota, after, phone)

  prove every slot in phone.diary.slots {
    slot.is_reserved_for(trade) or due_shift(after, slot) == due_shift(before, slot)
  }

  prove never_trades_twice(after, phone)
  prove shows_roster(after, phone)
}

pub proof fn roster_is_fair(rota: Rota, store: Store, phone: Phone, start: Diary) {
  require agrees(rota, store, phone), descends(start, phone.diary)

  claim is_fair(rota, store, phone, start)

  due = due_slots(store, phone)
  prove every i, slot in phone.diary.slots { due[i].shift == due_shift(store, slot) }
  diary.any_mix_is_harmless(phone.diary, due)
}

pub proof fn trade_is_accounted_for(rota: Rota, before: Store, after: Store, trade: Trade) {
  require accounts_for_roster(rota, before), are_held(rota.holders, trade)
  require is_traded(before.holders, after.holders, trade)
  require every other: Trade {
    after.is_completed(other) == (other == trade or before.is_completed(other))
  }

  claim accounts_for_roster(rota, after)

  // This trade's shifts haven't moved before, so they're in no earlier one.
  prove every leg in trade.legs {
    if leg.takes is some(id) { before.holders.get(Int(id)) == rota.holders.get(Int(id)) }
  }
}
