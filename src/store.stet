// The store's node, which keeps the roster and is the only one to decide how a trade ends.
import ./messages { Letter, ToStore }
import ./rota { PersonId, ShiftId }
import ./trade { Outcome, Refusal, Trade }

// The members who have reserved their shifts for a trade that isn't decided yet.
pub data Poll { deadline: Duration, reserved: List<PersonId> }

pub data Decision { outcome: Outcome, at: Duration }

// `holders` and `decisions` are saved together in each step. A crash loses `polls`, which the
// phones fill again by repeating themselves.
pub type Store {
  pub readonly hold_time: Duration,
  pub readonly holders: List<PersonId>,
  pub readonly decisions: Map<Trade, Decision> = Map(),
  pub readonly polls: Map<Trade, Poll> = Map(),
}
  // The roster has one holder for each shift, and no shift is added or dropped.
  claim every method { @holders.size == old @holders.size }

  claim every trade, _ in @polls { not @decisions.has(trade) }

  // All of a trade's shifts move in the step that records it as completed, and none moves
  // otherwise.
  claim every method {
    every trade, _ in @decisions {
      if @is_completed(trade) and not (old self).is_completed(trade) {
        is_traded(old @holders, @holders, trade)
      }
    }
  }

  claim every method {
    @holders == old @holders
      or any trade, _ in @decisions { @is_completed(trade) and not (old self).is_completed(trade) }
  }

  // A recorded outcome never changes.
  claim every method {
    every trade, decision in old @decisions { @decisions.get(trade) == decision }
  }

  // Nobody's word is dropped, and no deadline is put off, except by a crash.
  claim every method except [crash] {
    every trade, before in old @polls {
      @decisions.has(trade)
        or (@polls.get(trade) is some(poll)
          and poll.deadline == before.deadline
          and every member in before.reserved { poll.reserved.has(member) })
    }
  }

  claim every method { @hold_time == old @hold_time }

pub fn Store.new(holders: [PersonId], hold_time: Duration) -> Store {
  Store { hold_time, holders: copy holders }
}

pub fn Store.outcome(self, trade: Trade) -> Outcome? { @decisions.get(trade)?.outcome }

pub fn Store.completed_at(self, trade: Trade) -> Duration? {
  decision = try @decisions.get(trade)
  if decision.outcome is :completed { decision.at } else { none }
}

pub spec fn Store.is_completed(self, trade: Trade) -> Bool {
  @decisions.get(trade) is some(decision) and decision.outcome is :completed
}

// Whether `person` is the last member that the store was waiting for, and is in time.
pub spec fn Store.is_last_word(self, trade: Trade, person: PersonId, now: Duration) -> Bool {
  not @decisions.has(trade)
    and @polls.get(trade) is some(poll)
    and now < poll.deadline
    and every leg in trade.legs { leg.person == person or poll.reserved.has(leg.person) }
}

// Whether each member holds the shift that they'd give.
pub spec fn are_held(holders: [PersonId], trade: Trade) -> Bool {
  every leg in trade.legs { holds(holders, leg.person, leg.gives) }
}

// Whether the shift, if there is one, is the person's.
pub spec fn holds(holders: [PersonId], person: PersonId, shift: ShiftId?) -> Bool {
  if shift is some(id) { holders.get(Int(id)) == person }
}

// Whether the trade's shifts, and no others, have gone from their givers to their takers.
pub spec fn is_traded(before: [PersonId], after: [PersonId], trade: Trade) -> Bool {
  before.size == after.size
    and every leg in trade.legs {
      holds(before, leg.person, leg.gives) and holds(after, leg.person, leg.takes)
    }
    and every shift in 0..before.size {
      after[shift] == before[shift] or any leg in trade.legs { leg.takes == ShiftId(shift) }
    }
}

// Whether no trade has been completed, no shift has moved and no member has been counted.
pub spec fn trades_nothing(before: Store, after: Store) -> Bool {
  after.holders == before.holders
    and every trade: Trade { after.is_completed(trade) == before.is_completed(trade) }
    and every trade, poll in after.polls { before.polls.get(trade) == poll }
}

// Whether each letter gives an outcome just as it's recorded.
pub spec fn Store.stands_by(self, letters: [Letter]) -> Bool {
  every letter in letters {
    letter is :to_phone(_, :decided(trade, outcome))
      and @decisions.get(trade) is some(decision)
      and decision.outcome == outcome
  }
}

// Whether the trade has been called off just now, after its deadline, in the name of a member who
// hadn't been counted.
spec fn expires(before: Store, after: Store, trade: Trade, now: Duration) -> Bool {
  before.polls.get(trade) is some(poll)
    and poll.deadline <= now
    and after.decisions.get(trade) is some(decision)
    and decision.at == now
    and decision.outcome is :expired(silent, deadline)
    and deadline == poll.deadline
    and trade.has_member(silent)
    and not poll.reserved.has(silent)
}

// Whether the overdue trades have expired, and no other has been decided.
spec fn expires_overdue(before: Store, after: Store, now: Duration) -> Bool {
  every trade, poll in before.polls { now < poll.deadline or expires(before, after, trade, now) }
    and every trade, _ in after.decisions {
      before.decisions.has(trade) or expires(before, after, trade, now)
    }
}

// Whether the trade has ended or has a deadline, and a word that came before that has been counted.
spec fn counts(before: Store, after: Store, trade: Trade, person: PersonId, now: Duration) -> Bool {
  after.decisions.has(trade)
    or (after.polls.get(trade) is some(poll)
      and (before.polls.has(trade) or poll.deadline == now + before.hold_time)
      and (now >= poll.deadline or poll.reserved.has(person)))
}

// Every member is told of a new outcome. One who missed it gets it in reply to their next reminder.
pub fn Store.receive(edit self, from: PersonId, message: ToStore, now: Duration) -> List<Letter> {
  proved require if message is :reserved(trade) and @is_last_word(trade, from, now) {
    are_held(@holders, trade)
  }

  claim @stands_by(result)

  // A trade is completed just when all of its members have reserved in time.
  claim every trade: Trade {
    @is_completed(trade)
      == ((old self).is_completed(trade)
        or (message == :reserved(trade) and (old self).is_last_word(trade, from, now)))
  }

  // Nobody is counted for a trade without their own word on it.
  claim every trade, poll in @polls {
    every member in poll.reserved {
      (message == :reserved(trade) and member == from)
        or ((old @polls).get(trade) is some(before) and before.reserved.has(member))
    }
  }

  // A collision is recorded with the name and the reason of the member who refused.
  claim every trade, decision in @decisions {
    (old @decisions).has(trade)
      or (decision.at == now and match decision.outcome {
        :completed => message == :reserved(trade)
        :collided(person, reason) => person == from and message == :refused(trade, reason)
        :expired(_, _) => false
      })
  }

  // No word is ignored, and a member who asks about a trade that has ended is told how.
  claim match message {
    :reserved(trade) => counts(old self, self, trade, from, now)
    :refused(trade, _) => @decisions.has(trade)
  }

  claim if message.trade().has_member(from) and @decisions.get(message.trade()) is some(decision) {
    result.has(:to_phone(from, :decided(message.trade(), decision.outcome)))
  }

  trade = message.trade()
  if @outcome(trade) is some(outcome) { return [:to_phone(from, :decided(trade, outcome))] }
  match message {
    :reserved(_) => @hear_reserved(trade, from, now)
    :refused(_, reason) => @hear_refusal(trade, from, reason, now)
  }

  @tell_members(trade)
}

pub fn Store.tick(edit self, now: Duration) -> List<Letter> {
  claim @stands_by(result) and trades_nothing(old self, self)
  claim expires_overdue(old self, self, now)

  expired = @expire(now)
  expired.flat_map(trade => @tell_members(trade))
}

fn Store.tell_members(self, trade: Trade) -> List<Letter> {
  outcome = @outcome(trade) else return []
  trade.legs.map(leg => Letter.to_phone(leg.person, :decided(trade, outcome)))
}

// Notes that `person` has reserved their shift. The first such word starts the trade's hold time.
fn Store.hear_reserved(edit self, trade: Trade, person: PersonId, now: Duration) {
  proved require if @is_last_word(trade, person, now) { are_held(@holders, trade) }

  claim @is_completed(trade)
    == ((old self).is_completed(trade) or (old self).is_last_word(trade, person, now))
  claim every other: Trade {
    other == trade or @decisions.get(other) == (old @decisions).get(other)
  }

  claim if (old self).is_last_word(trade, person, now) {
    is_traded(old @holders, @holders, trade)
  } else {
    @holders == old @holders
  }

  claim every polled, poll in @polls {
    every member in poll.reserved {
      (polled == trade and member == person)
        or ((old @polls).get(polled) is some(before) and before.reserved.has(member))
    }
  }

  claim counts(old self, self, trade, person, now)
  claim if not (old @decisions).has(trade) and @decisions.get(trade) is some(decision) {
    decision == Decision { outcome: :completed, at: now }
  }

  if @decisions.has(trade) { return }
  edit poll = @polls.get_or_insert(trade, Poll { deadline: now + @hold_time, reserved: [] })
  if now >= poll.deadline { return }
  poll.reserved.push_unique(person)
  if not trade.legs.all(leg => poll.reserved.has(leg.person)) { return }

  hand_over(edit @holders, trade)
  _ = @polls.swap_remove(trade)
  @decisions[trade] = Decision { outcome: :completed, at: now }
}

fn hand_over(edit holders: List<PersonId>, trade: Trade) {
  proved require are_held(holders, trade)

  claim is_traded(old holders, holders, trade)

  // The proof that the nodes agree rules this out. It stays in case a build skips the proofs.
  if trade.legs.any(leg => leg.gives is some(id) and holders.get(Int(id)) != leg.person) {
    panic("a phone reserved a shift that wasn't its owner's")
  }

  for leg in trade.legs {
    if leg.takes is some(id) { holders[Int(id)] = leg.person }
  }
}

fn Store.hear_refusal(edit self, trade: Trade, person: PersonId, reason: Refusal, now: Duration) {
  claim trades_nothing(old self, self) and @decisions.has(trade)

  if @decisions.has(trade) { return }
  _ = @polls.swap_remove(trade)
  @decisions[trade] = Decision { outcome: :collided(person, reason), at: now }
}

// Calls off the trades whose hold time is up, and returns them.
fn Store.expire(edit self, now: Duration) -> List<Trade> {
  claim trades_nothing(old self, self) and expires_overdue(old self, self, now)

  overdue = @polls.entry_list().filter(entry => now >= entry.value.deadline)
  prove every entry in overdue {
    @polls.get(entry.key) == entry.value and now >= entry.value.deadline
  }

  prove every trade, poll in @polls {
    now < poll.deadline or any entry in overdue { entry.key == trade }
  }

  for done, entry in overdue {
    invariant every i in 0..done { expires(old self, self, overdue[i].key, now) }
    invariant every trade, _ in @decisions {
      (old @decisions).has(trade) or expires(old self, self, trade, now)
    }

    silent = entry.key.reserving_order().first_where(person => not entry.value.reserved.has(person))
      else panic("a trade is completed as soon as its last member has reserved")
    prove entry.key.has_member(silent)
    _ = @polls.swap_remove(entry.key)
    @decisions[entry.key] = Decision { outcome: :expired(silent, entry.value.deadline), at: now }
  }

  overdue.map(entry => entry.key)
}

pub fn Store.crash(edit self) {
  claim trades_nothing(old self, self) and identical(@decisions, old @decisions)

  @polls.clear()
}
