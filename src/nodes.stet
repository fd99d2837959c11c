// The store and all the phones, with each step that one of them can take. When a step happens,
// and what becomes of its letters, is up to the caller.
import ./agreement { accounts_for_roster, agrees, descends }
import ./diary { Diary }
import ./messages { Letter, ToPhone, ToStore }
import ./network { Node }
import ./phone { Phone }
import ./rota { PersonId, Rota, ShiftId }
import ./scenario { Scenario }
import ./store { Store, are_held }
import ./trade { Trade }

pub type Nodes {
  pub readonly rota: Rota,
  pub readonly store: Store,
  pub readonly phones: List<Phone>,
  pub readonly starting_diaries: ProofOnly<List<Diary>>,
}
  // Everyone who holds a shift or is counted for a trade has a phone, which agrees with the store.
  claim every id, phone in @phones { Int(phone.owner) == id }
  claim @store.holders.size == @rota.shifts.size
  claim every holder in @store.holders { Int(holder) < @phones.size }
  claim every _, poll in @store.polls {
    every member in poll.reserved { Int(member) < @phones.size }
  }
  claim every phone in @phones { agrees(@rota, @store, phone) }

  // A trade takes effect wholly or not at all, and its recorded outcome never changes.
  claim accounts_for_roster(@rota, @store)
  claim every method {
    every trade, decision in old @store.decisions { @store.decisions.get(trade) == decision }
  }

  // Nobody's trades add up to any harm.
  claim @starting_diaries.size == @phones.size
  claim every id, phone in @phones { descends(@starting_diaries[id], phone.diary) }
  claim every method {
    @rota == old @rota and @starting_diaries == old @starting_diaries
  }

  // A shift that's withdrawn goes in no trade that its owner hadn't agreed to by then.
  claim every method {
    every trade: Trade {
      every person: PersonId {
        if (old self).is_shut_out(trade, person) { @is_shut_out(trade, person) }
      }
    }
  }

  // Only a member is ever named as having refused a trade.
  claim every trade, decision in @store.decisions {
    if decision.outcome is :collided(person, _) { trade.has_member(person) }
  }

  // A letter stays safe to deliver, however late it is and however often it arrives.
  claim every method {
    every letter: Letter {
      if (old self).is_sound(letter) { @is_sound(letter) }
    }
  }

// Whether what the letter says is still so, or can no longer matter.
pub spec fn Nodes.is_sound(self, letter: Letter) -> Bool {
  match letter {
    :to_store(from, :reserved(trade)) => @store.decisions.has(trade) or @has_reserved(from, trade)
    :to_store(from, :refused(trade, _)) => trade.has_member(from)
    :to_phone(to, :reserve(trade)) => trade.has_member(to)
    :to_phone(_, :decided(trade, outcome)) => @store.outcome(trade) == outcome
    :to_phone(_, :offers(_)) => true
  }
}

pub spec fn Nodes.are_sound(self, letters: [Letter]) -> Bool {
  every letter in letters { @is_sound(letter) }
}

// Whether none of the letters tells anyone that its sender agrees to give a shift that they've
// withdrawn. Asking the next member to reserve says that too.
pub spec fn Nodes.may_send(self, sender: Node, letters: [Letter]) -> Bool {
  :phone(person) = sender else return true
  every letter in letters {
    if letter is :to_store(_, :reserved(trade)) | :to_phone(_, :reserve(trade)) {
      @phones.get(Int(person)) is some(phone)
        and trade.leg_of(person) is some(leg)
        and if leg.gives is some(id) { not phone.diary.withdrawn.has(id) }
    }
  }
}

spec fn Nodes.has_reserved(self, person: PersonId, trade: Trade) -> Bool {
  @phones.get(Int(person)) is some(phone) and phone.diary.is_reserved_for(trade)
}

// Whether the person has withdrawn the shift that they'd give, and the trade has neither reserved
// it nor been completed.
spec fn Nodes.is_shut_out(self, trade: Trade, person: PersonId) -> Bool {
  @phones.get(Int(person)) is some(phone)
    and trade.leg_of(person) is some(leg)
    and leg.gives is some(id)
    and phone.diary.withdrawn.has(id)
    and not phone.diary.is_reserved_for(trade)
    and not @store.is_completed(trade)
}

pub spec fn Nodes.is_for(self, scenario: Scenario) -> Bool {
  @rota == scenario.rota and @starting_diaries == scenario.diaries
}

pub fn Nodes.new(scenario: Scenario) -> Nodes {
  proved require scenario.is_consistent()

  claim result.is_for(scenario)

  people = scenario.diaries.size
  Nodes {
    rota: scenario.rota,
    store: Store.new(scenario.rota.holders, scenario.hold_time),
    phones: List.filled_by(people, id => Phone.new(PersonId(id), scenario.diaries[id], people)),
    starting_diaries: proof_only(scenario.diaries),
  }
}

pub fn Nodes.deliver(edit self, letter: Letter, now: Duration) -> List<Letter> {
  proved require @is_sound(letter)

  claim @are_sound(result)
  claim if letter is :to_phone(to, _) { @may_send(:phone(to), result) }

  match letter {
    :to_store(from, message) => @deliver_to_store(from, message, now)
    :to_phone(to, message) => @deliver_to_phone(to, message)
  }
}

fn Nodes.deliver_to_store(
  edit self,
  from: PersonId,
  message: ToStore,
  now: Duration,
) -> List<Letter> {
  proved require @is_sound(:to_store(from, message))

  claim @are_sound(result)

  spec before = @store
  spec trade = message.trade()
  spec completes = message is :reserved(_) and before.is_last_word(trade, from, now)

  // Each member still holds the reservation that they announced, and so the shift that it's on.
  prove if completes {
    every leg in trade.legs { @has_reserved(leg.person, trade) }
  }

  prove if completes { are_held(before.holders, trade) }
  prove if completes { are_held(@rota.holders, trade) }
  letters = @store.receive(from, message, now)
  prove accounts_for_roster(@rota, @store) by {
    if completes {
      agreement.trade_is_accounted_for(@rota, before, @store, trade)
    }
  }

  prove every phone in @phones { agreement.backs_polls(@store, phone) }
  prove every phone in @phones { agrees(@rota, @store, phone) } by {
    if completes {
      agreement.store_completes(@rota, before, @store, phone, trade)
    } else {
      agreement.store_moves_nothing(@rota, before, @store, phone)
    }
  }

  letters
}

fn Nodes.deliver_to_phone(edit self, to: PersonId, message: ToPhone) -> List<Letter> {
  proved require @is_sound(:to_phone(to, message))

  claim @are_sound(result) and @may_send(:phone(to), result)

  letters = @phones[Int(to)].receive(@rota, message)
  spec before = (old @phones)[Int(to)]
  spec after = @phones[Int(to)]
  prove agrees(@rota, @store, after) and agreement.keeps_word(@store, before, after) by {
    if message is :decided(trade, outcome) {
      agreement.phone_settles(@rota, @store, before, after, trade, outcome)
    } else {
      agreement.phone_reserves(@rota, @store, before, after)
    }
  }

  letters
}

pub fn Nodes.tick_store(edit self, now: Duration) -> List<Letter> {
  claim @are_sound(result)

  letters = @store.tick(now)
  prove every phone in @phones { agrees(@rota, @store, phone) } by {
    agreement.store_moves_nothing(@rota, old @store, @store, phone)
  }

  letters
}

pub fn Nodes.remind(self, person: PersonId) -> List<Letter> {
  claim @are_sound(result) and @may_send(:phone(person), result)

  @phones[Int(person)].remind()
}

pub fn Nodes.propose(edit self, person: PersonId, allows_chains: Bool) -> List<Letter> {
  claim @are_sound(result) and @may_send(:phone(person), result)

  letters = @phones[Int(person)].propose(@rota, allows_chains)
  spec before = (old @phones)[Int(person)]
  spec after = @phones[Int(person)]
  proof agreement.phone_reserves(@rota, @store, before, after)
  letters
}

pub fn Nodes.share_offers(edit self, person: PersonId, colleague: PersonId) -> Letter {
  claim @is_sound(result)

  @phones[Int(person)].share_offers(@rota, colleague)
}

pub fn Nodes.withdraw(edit self, shift: ShiftId, now: Duration) {
  claim @phones[Int(@rota.holders[Int(shift)])].diary.withdrawn.get(shift) == now

  @phones[Int(@rota.holder(shift))].withdraw(shift, now)
}

// When the shift's first holder withdrew their offer of it, even if it had changed hands by then.
pub fn Nodes.withdrawn_at(self, shift: ShiftId) -> Duration? {
  @phones[Int(@rota.holder(shift))].diary.withdrawn.get(shift)
}

pub fn Nodes.crash(edit self, node: Node) {
  match node {
    :store => {
      @store.crash()
      prove every phone in @phones { agrees(@rota, @store, phone) } by {
        agreement.store_moves_nothing(@rota, old @store, @store, phone)
      }
    }
    :phone(person) => @phones[Int(person)].crash()
  }
}
