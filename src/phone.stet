// The rules that each member of staff's phone follows. A step saves its changes before its letters
// are sent.
import ./board { Board, Offers }
import ./diary { Diary, Slot }
import ./messages { Letter, ToPhone }
import ./rota { PersonId, Rota, ShiftId }
import ./trade { Outcome, Trade, TradeId }

// A crash loses `board` and `ended`. The rest is saved.
pub type Phone {
  pub readonly owner: PersonId,
  pub readonly diary: Diary,
  people: Size,
  proposals: Int = 0,
  notices: Int = 0,
  board: Board,
  ended: Set<TradeId> = Set(),
}
  // The swap that the diary checked is the one that the store would carry out.
  claim every slot in @diary.slots {
    if slot.reservation is some(held) {
      held.trade.leg_of(@owner) is some(leg)
        and leg.gives == slot.shift.id
        and leg.takes == held.takes.id
    }
  }

// The store is told that a shift is reserved only if it is, and only in the owner's name.
spec fn Phone.stands_by(self, letters: [Letter]) -> Bool {
  every letter in letters {
    match letter {
      :to_store(from, :reserved(trade)) => from == @owner and @diary.is_reserved_for(trade)
      :to_phone(_, :decided(_, _)) => false
      else => true
    }
  }
}

// No limit, offer or shift has changed, and no reservation has been given up.
spec fn keeps_promises(before: Diary, after: Diary) -> Bool {
  after.limits == before.limits
    and after.slots.size == before.slots.size
    and every i, slot in before.slots {
      after.slots[i].shift == slot.shift
        and after.slots[i].accepts == slot.accepts
        and (slot.reservation is none or after.slots[i].reservation == slot.reservation)
    }
}

pub fn Phone.new(owner: PersonId, take diary: Diary, people: Size) -> Phone {
  require diary.slots.all(slot => slot.reservation is none)

  Phone { owner, diary, people, board: Board.new(people) }
}

pub fn Phone.crash(edit self) {
  claim @diary == old @diary

  @board = Board.new(@people)
  @ended.clear()
}

pub fn Phone.receive(edit self, rota: Rota, message: ToPhone) -> List<Letter> {
  claim @stands_by(result)

  // Only the store's word ends a reservation, and only the one for that trade. The phone has no
  // timeout of its own, since the trade may have been completed while it was out of touch.
  claim if message is :decided(trade, outcome) {
    @diary.limits == old @diary.limits
      and @diary.slots.size == old @diary.slots.size
      and every i, slot in old @diary.slots {
        @diary.slots[i] == slot
          or (slot.is_reserved_for(trade)
            and @diary.slots[i] == slot.settled(outcome is :completed))
      }
  } else {
    keeps_promises(old @diary, @diary)
  }

  match message {
    :offers(board) => @board.merge(board)
    :reserve(trade) => return @join(rota, trade)
    :decided(trade, outcome) => @finish(trade, outcome)
  }

  []
}

fn Phone.join(edit self, rota: Rota, trade: Trade) -> List<Letter> {
  claim @stands_by(result) and keeps_promises(old @diary, @diary) and @owner == old @owner

  if @ended.has(trade.id) or @diary.is_reserved_for(trade) { return [] }
  leg = trade.leg_of(@owner) else panic("a trade is only sent to its members")
  if @diary.reserve(trade, leg.gives, rota.shift(leg.takes)) is some(reason) {
    return [:to_store(@owner, :refused(trade, reason))]
  }

  @announce(trade)
}

// Tells the store that my shift is reserved, and asks the next member to reserve theirs.
fn Phone.announce(self, trade: Trade) -> List<Letter> {
  var letters: List<Letter> = [:to_store(@owner, :reserved(trade))]
  if trade.reserving_order().first_where(member => member > @owner) is some(next) {
    letters.push(:to_phone(next, :reserve(trade)))
  }

  letters
}

fn Phone.finish(edit self, trade: Trade, outcome: Outcome) {
  if @ended.has(trade.id) { return }
  @ended.add(trade.id)
  @diary.settle(trade, outcome is :completed)

  // Waiting for fresh news stops the same doomed circle from tying up shifts again and again.
  match outcome {
    :completed => for leg in trade.legs { @board.set_aside(leg.person) }
    :collided(person, _) | :expired(person) => @board.set_aside(person)
  }
}

// Announces each pending trade again. The store answers with the outcome once there is one.
pub fn Phone.remind(self) -> List<Letter> {
  claim @stands_by(result)

  @diary.pending().flat_map(trade => @announce(trade))
}

// Starts a trade for each offered shift that has a circle.
pub fn Phone.propose(edit self, rota: Rota) -> List<Letter> {
  claim @stands_by(result) and keeps_promises(old @diary, @diary)

  var letters = List<Letter>()
  for at in 0..@diary.slots.size {
    slot = @diary.slots[at]
    legs = @board.find_circle(rota, @owner, slot.shift.id, @could_take(rota, slot)) else continue
    @proposals += 1
    trade = Trade { id: TradeId { proposer: @owner, serial: @proposals }, legs }
    letters.append(@join(rota, trade))
  }

  letters
}

// Brings my own notice up to date, and passes on all that I've heard.
pub fn Phone.share_offers(edit self, rota: Rota, colleague: PersonId) -> Letter {
  claim @diary == old @diary and result is :to_phone(_, :offers(_))

  var offers: Offers = Map()
  for slot in @diary.slots {
    replacements = @could_take(rota, slot)
    if not replacements.is_empty() { offers[slot.shift.id] = replacements }
  }

  @notices += 1
  @board.post(@owner, @notices, offers)
  :to_phone(colleague, :offers(@board))
}

// The accepted replacements that fit just now. Nobody else learns why the others don't.
fn Phone.could_take(self, rota: Rota, slot: Slot) -> Set<ShiftId> {
  Set.of(slot.accepts.filter(id => @diary.refusal(slot.shift.id, rota.shift(id)) is none))
}
