// The rules that each member of staff's phone follows. A step saves its changes before its letters
// are sent. phone_spec.stet defines the terms that the claims use.
import ./board { Board, Choices, Offers, Stop }
import ./diary { Diary, honors_withdrawals, is_harmless, slot_at }
import ./messages { Letter, ToPhone }
import ./rota { PersonId, Rota, ShiftId }
import ./trade { Legs, Outcome, Trade, TradeId }

part phone_spec

// All that the owner could take, and the diary that it was worked out from.
data Advert { diary: Diary, offers: Frozen<Offers> }

// A crash loses `board` and `advert`. The rest is saved.
pub type Phone {
  pub readonly owner: PersonId,
  pub readonly diary: Diary,
  people: Size,
  proposals: Int = 0,
  notice_version: Int = 0,
  board: Board,
  advert: Advert? = none,
  pub readonly ended: Set<Trade> = Set(),
}
  // The swap that the diary checked is the one that the store would carry out.
  claim every slot in @diary.slots {
    if slot.reservation is some(held) {
      held.trade.leg_of(@owner) is some(leg)
        and leg.gives == slot.shift?.id
        and leg.takes == held.takes?.id
    }
  }

  // A trade reserves at most one shift, so its outcome leaves nothing behind.
  claim every i, slot in @diary.slots {
    every j, other in @diary.slots {
      if i != j and slot.reservation is some(held) { not other.is_reserved_for(held.trade) }
    }
  }

  claim every method { @owner == old @owner and @diary.limits == old @diary.limits }
  claim every method { is_harmless(@diary.limits, old @diary.slots, @diary.slots) }

  // Once an offer is withdrawn, nothing makes the phone agree to a trade for it, not even a crash.
  claim every method { honors_withdrawals(old @diary, @diary) }
  claim every method except [withdraw] { @diary.withdrawn == old @diary.withdrawn }

  // A trade counts as ended only once its outcome has arrived.
  claim every method except [receive, finish] {
    every trade in @ended { (old @ended).has(trade) }
  }

  // From then on, whatever happens, that trade never ties up a shift again.
  claim every method {
    every trade in old @ended { @ended.has(trade) }
  }

  claim every trade in @ended { not @diary.is_reserved_for(trade) }

// ---- Starting, crashing and withdrawing an offer ----

pub fn Phone.new(owner: PersonId, take diary: Diary, people: Size) -> Phone {
  require diary.slots.all(slot => slot.reservation is none)

  Phone { owner, diary, people, board: Board.new(people) }
}

pub fn Phone.crash(edit self) {
  claim @diary == old @diary

  @board = Board.new(@people)
  @advert = none
}

pub fn Phone.withdraw(edit self, shift: ShiftId, now: Duration) {
  claim @diary.slots == old @diary.slots
  claim every id: ShiftId {
    @diary.withdrawn.get(id) == if id == shift { now } else { (old @diary.withdrawn).get(id) }
  }

  @diary.withdraw(shift, now)
}

// ---- Passing offers along ----

// Brings my own notice up to date, and passes on all that I've heard.
pub fn Phone.share_offers(edit self, rota: Rota, colleague: PersonId) -> Letter {
  claim @diary == old @diary and result is :to_phone(_, :offers(_))

  offers = @current_offers(rota)
  @notice_version += 1
  @board.post(@owner, @notice_version, offers)
  :to_phone(colleague, :offers(@board))
}

// A list of days can cover the whole roster, so it's only checked again once the diary has changed.
fn Phone.current_offers(edit self, rota: Rota) -> Frozen<Offers> {
  if @advert is some(advert) and advert.diary == @diary { return advert.offers }
  var offers = Offers {}
  if @diary.has_slot_to_reserve(none) {
    offers.extra = @could_take(rota, none, @diary.limits.extra.accepts.ranked(rota, @owner))
  }

  for slot in @diary.slots {
    gives = slot.offered() else continue
    if not @diary.has_slot_to_reserve(gives) { continue }
    choices = @could_take(rota, gives, slot.accepts.ranked(rota, @owner))
    if not choices.is_empty() { offers.by_shift[gives] = choices }
  }

  shared = Frozen.of(offers)
  @advert = Advert { diary: @diary, offers: shared }
  shared
}

// Those of `wanted` that the owner could take just now. Nobody else learns why not the others.
fn Phone.could_take(self, rota: Rota, gives: ShiftId?, wanted: [ShiftId]) -> Choices {
  claim every id in result.shifts {
    if rota.shifts.get(Int(id)) is some(takes) { @diary.refusal(gives, takes) is none }
  }

  claim if result.is_give_away { @diary.refusal(gives, none) is none }

  Choices {
    shifts: @diary.takeable_shifts(rota, gives, wanted),
    is_give_away: @diary.refusal(gives, none) is none,
  }
}

// ---- Proposing trades ----

// Starts a trade for each offered shift that has one, and then for as many extra shifts as it can.
pub fn Phone.propose(edit self, rota: Rota, allows_chains: Bool) -> List<Letter> {
  claim @stands_by(result) and keeps_promises(rota, old @diary, @diary)

  offers = @current_offers(rota)
  pickers = if allows_chains { @board.pickers(@owner) } else { [] }
  var letters = List<Letter>()
  for at in 0..@diary.slots.size {
    // Each new trade leaves the earlier ones reserved, so their letters stay true.
    invariant @stands_by(letters) and keeps_promises(rota, old @diary, @diary)

    gives = @diary.slots[at].offered() else continue
    choices = offers.by_shift.get(gives) else continue
    legs = @find_trade(rota, gives, choices, pickers) else continue
    letters.append(@start(rota, legs))
  }

  while allows_chains {
    invariant @stands_by(letters) and keeps_promises(rota, old @diary, @diary)

    legs = @find_trade(rota, none, offers.extra, pickers) else break
    letters.append(@start(rota, legs))
  }

  letters
}

// `choices` are checked again, since a trade that was started in this step may rule some out.
fn Phone.find_trade(
  self,
  rota: Rota,
  gives: ShiftId?,
  choices: Choices,
  pickers: [PersonId],
) -> Legs? {
  claim if result is some(legs) { @may_start(rota, legs) }

  if not @diary.has_slot_to_reserve(gives) { return none }
  offered = choices.shifts.filter(id => @board.is_offered(rota, id))
  accepts = @could_take(rota, gives, offered.keys())
  @board.find_trade(rota, Stop { person: @owner, gives }, accepts, pickers)
}

fn Phone.start(edit self, rota: Rota, legs: Legs) -> List<Letter> {
  proved require @may_start(rota, legs)

  claim @stands_by(result) and keeps_promises(rota, old @diary, @diary)

  @proposals += 1
  @join(rota, Trade { id: TradeId { proposer: @owner, serial: @proposals }, legs })
}

// ---- Answering letters ----

pub fn Phone.receive(edit self, rota: Rota, message: ToPhone) -> List<Letter> {
  claim if message is :reserve(trade) {
    is_answered(old self, self, rota, trade, result)
  } else {
    result.is_empty()
  }

  // The store's word always ends that trade's reservation, and nothing else does. The phone has no
  // timeout of its own, since the trade may have been completed while it was out of touch.
  claim if message is :decided(trade, outcome) {
    carries_out(old @diary, @diary, trade, outcome) and @ended.has(trade)
  } else {
    keeps_promises(rota, old @diary, @diary)
  }

  claim every trade in @ended {
    (old @ended).has(trade) or (message is :decided(about, _) and about == trade)
  }

  match message {
    :offers(board) => @board.merge(board)
    :reserve(trade) => return @join(rota, trade)
    :decided(trade, outcome) => @finish(trade, outcome)
  }

  []
}

fn Phone.join(edit self, rota: Rota, trade: Trade) -> List<Letter> {
  claim is_answered(old self, self, rota, trade, result)
  claim keeps_promises(rota, old @diary, @diary)

  if @ended.has(trade) or @diary.is_reserved_for(trade) { return [] }
  leg = trade.leg_of(@owner) else panic("a trade is only sent to its members")
  if @diary.reserve(trade, leg.gives, rota.shift_if_any(leg.takes)) is some(reason) {
    return [:to_store(@owner, :refused(trade, reason))]
  }

  @announce(trade)
}

// Tells the store that my shift is reserved, and asks the next member to reserve theirs.
fn Phone.announce(self, trade: Trade) -> List<Letter> {
  var letters: List<Letter> = [:to_store(@owner, :reserved(trade))]
  if trade.member_after(@owner) is some(next) { letters.push(:to_phone(next, :reserve(trade))) }

  letters
}

fn Phone.finish(edit self, trade: Trade, outcome: Outcome) {
  @diary.settle(trade, outcome is :completed)
  if @ended.has(trade) { return }
  @ended.add(trade)

  // Waiting for fresh news stops the same doomed trade from tying up shifts again and again.
  match outcome {
    :completed => for leg in trade.legs { @board.set_aside(leg.person) }
    :collided(person, _) | :expired(person, _) => @board.set_aside(person)
  }
}

// ---- Reminding the store, or calling a trade off ----

// Announces each pending trade again, or asks the store to call it off if its shift has been
// withdrawn. The store answers either with the outcome once there is one. Until then the shift
// stays reserved, since the trade may have been completed.
pub fn Phone.remind(self) -> List<Letter> {
  claim every letter in result { @stands_by([letter]) or @calls_off(letter) }
  claim every slot in @diary.slots {
    if slot.reservation is some(held) { asks_about(result, held.trade) }
  }

  @diary.pending().flat_map(trade => @reminder(trade))
}

// If the letter that calls a trade off changes, change `letters_left_out` with it.
fn Phone.reminder(self, trade: Trade) -> List<Letter> {
  claim asks_about(result, trade)

  if not @has_withdrawn_from(trade) { return @announce(trade) }
  [:to_store(@owner, :refused(trade, :withdrawn))]
}

// How many letters were left out by sending this one in place of an announcement. It's 0 unless the
// letter calls a trade off. The simulation draws random numbers for those letters too, so this has
// to recognize whatever `reminder` sends for a withdrawn shift.
pub fn Phone.letters_left_out(self, letter: Letter) -> Int {
  :to_store(_, :refused(trade, _)) = letter else return 0
  if not @diary.is_reserved_for(trade) { return 0 }  // It answers a request, and is no reminder.
  @announce(trade).size - @reminder(trade).size
}

fn Phone.has_withdrawn_from(self, trade: Trade) -> Bool {
  @diary.has_withdrawn(trade.leg_of(@owner)?.gives)
}
