import random
import ./diary { Limits, Slot }
import ./samples { chain_of, shift, trade_of }
import ./shops { calm_shop, with_chains }
import ./trade { Leg }
import ./wishes { Extra, Wishes }

const ann = PersonId(0)
const bo = PersonId(1)
const cy = PersonId(2)

// Person i holds shift i. Only the last shift needs a skill, which nobody has.
fn three_days() -> Rota {
  Rota.new([shift(0, 9, 17), shift(1, 33, 41), shift(2, 57, 65, ["keys"])], [ann, bo, cy])
}

fn phone_of(person: PersonId, accepts: [Int], rota: Rota = three_days()) -> Phone {
  wishes = Wishes { shifts: accepts.map(id => ShiftId(id)) }
  slot = Slot { shift: rota.shifts[Int(person)], accepts: wishes }
  limits = Limits { skills: [], rest_minutes: 660, weekly_minutes: 2400 }
  Phone.new(person, Diary.new(limits, [slot]), rota.holders.size)
}

fn Phone.hear_from(edit self, edit other: Phone) {
  :to_phone(_, message) = other.share_offers(three_days(), @owner) else panic("offers go to phones")
  _ = @receive(three_days(), message)
}

fn swap_with_bo(serial: Int) -> Trade { trade_of(serial, [(0, 0), (1, 1)]) }

fn announcement(trade: Trade) -> List<Letter> {
  [:to_store(ann, :reserved(trade)), :to_phone(bo, :reserve(trade))]
}

test "an offer is passed along by a third phone, and leads to one proposal" {
  var first = phone_of(ann, [1]), second = phone_of(bo, [0]), third = phone_of(cy, [])
  expect first.propose(three_days(), true).is_empty()

  third.hear_from(edit second)
  first.hear_from(edit third)
  expect first.propose(three_days(), true) == announcement(swap_with_bo(1))
  expect first.propose(three_days(), true).is_empty()
}

test "a phone advertises its owner's replacements best first, and the proposer follows that" {
  rota = Rota.new(
    List.filled_by(4, day => shift(day, day * 24 + 9, day * 24 + 17)),
    List.filled_by(4, person => PersonId(person)),
  )

  (best, other) = each((2, 3), (3, 2))
  accepts: List<List<Int>> = [[1], [best, other], [0], [0]]
  var phones = List.filled_by(4, id => phone_of(PersonId(id), accepts[id], rota))
  for id in 1..4 {
    :to_phone(_, message) = phones[id].share_offers(rota, ann) else panic("offers go to phones")
    _ = phones[0].receive(rota, message)
  }

  expect phones[0].propose(rota, true) == announcement(trade_of(1, [(0, 0), (1, 1), (best, best)]))
}

test "a replacement that doesn't fit isn't advertised" {
  var first = phone_of(ann, [1]), second = phone_of(bo, [2]), third = phone_of(cy, [0])
  first.hear_from(edit second)
  first.hear_from(edit third)
  expect first.propose(three_days(), true).is_empty()
}

test "a second trade for a reserved shift is refused" {
  var phone = phone_of(bo, [0])
  expect phone.receive(three_days(), :reserve(swap_with_bo(1)))
    == [:to_store(bo, :reserved(swap_with_bo(1)))]
  expect phone.receive(three_days(), :reserve(swap_with_bo(1))).is_empty()
  expect phone.receive(three_days(), :reserve(swap_with_bo(2)))
    == [:to_store(bo, :refused(swap_with_bo(2), :reserved_for(swap_with_bo(1).id)))]
}

test "a reservation outlasts a crash, and is repeated until the store answers" {
  var phone = phone_of(ann, [1])
  _ = phone.receive(three_days(), :reserve(swap_with_bo(1)))
  phone.crash()
  expect phone.remind() == announcement(swap_with_bo(1))

  _ = phone.receive(three_days(), :decided(swap_with_bo(1), :completed))
  expect phone.remind().is_empty() and phone.diary.slots[0].shift?.id == ShiftId(1)
}

test "a request that was overtaken by its outcome reserves nothing" {
  var phone = phone_of(bo, [0])
  _ = phone.receive(three_days(), :decided(swap_with_bo(1), :expired(bo, 60s)))
  expect phone.receive(three_days(), :reserve(swap_with_bo(1))).is_empty()
  expect phone.diary.pending().is_empty()
}

test "an expired circle is tried again, under a new id, once the silent member is heard from" {
  var first = phone_of(ann, [1]), second = phone_of(bo, [0])
  first.hear_from(edit second)
  _ = first.propose(three_days(), true)
  _ = first.receive(three_days(), :decided(swap_with_bo(1), :expired(bo, 60s)))
  expect first.propose(three_days(), true).is_empty()

  first.crash()
  second.crash()
  first.hear_from(edit second)
  expect first.propose(three_days(), true) == announcement(swap_with_bo(2))
}

// The person keeps their shift, and would pick up one of `accepts`.
fn picker(person: PersonId, accepts: [Int]) -> Phone {
  diary = phone_of(person, []).diary
  extra = Extra { at_most: 1, accepts: Wishes { shifts: accepts.map(id => ShiftId(id)) } }
  Phone.new(person, Diary.new(Limits { ..diary.limits, extra }, diary.slots), 3)
}

test "a pending pick-up uses up the room for one, even after a crash" {
  var phone = picker(cy, [0, 1])
  (from_ann, from_bo) = (chain_of(1, [(0, 0)], picker: 2), chain_of(1, [(1, 1)], picker: 2))
  expect phone.receive(three_days(), :reserve(from_ann)) == [:to_store(cy, :reserved(from_ann))]

  phone.crash()
  expect phone.receive(three_days(), :reserve(from_bo))
    == [:to_store(cy, :refused(from_bo, :at_most_reached([from_ann.id])))]

  _ = phone.receive(three_days(), :decided(from_ann, :completed))
  phone.crash()
  expect phone.receive(three_days(), :reserve(from_ann)).is_empty()
  expect phone.receive(three_days(), :reserve(from_bo))
    == [:to_store(cy, :refused(from_bo, :at_most_reached([])))]
}

test "a withdrawn offer isn't proposed, and a colleague stops once they hear of it" {
  var first = phone_of(ann, [1]), second = phone_of(bo, [0])
  first.hear_from(edit second)
  if each(ann, bo) == ann {
    first.withdraw(ShiftId(0), 6s)
  } else {
    second.withdraw(ShiftId(1), 6s)
    first.hear_from(edit second)
  }

  expect first.propose(three_days(), true).is_empty()
}

test "a request for a withdrawn offer is refused, even after a crash" {
  var phone = phone_of(bo, [0])
  phone.withdraw(ShiftId(1), 6s)
  phone.crash()
  expect phone.receive(three_days(), :reserve(swap_with_bo(1)))
    == [:to_store(bo, :refused(swap_with_bo(1), :withdrawn))]
}

test "after a withdrawal, a phone asks to call its trade off until it hears the outcome" {
  (outcome, held) = each((Outcome.completed, 1), (Outcome.collided(ann, :withdrawn), 0))
  var phone = phone_of(ann, [1])
  _ = phone.receive(three_days(), :reserve(swap_with_bo(1)))
  phone.withdraw(ShiftId(0), 6s)
  phone.crash()
  expect phone.receive(three_days(), :reserve(swap_with_bo(1))).is_empty()
  expect phone.remind() == [:to_store(ann, :refused(swap_with_bo(1), :withdrawn))]
  expect phone.diary.pending() == [swap_with_bo(1)]

  _ = phone.receive(three_days(), :decided(swap_with_bo(1), outcome))
  expect phone.remind().is_empty() and phone.diary.slots[0].shift?.id == ShiftId(held)
}

test "a call-off and the letters that it leaves out are as many as the reminder had" {
  // ann asks bo to join, but bo has nobody to ask.
  (person, wanted, left_out) = each((ann, 1, 1), (bo, 0, 0))
  var phone = phone_of(person, [wanted])
  _ = phone.receive(three_days(), :reserve(swap_with_bo(1)))
  reminder = phone.remind()
  expect reminder.all(letter => phone.letters_left_out(letter) == 0)

  phone.withdraw(ShiftId(Int(person)), 6s)
  expect phone.remind().map(letter => phone.letters_left_out(letter)) == [left_out]
  expect reminder.size == 1 + left_out
}

test "refusing a request for a withdrawn offer leaves no letter out" {
  var phone = phone_of(ann, [1])
  phone.withdraw(ShiftId(0), 6s)
  refusal = phone.receive(three_days(), :reserve(swap_with_bo(1)))
  expect refusal.map(letter => phone.letters_left_out(letter)) == [0]
}

// Each part in a trade that the diary would take, best first for each shift, checked one by one.
fn open_parts(rota: Rota, owner: PersonId, diary: Diary) -> List<Leg> {
  var parts = List<Leg>()
  for slot in diary.slots {
    var wanted = Set<ShiftId?>()
    for id in slot.accepts.ranked(rota, owner) { wanted.add(id) }
    wanted.add(none)
    for takes in wanted {
      if diary.refusal(slot.shift?.id, rota.shift_if_any(takes)) is none {
        parts.push_unique(Leg { person: owner, gives: slot.shift?.id, takes })
      }
    }
  }

  parts
}

fn choices_as_parts(person: PersonId, gives: ShiftId?, choices: Choices) -> List<Leg> {
  var parts = choices.shifts.keys().map(takes => Leg { person, gives, takes })
  if choices.is_give_away { parts.push(Leg { person, gives, takes: none }) }
  parts
}

test "a phone advertises just what its owner could take, however their diary changes" (seed: u32) {
  var rng = random.new(seed)
  shop = with_chains(calm_shop(seed))
  colleague = PersonId(shop.people.size - 1)
  var phone = Phone.new(ann, shop.diaries[0], shop.people.size)
  for serial in 0..20 {
    offers = phone.current_offers(shop.rota)
    parts = open_parts(shop.rota, ann, phone.diary)
    for_shifts =
      offers.by_shift.entry_list().flat_map(entry => choices_as_parts(ann, entry.key, entry.value))
    expect for_shifts == parts.filter(leg => leg.gives is not none)
    expect choices_as_parts(ann, none, offers.extra) == parts.filter(leg => leg.gives is none)

    if rng.chance(0.5) and rng.choice(phone.diary.pending()) is some(trade) {
      outcome: Outcome = if rng.chance(0.3) { :completed } else { :expired(colleague, 60s) }
      _ = phone.receive(shop.rota, :decided(trade, outcome))
    } else if rng.choice(parts) is some(leg) {
      legs: List<Leg> = [leg, Leg { person: colleague, gives: leg.takes, takes: leg.gives }]
      if rng.chance(0.1) and leg.gives is some(id) { phone.withdraw(id, 0s) }
      _ = phone.receive(shop.rota, :reserve(Trade { id: TradeId { proposer: ann, serial }, legs }))
    }
  }
}
