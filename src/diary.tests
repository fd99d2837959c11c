import ./samples { shift, trade_of }

// Its owner accepts any of the shifts 10 to 13 for each of theirs, and needs 11 hours of rest.
fn diary_of(weekly_hours: u32, shifts: [Shift]) -> Diary {
  limits = Limits { skills: ["till"], rest_minutes: 660, weekly_minutes: weekly_hours * 60 }
  accepts = Wishes { shifts: [10, 11, 12, 13].map(id => ShiftId(id)) }
  Diary.new(limits, shifts.map(held => Slot { shift: held, accepts }))
}

// Monday and Friday, from 9 to 17.
fn two_days(weekly_hours: u32) -> Diary {
  diary_of(weekly_hours, [shift(0, 9, 17), shift(1, 105, 113)])
}

fn first() -> Trade { trade_of(1, [(0, 0), (1, 10)]) }

fn Diary.held(self) -> List<Int> { @slots.filter_map(slot => slot.shift?.id).map(id => Int(id)) }

test "a swap needs a held shift, an accepted one and its skills" {
  diary = two_days(40)
  expect diary.refusal(ShiftId(0), shift(10, 57, 65, ["till"])) is none
  expect diary.refusal(ShiftId(2), shift(10, 57, 65)) == :not_held
  expect diary.refusal(ShiftId(0), shift(14, 57, 65)) == :not_accepted
  expect diary.refusal(ShiftId(0), shift(10, 57, 65, ["till", "keys"])) == :lacks_skill("keys")
}

test "a shift is reserved for one trade at a time" {
  var diary = two_days(40)
  expect diary.reserve(first(), ShiftId(0), shift(10, 57, 65)) is none
  expect diary.refusal(ShiftId(0), shift(11, 33, 41)) == :reserved_for(first().id)

  diary.settle(first(), false)
  expect diary.held() == [0, 1] and diary.refusal(ShiftId(0), shift(11, 33, 41)) is none
}

test "a completed trade replaces the shift once, and the new one isn't on offer" {
  var diary = two_days(40)
  expect diary.reserve(first(), ShiftId(0), shift(10, 57, 65)) is none
  diary.settle(first(), true)
  diary.settle(first(), true)
  expect diary.held() == [10, 1] and diary.pending().is_empty()
  expect diary.refusal(ShiftId(10), shift(11, 33, 41)) == :not_accepted
}

test "rest is kept from a shift that may arrive, and from one that may stay" {
  var diary = two_days(40)
  expect diary.reserve(first(), ShiftId(0), shift(10, 62, 70)) is none
  expect diary.refusal(ShiftId(1), shift(11, 78, 86)) == :too_little_rest(ShiftId(10), first().id)
  expect diary.refusal(ShiftId(1), shift(12, 18, 22)) == :too_little_rest(ShiftId(0), none)
  expect diary.refusal(ShiftId(1), shift(13, 106, 114)) is none

  diary.settle(first(), true)
  expect diary.refusal(ShiftId(1), shift(12, 18, 22)) is none
}

test "minutes that a pending trade may add are counted" {
  var diary = two_days(19)
  expect diary.refusal(ShiftId(0), shift(10, 33, 45)) == :too_many_minutes(0, [])
  expect diary.reserve(first(), ShiftId(0), shift(10, 33, 43)) is none
  expect diary.refusal(ShiftId(1), shift(11, 81, 91)) == :too_many_minutes(0, [first().id])
  expect diary.refusal(ShiftId(1), shift(11, 81, 90)) is none
}

test "minutes that a pending trade may free aren't counted until it has" {
  var diary = two_days(16)
  expect diary.reserve(first(), ShiftId(0), shift(10, 33, 37)) is none
  expect diary.refusal(ShiftId(1), shift(11, 81, 91)) == :too_many_minutes(0, [])

  diary.settle(first(), true)
  expect diary.refusal(ShiftId(1), shift(11, 81, 91)) is none
}

test "a Sunday night is checked against the next week too" {
  diary = diary_of(12, [shift(0, 9, 17), shift(1, 201, 209)])
  expect diary.refusal(ShiftId(0), shift(10, 166, 174)) == :too_many_minutes(1, [])
  expect diary.refusal(ShiftId(0), shift(10, 164, 172)) is none
}

test "someone who starts over their limit may trade, but not for more" {
  diary = two_days(10)
  expect diary.refusal(ShiftId(0), shift(10, 33, 41)) is none
  expect diary.refusal(ShiftId(0), shift(10, 33, 42)) == :too_many_minutes(0, [])
}

test "shifts at the same time are told apart by their skills, and by whether they're accepted" {
  shifts = List.filled_by(15, id => shift(id, 57, 65, if id == 11 { ["keys"] } else { [] }))
  rota = Rota.new(shifts, List.filled(15, PersonId(1)))
  (wanted, takeable) = each(([13, 11, 14, 10], [13, 10]), ([14, 11, 10, 12], [10, 12]))
  expect two_days(40)
      .takeable_shifts(rota, ShiftId(0), wanted.map(id => ShiftId(id)))
      .map(id => Int(id))
    == takeable
}

// The same days, where Monday may also be given away.
fn giving_monday(weekly_hours: u32) -> Diary {
  var slots = two_days(weekly_hours).slots
  slots[0].accepts.is_give_away = true
  Diary.new(two_days(weekly_hours).limits, slots)
}

test "only a give-away goes for nothing, and only once" {
  var diary = giving_monday(40)
  expect diary.refusal(ShiftId(1), none) == :not_accepted
  expect diary.reserve(first(), ShiftId(0), none) is none
  expect diary.refusal(ShiftId(0), none) == :reserved_for(first().id)

  diary.settle(first(), false)
  expect diary.held() == [0, 1] and diary.reserve(first(), ShiftId(0), none) is none

  diary.settle(first(), true)
  expect diary.held() == [1] and diary.refusal(ShiftId(0), none) == :not_held
}

test "a give-away frees rest and minutes only once it's completed" {
  var diary = giving_monday(16)
  expect diary.reserve(first(), ShiftId(0), none) is none
  expect diary.refusal(ShiftId(1), shift(10, 18, 22)) == :too_little_rest(ShiftId(0), none)
  expect diary.refusal(ShiftId(1), shift(11, 81, 91)) == :too_many_minutes(0, [])

  diary.settle(first(), true)
  expect diary.refusal(ShiftId(1), shift(10, 18, 22)) is none
  expect diary.refusal(ShiftId(1), shift(11, 81, 91)) is none
}

// The same days, for someone who'd pick up any of the shifts 10 to 13.
fn picking_up(at_most: Int, weekly_hours: u32 = 40) -> Diary {
  days = giving_monday(weekly_hours)
  extra = Extra { at_most, accepts: days.slots[1].accepts }
  Diary.new(Limits { ..days.limits, extra }, days.slots)
}

fn second() -> Trade { trade_of(2, [(0, 1), (1, 11)]) }

test "a pick-up has to be covered, and needs the skills, rest and minutes" {
  diary = picking_up(1, 24)
  expect diary.refusal(none, shift(10, 57, 65, ["till"])) is none
  expect diary.refusal(none, shift(14, 57, 65)) == :not_accepted
  expect diary.refusal(none, shift(10, 57, 65, ["keys"])) == :lacks_skill("keys")
  expect diary.refusal(none, shift(10, 27, 35)) == :too_little_rest(ShiftId(0), none)
  expect diary.refusal(none, shift(10, 57, 66)) == :too_many_minutes(0, [])
  expect two_days(40).refusal(none, shift(10, 57, 65)) == :at_most_reached([])
}

test "a pending pick-up counts toward rest and minutes, for swaps too" {
  var diary = picking_up(Int.max_value(), 24)
  expect diary.reserve(first(), none, shift(10, 57, 65)) is none
  expect diary.refusal(none, shift(10, 57, 65)) == :too_little_rest(ShiftId(10), first().id)
  expect diary.refusal(none, shift(11, 81, 82)) == :too_many_minutes(0, [first().id])
  expect diary.refusal(ShiftId(0), shift(11, 70, 78)) == :too_little_rest(ShiftId(10), first().id)
  expect diary.refusal(ShiftId(0), shift(11, 33, 42)) == :too_many_minutes(0, [first().id])
}

test "pending pick-ups count toward at_most, until they're called off" {
  var diary = picking_up(2)
  expect diary.reserve(first(), none, shift(10, 33, 41)) is none
  expect diary.reserve(second(), none, shift(11, 57, 65)) is none
  expect diary.refusal(none, shift(12, 81, 89)) == :at_most_reached([first().id, second().id])

  diary.settle(first(), true)
  expect diary.refusal(none, shift(12, 81, 89)) == :at_most_reached([second().id])

  diary.settle(second(), false)
  expect diary.reserve(second(), none, shift(12, 81, 89)) is none

  diary.settle(second(), true)
  expect diary.held() == [0, 1, 10, 12]
    and diary.refusal(none, shift(11, 57, 65)) == :at_most_reached([])
}

test "a swap doesn't count toward at_most, and a give-away makes no room under it" {
  var diary = picking_up(1)
  expect diary.reserve(second(), ShiftId(1), shift(11, 57, 65)) is none
  expect diary.reserve(first(), none, shift(10, 33, 41)) is none
  diary.settle(first(), true)

  expect diary.reserve(first(), ShiftId(0), none) is none
  diary.settle(first(), true)
  expect diary.held() == [1, 10] and diary.refusal(none, shift(12, 81, 89)) == :at_most_reached([])
}

test "a withdrawn shift is neither swapped nor given away, and other offers and the extra stand" {
  var diary = picking_up(1)
  diary.withdraw(ShiftId(0), 6s)
  expect diary.refusal(ShiftId(0), shift(10, 57, 65)) == :withdrawn
  expect diary.refusal(ShiftId(0), none) == :withdrawn
  expect diary.refusal(ShiftId(1), shift(10, 57, 65)) is none
  expect diary.refusal(none, shift(10, 57, 65)) is none
}

test "a withdrawn shift still counts toward rest and minutes" {
  var diary = two_days(16)
  diary.withdraw(ShiftId(0), 6s)
  expect diary.refusal(ShiftId(1), shift(10, 18, 22)) == :too_little_rest(ShiftId(0), none)
  expect diary.refusal(ShiftId(1), shift(11, 81, 91)) == :too_many_minutes(0, [])
}

test "a reservation outlasts a withdrawal, but the shift isn't reserved again" {
  (is_completed, held, reason) = each((true, 10, Refusal.not_held), (false, 0, Refusal.withdrawn))
  var diary = two_days(40)
  expect diary.reserve(first(), ShiftId(0), shift(10, 57, 65)) is none
  diary.withdraw(ShiftId(0), 6s)
  expect diary.refusal(ShiftId(0), shift(11, 33, 41)) == :reserved_for(first().id)

  diary.settle(first(), is_completed)
  expect diary.held() == [held, 1] and diary.refusal(ShiftId(0), shift(11, 33, 41)) == reason
}
