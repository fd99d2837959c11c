// A trade in a circle or a chain, and the ways that one can end.
import ./rota { PersonId, ShiftId, Week }

pub const max_members = 4

// One person's part in a trade. A give-away takes nothing, and a pick-up gives nothing.
pub data Leg { person: PersonId, gives: ShiftId?, takes: ShiftId? }

// All the parts of a circle or a chain. Each member takes what the next one gives, and the last
// takes what the first gives. In a circle that's always a shift. A chain has one gap, where the
// member who gives a shift away takes nothing from the one who picks up.
pub type Legs = List<Leg> where form_a_trade(it)

fn form_a_trade(legs: [Leg]) -> Bool {
  2 <= legs.size <= max_members and every i in 0..legs.size {
    legs[i].takes == legs[if i + 1 == legs.size { 0 } else { i + 1 }].gives and every j in 0..i {
      legs[i].person != legs[j].person and legs[i].gives != legs[j].gives
    }
  }
}

// Each attempt at a trade gets a new id, so that late messages about one can't affect the next.
pub data TradeId { proposer: PersonId, serial: Int }

pub data Trade { id: TradeId, legs: Legs }

pub fn Trade.leg_of(self, person: PersonId) -> Leg? {
  @legs.first_where(leg => leg.person == person)
}

// A circle starts with its proposer. A chain starts with its give-away, and follows the shifts.
pub fn Trade.printing_order(self) -> List<Leg> {
  picker = @legs.find_where(leg => leg.gives is none) else return @legs
  (@legs[picker..] + @legs[..picker]).reversed()
}

pub spec fn Trade.has_member(self, person: PersonId) -> Bool {
  any leg in @legs { leg.person == person }
}

// Every trade reserves its members' shifts in the order of their ids. So of two trades that want
// the same shifts, the second is stopped at the first one that they share, and can't spoil the
// other by reserving a later one.
pub fn Trade.reserving_order(self) -> List<PersonId> {
  claim every person in result { @has_member(person) }

  @legs.map(leg => leg.person).sorted()
}

// Who the person asks to reserve, once they have.
pub fn Trade.member_after(self, person: PersonId) -> PersonId? {
  @reserving_order().first_where(member => member > person)
}

// Why a person can't take their part in a trade. `pending` names their other trades that are in the
// way, if the shifts that they already hold aren't reason enough.
pub type Refusal =
  | not_held
  | not_accepted
  | reserved_for(TradeId)
  | withdrawn
  | at_most_reached(pending: List<TradeId>)
  | lacks_skill(Text)
  | too_little_rest(beside: ShiftId, pending: TradeId?)
  | too_many_minutes(week: Week, pending: List<TradeId>)

// All that's known of `silent` is that no word of theirs came in the hold time before `deadline`.
// The store may have lost an earlier one in a crash.
pub type Outcome =
  | completed
  | collided(person: PersonId, reason: Refusal)
  | expired(silent: PersonId, deadline: Duration)
