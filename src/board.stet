// What one phone has heard of everyone's offers, and the search for circles among them. It may be
// out of date, so it only suggests trades. Each member checks their own part.
import ./rota { PersonId, Rota, ShiftId }
import ./trade { Circle, Leg, longest_circle }

// For each shift that a person offers, the shifts that they could take for it, best first.
pub type Offers = Map<ShiftId, Set<ShiftId>>

// Only its author raises a notice's version.
data Notice { version: Int, offers: Offers }

// It has a notice for each person.
pub type Board { notices: List<Frozen<Notice>> }

pub fn Board.new(people: Size) -> Board {
  Board { notices: List.filled(people, Frozen.of(Notice { version: 0, offers: Map() })) }
}

pub fn Board.post(edit self, person: PersonId, version: Int, take offers: Offers) {
  @notices[Int(person)] = Frozen.of(Notice { version, offers })
}

pub fn Board.merge(edit self, other: Board) {
  for person, notice in other.notices {
    if notice.version > @notices[person].version { @notices[person] = notice }
  }
}

// Ignores a person's offers until a newer notice of theirs arrives.
pub fn Board.set_aside(edit self, person: PersonId) {
  @post(person, @notices[Int(person)].version, Map())
}

// Finds a shortest circle in which `me` gives `gives` for one of `accepts`. Of those, it's the one
// with my best replacement, and then the next member's. A circle is left to its member with the
// lowest id, so that two phones never propose the same one.
pub fn Board.find_circle(
  self,
  rota: Rota,
  me: PersonId,
  gives: ShiftId,
  accepts: Set<ShiftId>,
) -> Circle? {
  // The circle starts with a swap that I asked for, and its other members come after me.
  claim if result is some(legs) {
    legs[0].gives == gives
      and legs[0].takes is some(takes)
      and accepts.has(takes)
      and every i in 1..legs.size { legs[i].person > me }
  }

  // A chain is the shifts after mine, each accepted for the one before it.
  var chains: List<List<ShiftId>> = [[]]
  for _ in 1..longest_circle {
    invariant every chain in chains { can_follow(rota, me, accepts, chain) }

    var longer = List<List<ShiftId>>(), reached = Map<ShiftId, List<PersonId>>()
    for chain in chains {
      wanted = if chain.last() is some(last) {
        @accepted_for(rota, last) else continue
      } else {
        accepts
      }

      for shift in wanted {
        giver = rota.holder(shift)
        if giver <= me or chain.any(earlier => rota.holder(earlier) == giver) { continue }
        replacements = @accepted_for(rota, shift) else continue
        if replacements.has(gives) { return circle_of(rota, [gives] + chain + [shift]) }

        // Two chains to a shift that start with different people are enough. In a circle of four
        // only one more person follows, who can't be in both.
        edit starters = reached.get_or_insert(shift, [])
        starter = rota.holder(chain.first() else shift)
        if starters.size == 2 or starters.has(starter) { continue }
        starters.push(starter)
        longer.push(chain + [shift])
      }
    }

    chains = longer
  }

  none
}

spec fn can_follow(rota: Rota, me: PersonId, accepts: Set<ShiftId>, chain: [ShiftId]) -> Bool {
  (chain.is_empty() or accepts.has(chain[0]))
    and every shift in chain { rota.holders.get(Int(shift)) is some(giver) and giver > me }
}

fn Board.accepted_for(self, rota: Rota, shift: ShiftId) -> read Set<ShiftId>? {
  @notices[Int(rota.holder(shift))].offers.get(shift)
}

fn circle_of(rota: Rota, shifts: [ShiftId]) -> Circle {
  claim result.size == shifts.size and result[0].takes == shifts[1]
  claim every i, leg in result {
    leg.gives == shifts[i] and rota.holders.get(Int(shifts[i])) == leg.person
  }

  List.filled_by(shifts.size, i => Leg {
    person: rota.holder(shifts[i]),
    gives: shifts[i],
    takes: shifts[(i + 1) % shifts.size],
  })
}
