// What one phone has heard of everyone's offers, and the search for trades among them. It may be
// out of date, so it only suggests trades. Each member checks their own part.
import ./rota { PersonId, Rota, ShiftId }
import ./trade { Legs, Leg, max_members }

// The shifts that someone could take, best first. For a give-away, taking none comes after them.
pub data Choices { shifts: Set<ShiftId> = Set(), is_give_away: Bool = false }

pub fn Choices.is_empty(self) -> Bool { @shifts.is_empty() and not @is_give_away }

pub fn Choices.has(self, takes: ShiftId?) -> Bool {
  if takes is some(shift) { @shifts.has(shift) } else { @is_give_away }
}

// What a person could take for each shift that they offer, and what they could pick up.
pub data Offers { by_shift: Map<ShiftId, Choices> = Map(), extra: Choices = Choices {} }

// A member of a possible trade, with the shift that they'd give, or none if they'd pick one up.
pub data Stop { person: PersonId, gives: ShiftId? }

// Only its author raises a notice's version.
data Notice { version: Int, offers: Frozen<Offers> }

// It has a notice for each person.
pub type Board { notices: List<Notice> }

pub fn Board.new(people: Size) -> Board {
  Board { notices: List.filled(people, Notice { version: 0, offers: Frozen.of(Offers {}) }) }
}

pub fn Board.post(edit self, person: PersonId, version: Int, take offers: Frozen<Offers>) {
  @notices[Int(person)] = Notice { version, offers }
}

pub fn Board.merge(edit self, other: Board) {
  for person, notice in other.notices {
    if notice.version > @notices[person].version { @notices[person] = notice }
  }
}

// Ignores a person's offers until a newer notice of theirs arrives.
pub fn Board.set_aside(edit self, person: PersonId) {
  @post(person, @notices[Int(person)].version, Frozen.of(Offers {}))
}

pub fn Board.is_offered(self, rota: Rota, shift: ShiftId) -> Bool {
  @notices[Int(rota.holder(shift))].offers.by_shift.has(shift)
}

// Those who come after me and could pick up a shift.
pub fn Board.pickers(self, me: PersonId) -> List<PersonId> {
  claim every person in result { person > me }

  var pickers = List<PersonId>()
  for id in Int(me) + 1..@notices.size {
    if not @notices[id].offers.extra.is_empty() { pickers.push(PersonId(id)) }
  }

  pickers
}

// Finds a shortest circle in which I take one of `accepts`, or else a shortest chain that's ended
// by me or by one of `pickers`. Of those, it's the one with my best choice, and then the next
// member's. A trade is left to its member with the lowest id, so that two phones never propose the
// same one.
pub fn Board.find_trade(
  self,
  rota: Rota,
  me: Stop,
  accepts: Choices,
  pickers: [PersonId],
) -> Legs? {
  claim if result is some(legs) { is_mine(legs, me, accepts) }

  if @search(rota, me, accepts, pickers: []) is some(legs) { return legs }
  if pickers.is_empty() or me.gives is none or not @is_wanted(me) { return none }
  @search(rota, me, accepts, pickers)
}

// Whether anyone after me could take my shift. That's far quicker to rule out than a chain is.
fn Board.is_wanted(self, me: Stop) -> Bool {
  @notices[Int(me.person) + 1..].any(
    notice => notice.offers.extra.has(me.gives)
      or notice.offers.by_shift.any((_, choices) => choices.has(me.gives))
  )
}

// Whether the trade starts with a part that I asked for, and its other members come after me.
spec fn is_mine(legs: Legs, me: Stop, accepts: Choices) -> Bool {
  legs[0].person == me.person
    and legs[0].gives == me.gives
    and accepts.has(legs[0].takes)
    and every i in 1..legs.size { legs[i].person > me.person }
}

// A give-away leads on to each of `pickers`, as a replacement does to its holder. The shortest way
// round never passes two pickers, since it could have gone straight to the second.
fn Board.search(self, rota: Rota, me: Stop, accepts: Choices, pickers: [PersonId]) -> Legs? {
  claim if result is some(legs) { is_mine(legs, me, accepts) }

  // A path is the members after me, each of whom gives what the one before accepts.
  var paths: List<List<Stop>> = [[]]
  for members in 2..max_members + 1 {
    invariant every path in paths { can_follow(me.person, accepts, path) }

    var longer = List<List<Stop>>(), reached = Map<Stop, List<PersonId>>()
    for path in paths {
      wanted = if path.last() is some(last) { @choices_of(last) else continue } else { accepts }
      for rank in 0..wanted.shifts.size + if wanted.is_give_away { pickers.size } else { 0 } {
        stop = wanted.stop_at(rank, rota, pickers)
        if stop.person <= me.person or path.any(earlier => earlier.person == stop.person) {
          continue
        }

        choices = @choices_of(stop) else continue
        if choices.has(me.gives) { return legs_through([me] + path + [stop]) }
        if members == max_members { continue }

        // Two paths to a stop that start with different people are enough. In a trade of four
        // only one more person follows, who can't be in both.
        edit starters = reached.get_or_insert(stop, [])
        starter = (path.first() else stop).person
        if starters.size == 2 or starters.has(starter) { continue }
        starters.push(starter)
        longer.push(path + [stop])
      }
    }

    paths = longer
  }

  none
}

spec fn can_follow(me: PersonId, accepts: Choices, path: [Stop]) -> Bool {
  (path.is_empty() or accepts.has(path[0].gives)) and every stop in path { stop.person > me }
}

// The holders of the shifts come first, and then the pickers.
fn Choices.stop_at(self, rank: Int, rota: Rota, pickers: [PersonId]) -> Stop {
  if rank >= @shifts.size {
    return Stop { person: pickers[rank - @shifts.size], gives: none }
  }

  shift = @shifts.key_at(rank)
  Stop { person: rota.holder(shift), gives: shift }
}

fn Board.choices_of(self, stop: Stop) -> read Choices? {
  offers = @notices[Int(stop.person)].offers
  offers.by_shift.get(stop.gives else return offers.extra)
}

fn legs_through(stops: [Stop]) -> Legs {
  claim result.size == stops.size and result[0].takes == stops[1].gives
  claim every i, leg in result {
    leg.person == stops[i].person and leg.gives == stops[i].gives
  }

  List.filled_by(stops.size, i => Leg {
    person: stops[i].person,
    gives: stops[i].gives,
    takes: stops[(i + 1) % stops.size].gives,
  })
}
