import random
import ./samples { shift }

// Shift i is held by `holders[i]`, who accepts `accepts[i]` for it. Person i would pick up
// `extras[i]`.
data Market {
  holders: List<Int>,
  accepts: List<List<Int>>,
  give_aways: List<Int> = [],
  extras: List<List<Int>> = List.filled(people, []),
}

const people = 6

fn Market.rota(self) -> Rota {
  Rota.new(
    List.filled_by(@holders.size, id => shift(id, 9, 17)),
    @holders.map(person => PersonId(person)),
  )
}

fn Market.wanted(self, stop: Stop) -> Choices {
  id = stop.gives
    else return Choices { shifts: Set.of(@extras[Int(stop.person)].map(shift => ShiftId(shift))) }

  Choices {
    shifts: Set.of(@accepts[Int(id)].map(shift => ShiftId(shift))),
    is_give_away: @give_aways.has(Int(id)),
  }
}

fn Market.giving(self, id: Int) -> Stop {
  Stop { person: PersonId(@holders[id]), gives: ShiftId(id) }
}

fn picking_up(person: Int) -> Stop { Stop { person: PersonId(person), gives: none } }

fn Market.board(self, version: Int) -> Board {
  var board = Board.new(people)
  for person in 0..people {
    var offers = Offers { extra: @wanted(picking_up(person)) }
    for id, holder in @holders {
      if holder == person { offers.by_shift[ShiftId(id)] = @wanted(@giving(id)) }
    }

    board.post(PersonId(person), version, Frozen.of(offers))
  }

  board
}

// The shifts of the circle that's found for this one, or an empty list.
fn Market.found(self, board: Board, gives: Int) -> List<Int> {
  me = @giving(gives)
  circle = board.find_trade(@rota(), me, @wanted(me), pickers: []) else return []
  circle.filter_map(leg => leg.gives).map(id => Int(id))
}

fn ring(size: Size) -> Market {
  Market {
    holders: List.filled_by(size, i => i),
    accepts: List.filled_by(size, i => [(i + 1) % size]),
  }
}

test "circles of two to four are found, by their first member alone" {
  expect ring(2).found(ring(2).board(1), 0) == [0, 1]
  expect ring(4).found(ring(4).board(1), 0) == [0, 1, 2, 3]
  expect ring(4).found(ring(4).board(1), 1).is_empty()
  expect ring(5).found(ring(5).board(1), 0).is_empty()
}

test "a circle is found when the first ways to its middle use its last person" {
  market = Market { holders: [0, 1, 1, 2, 3, 1], accepts: [[1, 2, 3], [4], [4], [4], [5], [0]] }
  expect market.found(market.board(1), 0) == [0, 3, 4, 5]
}

test "offers that were set aside come back only with a newer notice" {
  var board = Board.new(people)
  board.merge(ring(3).board(2))
  expect ring(3).found(board, 0) == [0, 1, 2]

  board.set_aside(PersonId(1))
  board.merge(ring(3).board(1))
  board.merge(ring(3).board(2))
  expect ring(3).found(board, 0).is_empty()

  board.merge(ring(3).board(3))
  expect ring(3).found(board, 0) == [0, 1, 2]
}

// Every circle that begins with these shifts, by trying all the ways on.
fn Market.circles_from(self, path: List<Int>) -> List<List<Int>> {
  accepted = @accepts[path[path.size - 1]]
  var circles = List<List<Int>>()
  if path.size >= 2 and accepted.has(path[0]) { circles.push(path) }
  if path.size == 4 { return circles }
  for next in accepted {
    if @holders[next] > @holders[path[0]] and path.all(id => @holders[id] != @holders[next]) {
      circles.append(@circles_from(path + [next]))
    }
  }

  circles
}

// How far down its list each member goes for their replacement, starting with the proposer.
fn Market.ranks(self, circle: [Int]) -> List<Int> {
  List.filled_by(circle.size, i => {
    @accepts[circle[i]].find(circle[(i + 1) % circle.size])
      else panic("a circle's legs are accepted")
  })
}

test "the search finds the best of the shortest circles, whenever there is one" (seed: u32) {
  var rng = random.new(seed)
  size = rng.between(2, 24)
  market = Market {
    holders: List.filled_by(size, _ => rng.below(people)),
    accepts: List.filled_by(size, _ => List.filled_by(rng.below(5), _ => rng.below(size))),
  }

  board = market.board(1)
  for gives in 0..size {
    best = market.circles_from([gives]).min_by(circle => (circle.size, market.ranks(circle)))
    expect market.found(board, gives) == (best else [])
  }
}

test "a shorter circle comes first, then the proposer's choice, and then the next member's" {
  var market = Market { holders: [0, 1, 2, 3, 4], accepts: [[2, 1], [3, 4], [4, 3], [0], [0]] }
  expect market.found(market.board(1), 0) == [0, 2, 4]

  market.accepts[0] = [1, 2]
  expect market.found(market.board(1), 0) == [0, 1, 3]

  market.accepts[0] = [1, 2, 4]
  expect market.found(market.board(1), 0) == [0, 4]
}

// The members of the trade that's found once chains are allowed, or an empty list.
fn Market.found_with_chains(self, me: Stop) -> List<Stop> {
  board = @board(1)
  legs = board.find_trade(@rota(), me, @wanted(me), board.pickers(me.person)) else return []
  legs.map(leg => Stop { person: leg.person, gives: leg.gives })
}

test "a circle comes first, then the shortest chain, wherever the proposer is in it" {
  var market = Market {
    holders: [0, 1, 2, 3],
    accepts: [[1], [2], [3], [0]],
    give_aways: [0, 1],
    extras: [[], [], [], [], [3], [0]],
  }

  me = market.giving(0)
  expect market.found_with_chains(me) == [0, 1, 2, 3].map(id => market.giving(id))

  market.accepts[2] = []
  expect market.found_with_chains(me) == [me, picking_up(5)]

  market.extras[5] = []
  expect market.found_with_chains(me) == [me, picking_up(4), market.giving(3)]

  market.extras[4] = [3, 0]
  market.give_aways = [1]
  expect market.found_with_chains(me) == [me, market.giving(1), picking_up(4)]
}

// Where `next` comes among all that the member would take. Nothing comes last.
fn Market.rank(self, stop: Stop, next: Stop) -> Int? {
  id = stop.gives else return @extras[Int(stop.person)].find(Int(try next.gives))
  if next.gives is some(shift) { return @accepts[Int(id)].find(Int(shift)) }
  if @give_aways.has(Int(id)) { @accepts[Int(id)].size + Int(next.person) } else { none }
}

// Every circle and chain that begins with these members, by trying all the ways on.
fn Market.trades_from(self, path: List<Stop>) -> List<List<Stop>> {
  last = path[path.size - 1]
  var trades = List<List<Stop>>()
  if path.size >= 2 and @rank(last, path[0]) is not none { trades.push(path) }
  if path.size == 4 { return trades }
  for next in @stops() {
    is_new = path.all(stop => stop.person != next.person and stop.gives != next.gives)
    if is_new and next.person > path[0].person and @rank(last, next) is not none {
      trades.append(@trades_from(path + [next]))
    }
  }

  trades
}

fn Market.stops(self) -> List<Stop> {
  List.filled_by(@holders.size, id => @giving(id)) + List.filled_by(people, id => picking_up(id))
}

test "the search finds the best circle or else the best chain, whenever there is one" (seed: u32) {
  var rng = random.new(seed)
  size = rng.between(2, 24)
  share = rng.float() / 2.0
  market = Market {
    holders: List.filled_by(size, _ => rng.below(people)),
    accepts: List.filled_by(size, _ => List.filled_by(rng.below(4), _ => rng.below(size))),
    give_aways: List.filled_by(size, id => id).filter(_ => rng.chance(share)),
    extras: List.filled_by(people, _ => List.filled_by(rng.below(4), _ => rng.below(size))),
  }

  for me in market.stops() {
    best = market.trades_from([me]).min_by(
      trade => (
        trade.any(stop => stop.gives is none),
        trade.size,
        List.filled_by(
          trade.size - 1,
          i => market.rank(trade[i], trade[i + 1]) else panic("it's accepted"),
        ),
      )
    )
    expect market.found_with_chains(me) == (best else [])
  }
}
