import random
import ./samples { shift }

// Shift i is held by `holders[i]`, who accepts `accepts[i]` for it.
data Market { holders: List<Int>, accepts: List<List<Int>> }

const people = 6

fn Market.rota(self) -> Rota {
  Rota.new(
    List.filled_by(@holders.size, id => shift(id, 9, 17)),
    @holders.map(person => PersonId(person)),
  )
}

fn Market.wanted(self, gives: Int) -> Set<ShiftId> {
  Set.of(@accepts[gives].map(id => ShiftId(id)))
}

fn Market.board(self, version: Int) -> Board {
  var board = Board.new(people)
  for person in 0..people {
    var offers = Map<ShiftId, Set<ShiftId>>()
    for id, holder in @holders {
      if holder == person { offers[ShiftId(id)] = @wanted(id) }
    }

    board.post(PersonId(person), version, offers)
  }

  board
}

// The shifts of the circle that's found for this one, or an empty list.
fn Market.found(self, board: Board, gives: Int) -> List<Int> {
  me = PersonId(@holders[gives])
  circle = board.find_circle(@rota(), me, ShiftId(gives), @wanted(gives)) else return []
  circle.filter_map(leg => leg.gives).map(id => Int(id))
}

fn ring(size: Size) -> Market {
  Market {
    holders: List.filled_by(size, i => i),
    accepts: List.filled_by(size, i => [(i + 1) % size]),
  }
}

test "circles of two to four are found, by their first member alone" {
  expect ring(2).found(ring(2).board(1), 0) == [0, 1]
  expect ring(4).found(ring(4).board(1), 0) == [0, 1, 2, 3]
  expect ring(4).found(ring(4).board(1), 1).is_empty()
  expect ring(5).found(ring(5).board(1), 0).is_empty()
}

test "a circle is found when the first ways to its middle use its last person" {
  market = Market { holders: [0, 1, 1, 2, 3, 1], accepts: [[1, 2, 3], [4], [4], [4], [5], [0]] }
  expect market.found(market.board(1), 0) == [0, 3, 4, 5]
}

test "offers that were set aside come back only with a newer notice" {
  var board = Board.new(people)
  board.merge(ring(3).board(2))
  expect ring(3).found(board, 0) == [0, 1, 2]

  board.set_aside(PersonId(1))
  board.merge(ring(3).board(1))
  board.merge(ring(3).board(2))
  expect ring(3).found(board, 0).is_empty()

  board.merge(ring(3).board(3))
  expect ring(3).found(board, 0) == [0, 1, 2]
}

// Every circle that begins with these shifts, by trying all the ways on.
fn Market.circles_from(self, path: List<Int>) -> List<List<Int>> {
  accepted = @accepts[path[path.size - 1]]
  var circles = List<List<Int>>()
  if path.size >= 2 and accepted.has(path[0]) { circles.push(path) }
  if path.size == 4 { return circles }
  for next in accepted {
    if @holders[next] > @holders[path[0]] and path.all(id => @holders[id] != @holders[next]) {
      circles.append(@circles_from(path + [next]))
    }
  }

  circles
}

// How far down its list each member goes for their replacement, starting with the proposer.
fn Market.ranks(self, circle: [Int]) -> List<Int> {
  List.filled_by(circle.size, i => {
    @accepts[circle[i]].find(circle[(i + 1) % circle.size])
      else panic("a circle's legs are accepted")
  })
}

test "the search finds the best of the shortest circles, whenever there is one" (seed: u32) {
  var rng = random.new(seed)
  size = rng.between(2, 24)
  market = Market {
    holders: List.filled_by(size, _ => rng.below(people)),
    accepts: List.filled_by(size, _ => List.filled_by(rng.below(5), _ => rng.below(size))),
  }

  board = market.board(1)
  for gives in 0..size {
    best = market.circles_from([gives]).min_by(circle => (circle.size, market.ranks(circle)))
    expect market.found(board, gives) == (best else [])
  }
}

test "a shorter circle comes first, then the proposer's choice, and then the next member's" {
  var market = Market { holders: [0, 1, 2, 3, 4], accepts: [[2, 1], [3, 4], [4, 3], [0], [0]] }
  expect market.found(market.board(1), 0) == [0, 2, 4]

  market.accepts[0] = [1, 2]
  expect market.found(market.board(1), 0) == [0, 1, 3]

  market.accepts[0] = [1, 2, 4]
  expect market.found(market.board(1), 0) == [0, 4]
}
