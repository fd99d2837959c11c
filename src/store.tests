import ./samples { chain_of, trade_of }

const ann = PersonId(0)
const bo = PersonId(1)
const cy = PersonId(2)

fn new_store() -> Store { Store.new([ann, bo, cy, ann], 60s) }
fn circle() -> Trade { trade_of(1, [(0, 0), (1, 1), (2, 2)]) }

test "the shifts move together when the last member has reserved" {
  var store = new_store()
  for person in [ann, bo, bo, ann] { store.hear_reserved(circle(), person, 1s) }
  expect store.outcome(circle()) is none and store.holders == [ann, bo, cy, ann]

  store.hear_reserved(circle(), cy, 60s)
  expect store.outcome(circle()) == :completed and store.holders == [cy, ann, bo, ann]
}

test "a chain's shifts move together too, and not before the one who picks up has reserved" {
  var store = new_store()
  chain = chain_of(1, [(0, 3), (1, 1)], picker: 2)
  for person in [ann, bo] { store.hear_reserved(chain, person, 1s) }
  expect store.outcome(chain) is none and store.holders == [ann, bo, cy, ann]

  store.hear_reserved(chain, cy, 2s)
  expect store.outcome(chain) == :completed and store.holders == [ann, cy, cy, bo]
}

test "late and repeated words don't change a completed trade" {
  var store = new_store()
  for person in [ann, bo, cy, ann, bo, cy] { store.hear_reserved(circle(), person, 1s) }
  store.hear_refusal(circle(), bo, :not_held, 2s)
  expect store.expire(1h).is_empty()
  expect store.outcome(circle()) == :completed and store.holders == [cy, ann, bo, ann]
}

test "one refusal calls the trade off for good" {
  var store = new_store()
  store.hear_refusal(circle(), bo, :not_held, 1s)
  for person in [ann, bo, cy] { store.hear_reserved(circle(), person, 2s) }
  expect store.outcome(circle()) == :collided(bo, :not_held) and store.holders == [ann, bo, cy, ann]
}

test "a trade expires at its deadline, and names the first silent member" {
  var store = new_store()
  for person in [ann, cy] { store.hear_reserved(circle(), person, 1s) }
  expect store.expire(60s).is_empty()

  store.hear_reserved(circle(), bo, 61s)
  expect store.expire(61s) == [circle()]
  expect store.outcome(circle()) == :expired(bo, 61s) and store.holders == [ann, bo, cy, ann]
}

test "after a crash, the members have to repeat themselves" {
  var store = new_store()
  for person in [ann, bo] { store.hear_reserved(circle(), person, 1s) }
  store.crash()
  store.hear_reserved(circle(), cy, 2s)
  expect store.outcome(circle()) is none

  for person in [ann, bo] { store.hear_reserved(circle(), person, 3s) }
  store.crash()
  expect store.outcome(circle()) == :completed and store.holders == [cy, ann, bo, ann]
}

fn told(people: [PersonId], outcome: Outcome) -> List<Letter> {
  people.map(person => Letter.to_phone(person, :decided(circle(), outcome)))
}

test "all members are told of an outcome, and then whoever asks again" {
  var store = new_store()
  for person in [ann, bo] {
    expect store.receive(person, :reserved(circle()), 1s).is_empty()
  }

  expect store.receive(cy, :reserved(circle()), 2s) == told([ann, bo, cy], :completed)
  expect store.receive(bo, :reserved(circle()), 3s) == told([bo], :completed)
}

test "all members are told of a collision or an expiry" {
  var store = new_store()
  expect store.receive(bo, :refused(circle(), :not_held), 1s)
    == told([ann, bo, cy], :collided(bo, :not_held))

  store = new_store()
  _ = store.receive(ann, :reserved(circle()), 0s)
  expect store.tick(60s) == told([ann, bo, cy], :expired(bo, 60s)) and store.tick(65s).is_empty()
}
