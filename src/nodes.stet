// The store and all the phones, with each step that one of them can take. When a step happens,
// and what becomes of its letters, is up to the caller.
import ./messages { Letter }
import ./network { Node }
import ./phone { Phone }
import ./rota { PersonId, Rota }
import ./scenario { Scenario }
import ./store { Store }

pub type Nodes {
  pub readonly rota: Rota,
  pub readonly store: Store,
  pub readonly phones: List<Phone>,
}

pub fn Nodes.new(scenario: Scenario) -> Nodes {
  people = scenario.diaries.size
  Nodes {
    rota: scenario.rota,
    store: Store.new(scenario.rota.holders, scenario.hold_time),
    phones: List.filled_by(people, id => Phone.new(PersonId(id), scenario.diaries[id], people)),
  }
}

pub fn Nodes.deliver(edit self, letter: Letter, now: Duration) -> List<Letter> {
  match letter {
    :to_store(from, message) => @store.receive(from, message, now)
    :to_phone(to, message) => @phones[Int(to)].receive(@rota, message)
  }
}

pub fn Nodes.tick_store(edit self, now: Duration) -> List<Letter> { @store.tick(now) }

pub fn Nodes.remind(self, person: PersonId) -> List<Letter> { @phones[Int(person)].remind() }

pub fn Nodes.propose(edit self, person: PersonId) -> List<Letter> {
  @phones[Int(person)].propose(@rota)
}

pub fn Nodes.share_offers(edit self, person: PersonId, colleague: PersonId) -> Letter {
  @phones[Int(person)].share_offers(@rota, colleague)
}

pub fn Nodes.crash(edit self, node: Node) {
  match node {
    :store => @store.crash()
    :phone(person) => @phones[Int(person)].crash()
  }
}
