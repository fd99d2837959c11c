// Runs the phones and the store on a simulated clock and network. A seed always gives the same run.
import random
import ./messages { Letter }
import ./network { Network, Node }
import ./phone { Phone }
import ./rota { PersonId, Rota }
import ./scenario { Scenario }
import ./store { Store }

// How often each node acts by itself.
const tick_period = 5s

type Event = tick(Node) | crash(Node) | arrival(Letter)

// Events at the same time happen in the order in which they were scheduled.
data Scheduled { at: Duration, order: Int, event: Event }

fn is_earlier(a: Scheduled, b: Scheduled) -> Bool { (a.at, a.order) < (b.at, b.order) }

pub type Simulation {
  pub readonly store: Store,
  pub readonly phones: List<Phone>,
  rota: Rota,
  network: Network,
  rng: random.Rng,
  trading_ends: Duration,
  ends: Duration,
  now: Duration = 0s,
  agenda: Heap<Scheduled> = Heap(),
  scheduled: Int = 0,
}

pub fn run(scenario: Scenario) -> Simulation {
  var simulation = Simulation.new(scenario)
  while simulation.step() {}
  simulation
}

fn Simulation.new(scenario: Scenario) -> Simulation {
  people = scenario.people.size
  var simulation = Simulation {
    store: Store.new(scenario.rota.holders, scenario.hold_time),
    phones: List.filled_by(people, id => Phone.new(PersonId(id), scenario.diaries[id], people)),
    rota: scenario.rota,
    network: Network.new(scenario.links, scenario.outages, random.stream(scenario.seed, 0)),
    rng: random.stream(scenario.seed, 1),
    trading_ends: scenario.trading_time,
    ends: scenario.trading_time + scenario.settling_time,
  }

  for outage in scenario.outages {
    if outage.kind is :crash { simulation.schedule(outage.from, :crash(outage.node)) }
  }

  simulation.schedule(0s, :tick(:store))
  for id in 0..people {
    first_tick = simulation.rng.below(tick_period.ms()) * 1ms
    simulation.schedule(first_tick, :tick(:phone(PersonId(id))))
  }

  simulation
}

fn Simulation.schedule(edit self, at: Duration, take event: Event) {
  if at >= @ends { return }
  @scheduled += 1
  @agenda.push(Scheduled { at, order: @scheduled, event }, is_earlier)
}

// Plays the next event, or returns false if the run is over.
fn Simulation.step(edit self) -> Bool {
  next = @agenda.pop(is_earlier) else return false
  @now = next.at
  match next.event {
    :tick(node) => {
      if @network.is_running(node, @now) { @send(node, @tick(node)) }
      @schedule(@now + tick_period, :tick(node))
    }
    :crash(:store) => @store.crash()
    :crash(:phone(person)) => @phones[Int(person)].crash()
    :arrival(:to_store(from, message)) => if @network.is_connected(:store, @now) {
      @send(:store, @store.receive(from, message, @now))
    }
    :arrival(:to_phone(to, message)) => if @network.is_connected(:phone(to), @now) {
      @send(:phone(to), @phones[Int(to)].receive(@rota, message))
    }
  }

  true
}

// Once trading has ended, the phones only see their pending trades through.
fn Simulation.tick(edit self, node: Node) -> List<Letter> {
  :phone(person) = node else return @store.tick(@now)
  people = @phones.size
  edit device = @phones[Int(person)]
  var letters = device.remind()
  if @now < @trading_ends and people > 1 {
    colleague = PersonId((Int(person) + @rng.between(1, people - 1)) % people)
    letters.append(device.propose(@rota))
    letters.push(device.share_offers(@rota, colleague))
  }

  letters
}

fn Simulation.send(edit self, sender: Node, letters: [Letter]) {
  for letter in letters {
    for at in @network.arrivals(sender, @now) { @schedule(at, :arrival(letter)) }
  }
}
