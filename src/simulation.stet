// Runs the phones and the store on a simulated clock and network. A seed always gives the same run.
import random
import ./agreement { is_fair }
import ./messages { Letter }
import ./network { Network, Node }
import ./nodes { Nodes }
import ./rota { PersonId, ShiftId }
import ./scenario { Scenario }

// How often each node acts by itself.
const tick_period = 5s

type Event = tick(Node) | crash(Node) | withdrawal(ShiftId) | arrival(Letter)

// Events at the same time happen in the order in which they were scheduled.
data Scheduled { at: Duration, order: Int, event: Event }

fn is_earlier(a: Scheduled, b: Scheduled) -> Bool { (a.at, a.order) < (b.at, b.order) }

type Simulation {
  nodes: Nodes,
  network: Network,
  rng: random.Rng,
  trading_ends: Duration,
  ends: Duration,
  now: Duration = 0s,
  agenda: Heap<Scheduled> = Heap(),
  scheduled: Int = 0,
}
  // Every letter that's on its way is safe to deliver.
  claim every next in @agenda.items() {
    if next.event is :arrival(letter) { @nodes.is_sound(letter) }
  }

  claim every method {
    @nodes.rota == old @nodes.rota and @nodes.starting_diaries == old @nodes.starting_diaries
  }

// Returns the nodes as they are when the run ends.
pub fn run(scenario: Scenario) -> Nodes {
  proved require scenario.is_consistent()

  // The new roster gives each shift to one of the staff, and does none of them any harm.
  claim result.store.holders.size == scenario.rota.shifts.size
  claim every holder in result.store.holders { Int(holder) < scenario.diaries.size }
  claim result.phones.size == scenario.diaries.size and every id, phone in result.phones {
    Int(phone.owner) == id and is_fair(scenario.rota, result.store, phone, scenario.diaries[id])
  }

  var simulation = Simulation.new(scenario)
  while simulation.step() {}

  spec end = simulation.nodes
  prove every id, phone in end.phones {
    is_fair(scenario.rota, end.store, phone, scenario.diaries[id])
  } by {
    agreement.roster_is_fair(scenario.rota, end.store, phone, scenario.diaries[id])
  }

  simulation.nodes
}

fn Simulation.new(scenario: Scenario) -> Simulation {
  proved require scenario.is_consistent()

  claim result.nodes.is_for(scenario)

  var simulation = Simulation {
    nodes: Nodes.new(scenario),
    network: Network.new(scenario.links, scenario.outages, random.stream(scenario.seed, 0)),
    rng: random.stream(scenario.seed, 1),
    trading_ends: scenario.trading_time,
    ends: scenario.trading_time + scenario.settling_time,
  }

  // These are scheduled first, so that each comes before all else that happens at its moment.
  for withdrawal in scenario.withdrawals {
    simulation.schedule(withdrawal.at, :withdrawal(withdrawal.shift))
  }

  for outage in scenario.outages {
    if outage.kind is :crash { simulation.schedule(outage.from, :crash(outage.node)) }
  }

  simulation.schedule(0s, :tick(:store))
  for id in 0..scenario.people.size {
    first_tick = simulation.rng.below(tick_period.ms()) * 1ms
    simulation.schedule(first_tick, :tick(:phone(PersonId(id))))
  }

  simulation
}

fn Simulation.schedule(edit self, at: Duration, take event: Event) {
  proved require if event is :arrival(letter) { @nodes.is_sound(letter) }

  if at >= @ends { return }
  @scheduled += 1
  @agenda.push(Scheduled { at, order: @scheduled, event }, is_earlier)
}

// Plays the next event, or returns false if the run is over.
fn Simulation.step(edit self) -> Bool {
  next = @agenda.pop(is_earlier) else return false
  @now = next.at
  match next.event {
    :tick(node) => {
      if @network.is_running(node, @now) { @send(node, @tick(node)) }
      @schedule(@now + tick_period, :tick(node))
    }
    :crash(node) => @nodes.crash(node)
    :withdrawal(shift) => @nodes.withdraw(shift, @now)  // It counts even if the phone is down.
    :arrival(letter) => if @network.is_connected(recipient(letter), @now) {
      @send(recipient(letter), @nodes.deliver(letter, @now))
    }
  }

  true
}

fn recipient(letter: Letter) -> Node {
  match letter {
    :to_store(_, _) => :store
    :to_phone(to, _) => :phone(to)
  }
}

// Circles have the first half of the trading time to themselves. Once trading has ended, the phones
// only see their pending trades through.
fn Simulation.tick(edit self, node: Node) -> List<Letter> {
  claim @nodes.are_sound(result) and @nodes.may_send(node, result)

  :phone(person) = node else return @nodes.tick_store(@now)
  people = @nodes.phones.size
  var letters = @nodes.remind(person)
  if @now < @trading_ends and people > 1 {
    colleague = PersonId((Int(person) + @rng.between(1, people - 1)) % people)
    letters.append(@nodes.propose(person, allows_chains: @now >= @trading_ends / 2))
    letters.push(@nodes.share_offers(person, colleague))
  }

  letters
}

fn Simulation.send(edit self, sender: Node, letters: [Letter]) {
  proved require @nodes.are_sound(letters)

  // Every letter leaves from here, so nobody is ever said to agree to give a withdrawn shift.
  proved require @nodes.may_send(sender, letters)

  for letter in letters {
    for at in @network.arrivals(sender, @now) { @schedule(at, :arrival(letter)) }

    // The letters that a call-off leaves out still take their turns at the network's dice. If they
    // didn't, a withdrawal after its trade was completed would change every later letter's fate.
    :phone(person) = sender else continue
    for _ in 0..@nodes.phones[Int(person)].letters_left_out(letter) {
      _ = @network.arrivals(sender, @now)
    }
  }
}
