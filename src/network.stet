// A network that loses, repeats and delays messages, and the times when each node is cut off.
import random
import ./rota { PersonId }

pub type Node = store | phone(PersonId)
pub type Percent = Int where 0 <= it <= 100

pub data Links {
  min_delay_ms: u32 = 20,
  max_delay_ms: u32 = 500,
  loss_percent: Percent = 0,
  duplicate_percent: Percent = 0,
} where min_delay_ms <= max_delay_ms, "min_delay_ms is above max_delay_ms"

// An offline node keeps working, but can't send or receive. A crashed one does nothing, and comes
// back with only what it had saved.
pub type OutageKind = offline | crash

// With no `until`, the node never comes back.
pub data Outage { node: Node, kind: OutageKind, from: Duration, until: Duration? }

fn Outage.covers(self, now: Duration) -> Bool {
  @from <= now and not (@until is some(end) and end <= now)
}

// Whether it covers any time from `start` up to, but not including, `end`.
pub fn Outage.overlaps(self, start: Duration, end: Duration) -> Bool {
  claim result == any now: Duration { start <= now < end and @covers(now) }

  first = max(@from, start)
  first < end and @covers(first)
}

pub type Network { links: Links, outages: Map<Node, List<Outage>>, rng: random.Rng }

pub fn Network.new(links: Links, outages: [Outage], rng: random.Rng) -> Network {
  Network { links, outages: outages.group_by(outage => outage.node), rng }
}

pub fn Network.is_connected(self, node: Node, now: Duration) -> Bool {
  outages = @outages.get(node) else return true
  not outages.any(outage => outage.covers(now))
}

pub fn Network.is_running(self, node: Node, now: Duration) -> Bool {
  outages = @outages.get(node) else return true
  not outages.any(outage => outage.kind is :crash and outage.covers(now))
}

// Returns when each copy of a message that's sent now will arrive. A lost one has no copies.
pub fn Network.arrivals(edit self, sender: Node, now: Duration) -> List<Duration> {
  if not @is_connected(sender, now) or @rng.below(100) < @links.loss_percent { return [] }
  copies = if @rng.below(100) < @links.duplicate_percent { 2 } else { 1 }
  List.filled_by(copies, _ => now + @rng.between(@links.min_delay_ms, @links.max_delay_ms) * 1ms)
}
