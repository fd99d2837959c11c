test "an outage includes its start and not its end, and only a crash stops the node" {
  phone = Node.phone(PersonId(0))
  outages = [
    Outage { node: phone, kind: :offline, from: 10s, until: 20s },
    Outage { node: phone, kind: :crash, from: 30s, until: none },
  ]
  var network = Network.new(Links {}, outages, random.new(1))
  times = [9s, 10s, 20s, 30s, 1000h]
  expect times.map(now => network.is_connected(phone, now)) == [true, false, true, false, false]
  expect times.map(now => network.is_running(phone, now)) == [true, true, true, false, false]
  expect network.arrivals(phone, 10s).is_empty() and network.arrivals(:store, 10s).size == 1
}

test "messages are lost, repeated and delayed as the links say" {
  links = Links { min_delay_ms: 1, max_delay_ms: 3, loss_percent: 20, duplicate_percent: 50 }
  var network = Network.new(links, [], random.new(1))
  sent = List.filled_by(1000, _ => network.arrivals(:store, 1s))
  expect 150 < sent.count(copies => copies.size == 0) < 250
  expect 350 < sent.count(copies => copies.size == 2) < 450
  expect Set.of(sent.flat_map(copies => copies)) == Set.of([1001ms, 1002ms, 1003ms])
}
