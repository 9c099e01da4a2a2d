// Tries every order in which a small ring's messages and actions can happen.

import ring { Key }
import ./network { Envelope, Host, Network }
import ./scenes { refreshed }

const watched: List<Key> = [5, 10, 15, 20, 25, 30, 35, 40]

// Gives each distinct host and envelope a number, so that a whole network is a short list.
type Catalog {
  // A Host can't be a Map's key, so hosts are grouped by some of their parts.
  hosts: Map<Text, List<(Host, Int)>> = Map(),
  host_count: Int = 0,
  envelopes: Map<Envelope, Int> = Map(),
}

fn Catalog.host_number(edit self, host: Host) -> Int {
  edit similar = @hosts.get_or_insert("{(host.peer.me.address, host.to_do, host.records)}", [])
  for (known, number) in similar {
    if known == host { return number }
  }

  @host_count += 1
  similar.push((host, @host_count))
  @host_count
}

fn Catalog.wire_numbers(edit self, wire: [Envelope]) -> List<Int> {
  wire.map(envelope => @envelopes.get_or_insert(envelope, @envelopes.size)).sorted()
}

// A depth-first search. A state maps to true while it's on the path that's being explored.
type Search { catalog: Catalog = Catalog {}, states: Map<List<Int>, Bool> = Map() }

fn Search.visit(edit self, network: Network, hosts: [Int]) {
  state = hosts + @catalog.wire_numbers(network.wire)
  if @states.get(state) is some(is_on_path) {
    expect not is_on_path  // Otherwise the network could go around this loop forever.
    return
  }

  @states[state] = true
  network.check()
  moves = network.moves()
  if moves.is_empty() { network.check_at_rest() }
  for move in moves {
    var next = network, next_hosts = copy hosts
    changed = next.make(move)
    next_hosts[changed] = @catalog.host_number(next.hosts[changed])
    @visit(next, next_hosts)
  }

  @states[state] = false
}

// Checks the rules in each state that the network can reach, and that it always comes to rest.
fn explore(network: Network) {
  var search = Search {}
  search.visit(network, network.hosts.map(host => search.catalog.host_number(host)))
}

fn all_leaving(ids: [Key]) -> Network {
  var network = Network.new(ids, watched)
  for at in 0..ids.size { network.plan_leave(at) }
  network
}

test "up to five peers leave together" {
  set_time_limit(120s)
  ids: List<Key> = [10, 20, 30, 40, 50]
  explore(all_leaving(ids[..each(1..6)]))
}

test "three peers leave together, with a request on its way" {
  set_time_limit(120s)
  var network = all_leaving([10, 20, 30])
  network.plan_request(each(0..3), each(10, 20, 30))
  explore(network)
}

test "two newcomers join the same arc, with a request on its way" {
  set_time_limit(120s)
  var network = Network.new([10, 30], watched)
  network.join(20, contact: 0)
  network.join(each(15, 20, 25), contact: 1)
  network.plan_request(0, 15)
  explore(network)
}

test "a newcomer joins and leaves as two peers leave, with a request on its way" {
  set_time_limit(120s)
  var network = all_leaving([10, 20])
  network.join(each(5, 10, 15, 20, 25), contact: 0)
  network.plan_leave(2)
  network.plan_request(1, 10)
  explore(network)
}

// The newcomer may become the lowest or the highest, which changes the order of reservations.
test "a newcomer joins and leaves as three peers leave" {
  set_time_limit(120s)
  var network = all_leaving([10, 20, 30])
  network.join(each(5, 20, 25, 35), contact: 0)
  network.plan_leave(3)
  explore(network)
}

// The contact may be at any stage of its own leave, or of its predecessor's.
test "a newcomer gets in through a busy contact" {
  var network = Network.new([10, 20, 30], watched)
  network.plan_leave(each(0..3))
  network.join(each(15, 20), contact: 1)
  explore(network)
}

test "two newcomers join as two peers leave" {
  set_time_limit(120s)
  var network = all_leaving([10, 20])
  network.join(25, contact: 0)
  network.join(each(5, 15, 25), contact: each(1, 2))
  explore(network)
}

test "two peers refresh and leave, with or without shortcuts already" {
  set_time_limit(120s)
  var network = each(Network.new([10, 20], watched), refreshed([10, 20], watched))
  for at in 0..2 {
    network.plan_refresh(at)
    network.plan_leave(at)
  }

  explore(network)
}

// The request goes over the shortcut from 10 to 30, for as long as that's there.
test "any peer leaves as a shortcut is used and refreshed" {
  set_time_limit(120s)
  var network = refreshed([10, 20, 30], watched)
  network.plan_request(0, 30)
  network.plan_refresh(0)
  network.plan_leave(each(0..3))
  explore(network)
}

test "both ends of a shortcut leave as it's used" {
  set_time_limit(120s)
  var network = Network.new([10, 20, 30], watched)
  network.plan_refresh(0)
  network.settle()
  network.plan_request(0, 30)
  for at in [0, 2] { network.plan_leave(at) }
  explore(network)
}

test "a newcomer joins as a peer refreshes and another leaves" {
  set_time_limit(120s)
  var network = Network.new([10, 20, 30], watched)
  network.plan_refresh(0)
  network.plan_leave(2)
  network.join(each(15, 30, 35), contact: 0)
  explore(network)
}

test "a peer refreshes twice as its target leaves" {
  set_time_limit(120s)
  var network = refreshed([10, 20], watched)
  for _ in 0..2 { network.plan_refresh(0) }
  network.plan_leave(1)
  explore(network)
}

test "three peers leave together, with a tagged request on its way" {
  set_time_limit(120s)
  var network = all_leaving([10, 20, 30])
  network.plan_request(each(0..3), each(10, 20, 30), tag: 7)
  explore(network)
}

test "two leavers wait for receipts from each other" {
  set_time_limit(120s)
  var network = each(Network.new([10, 20, 30], watched), refreshed([10, 30], watched))
  last = network.hosts.size - 1
  network.plan_request(0, 30, tag: 7)
  network.plan_request(last, 10, tag: 7)
  for at in [0, last] { network.plan_leave(at) }
  explore(network)
}

test "a newcomer joins and leaves, with two tagged requests for its arc on their way" {
  set_time_limit(120s)
  var network = Network.new([10, 30], watched)
  network.join(20, contact: 0)
  network.plan_leave(2)
  network.plan_request(0, 15, tag: 7)
  network.plan_request(each(0..3), 15, tag: 7)
  explore(network)
}

test "either end of a shortcut leaves as a tagged request goes over it" {
  set_time_limit(120s)
  var network = refreshed([10, 20, 30], watched)
  network.plan_request(0, 30, tag: 7)
  network.plan_leave(each(0, 2))
  explore(network)
}
