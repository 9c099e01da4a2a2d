// Worked examples of shortcuts. Peers are named by their identifiers.

import random
import ring { Key, Node }
import ./network { Action, Envelope, Network, position }

const top = u64.max_value()
const eight: List<Key> = [0, 10, 20, 30, 40, 50, 60, 70]
const watched: List<Key> = [3, 4, 33, 40, 65]

fn refreshed(ids: [Key]) -> Network {
  var network = Network.new(ids, watched)
  network.refresh_all()
  network
}

fn node(network: Network, id: Key) -> Node {
  network.members().first_where(member => member.id == id) else panic("no member has this id")
}

fn host_of(network: Network, id: Key) -> Size { position(node(network, id).address) }

fn act(edit network: Network, id: Key, action: Action) { network.act(host_of(network, id), action) }

fn shortcuts_of(network: Network, id: Key) -> List<Key> {
  network.hosts[host_of(network, id)].peer.shortcuts().map(target => target.id)
}

// Takes the newest message off the wire.
fn hold_back(edit network: Network) -> Envelope {
  network.wire.pop() else panic("nothing was sent")
}

fn carry_the_rest(edit network: Network) {
  while network.moves().first() is some(move) {
    _ = network.make(move)
    network.check()
  }
}

fn settle_at_random(edit network: Network, edit rng: random.Rng) {
  while rng.choice(network.moves()) is some(move) {
    _ = network.make(move)
    network.check()
  }

  network.check_at_rest()
}

test "a peer's shortcuts are the owners of its 64 keys, nearest first" {
  network = refreshed(eight)
  expect shortcuts_of(network, 0) == [10, 20, 40, 70]
  expect shortcuts_of(network, 40) == [50, 60, 0]
  expect shortcuts_of(network, 70) == [0]
}

test "shortcuts go past the end of the key space" {
  network = refreshed([0, 2, 3, 5, 100, top])
  expect shortcuts_of(network, top) == [0, 2, 3, 100]
  expect shortcuts_of(network, 5) == [100, top]
}

// Each peer is on one of the first one's 64 keys, or just beside it.
test "a refresh agrees with the model" (origin: Key, places: List<(u8, u8)>) {
  var ids: List<Key> = [origin]
  for (power, side) in places.first_items(12) {
    ids.push_unique(origin +% (Key(1) << (power % 64)) +% Key(side % 3) -% 1)
  }

  _ = refreshed(ids)
}

test "a peer can have 64 shortcuts" {
  ids = List<Key>.filled_by(64, power => Key(1) << power)
  expect shortcuts_of(refreshed(ids + [0]), 0) == ids
}

test "old shortcuts stay until a refresh replaces them" {
  var network = refreshed(eight)
  network.join(35, contact: 0)
  network.settle()

  var lists: List<List<Key>> = [shortcuts_of(network, 0)]
  act(edit network, 0, :refresh)
  while network.moves().first() is some(move) {
    _ = network.make(move)
    lists.push(shortcuts_of(network, 0))
  }

  lists.dedup()
  expect lists == [[10, 20, 40, 70], [10, 20, 35, 40, 70], [10, 20, 35, 70]]
}

test "asking to refresh during a refresh does nothing" {
  var network = refreshed(eight)
  act(edit network, 0, :refresh)
  before = network
  act(edit network, 0, :refresh)
  expect network == before
}

test "a refresh skips a peer that has asked to leave" {
  var network = Network.new(eight, watched)
  act(edit network, 40, :leave)
  reserve = hold_back(edit network)
  act(edit network, 0, :refresh)
  carry_the_rest(edit network)
  expect shortcuts_of(network, 0) == [10, 20, 70] and not network.hosts[0].is_refreshing

  network.wire.push(reserve)
  network.settle()
}

test "a leaver's shortcuts end in both directions, and don't come back with its node" {
  var network = refreshed(eight)
  act(edit network, 40, :leave)
  network.settle()
  network.join(40, contact: 0, replacing: 4)
  network.settle()
  expect shortcuts_of(network, 40).is_empty()
  expect eight.all(id => not shortcuts_of(network, id).has(40))
}

test "a leaver's refresh ends before it's cleared, and it isn't written to again" (seed: u64) {
  var network = refreshed(eight), rng = random.new(seed)

  // The network checks that just the last call is refused.
  for action in [Action.refresh, :refresh, :leave, :refresh] { act(edit network, 0, action) }
  settle_at_random(edit network, edit rng)
  expect network.hosts[0].status is :cleared

  act(edit network, 40, :leave)
  settle_at_random(edit network, edit rng)
  expect network.hosts[4].status is :cleared
}

test "when every peer refreshes and leaves at once, one stays with no shortcuts" (seed: u64) {
  var network = refreshed(eight), rng = random.new(seed)
  for action in [Action.refresh, :leave] {
    for id in eight { act(edit network, id, action) }
  }

  settle_at_random(edit network, edit rng)
  [last] = network.members() else panic("just one peer has to stay")
  expect shortcuts_of(network, last.id).is_empty()

  act(edit network, last.id, :refresh)
  expect network.wire.is_empty() and not network.hosts[host_of(network, last.id)].is_refreshing
}
