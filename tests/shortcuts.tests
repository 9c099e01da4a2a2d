// Worked examples of shortcuts. Peers are named by their identifiers.

import ring { Key, Node }
import ./network { Action, Network, position }

const top = u64.max_value()
const eight: List<Key> = [0, 10, 20, 30, 40, 50, 60, 70]
const watched: List<Key> = [3, 4, 33, 40, 65]

fn refreshed(ids: [Key]) -> Network {
  var network = Network.new(ids, watched)
  network.refresh_all()
  network
}

fn node(network: Network, id: Key) -> Node {
  network.members().first_where(member => member.id == id) else panic("no member has this id")
}

fn host_of(network: Network, id: Key) -> Size { position(node(network, id).address) }

fn act(edit network: Network, id: Key, action: Action) { network.act(host_of(network, id), action) }

fn shortcuts_of(network: Network, id: Key) -> List<Key> {
  network.hosts[host_of(network, id)].peer.shortcuts().map(target => target.id)
}

test "a peer's shortcuts are the owners of its 64 keys, nearest first" {
  network = refreshed(eight)
  expect shortcuts_of(network, 0) == [10, 20, 40, 70]
  expect shortcuts_of(network, 40) == [50, 60, 0]
  expect shortcuts_of(network, 70) == [0]
}

test "shortcuts go past the end of the key space" {
  network = refreshed([0, 2, 3, 5, 100, top])
  expect shortcuts_of(network, top) == [0, 2, 3, 100]
  expect shortcuts_of(network, 5) == [100, top]
}

// Each peer is on one of the first one's 64 keys, or just beside it.
test "a refresh agrees with the model" (origin: Key, places: List<(u8, u8)>) {
  var ids: List<Key> = [origin]
  for (power, side) in places.first_items(12) {
    ids.push_unique(origin +% (Key(1) << (power % 64)) +% Key(side % 3) -% 1)
  }

  _ = refreshed(ids)
}

test "a peer can have 64 shortcuts" {
  ids = List<Key>.filled_by(64, power => Key(1) << power)
  expect shortcuts_of(refreshed(ids + [0]), 0) == ids
}

test "old shortcuts stay until a refresh replaces them" {
  var network = refreshed(eight)
  network.join(35, contact: 0)
  network.settle()

  var lists: List<List<Key>> = [shortcuts_of(network, 0)]
  act(edit network, 0, :refresh)
  while network.moves().first() is some(move) {
    _ = network.make(move)
    lists.push(shortcuts_of(network, 0))
  }

  lists.dedup()
  expect lists == [[10, 20, 40, 70], [10, 20, 35, 40, 70], [10, 20, 35, 70]]
}

test "asking to refresh during a refresh does nothing" {
  var network = refreshed(eight)
  act(edit network, 0, :refresh)
  before = network
  act(edit network, 0, :refresh)
  expect network == before
}
