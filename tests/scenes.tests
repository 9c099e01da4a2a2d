// Sets up and drives the worked examples. Peers are named by their identifiers.

import random
import ring { Key, Node, Tag }
import ../test/swarm { position }
import ./network { Action, Envelope, Network }

pub const eight: List<Key> = [0, 10, 20, 30, 40, 50, 60, 70]
pub const watched: List<Key> = [3, 4, 5, 25, 33, 34, 35, 38, 40, 65, 71]

pub fn refreshed(ids: [Key]) -> Network {
  var network = Network.new(ids, watched)
  network.refresh_all()
  network
}

pub fn node(network: Network, id: Key) -> Node {
  network.members().first_where(member => member.id == id) else panic("no member has this id")
}

pub fn host_of(network: Network, id: Key) -> Size { position(node(network, id).address) }

pub fn act(edit network: Network, id: Key, action: Action) {
  network.act(host_of(network, id), action)
}

pub fn shortcuts_of(network: Network, id: Key) -> List<Key> {
  network.hosts[host_of(network, id)].peer.shortcuts().map(target => target.id)
}

// Takes the newest message off the wire.
pub fn hold_back(edit network: Network) -> Envelope {
  network.wire.pop() else panic("nothing was sent")
}

// Returns the peers that the messages went to.
pub fn carry_the_rest(edit network: Network) -> ignorable List<Key> {
  var path = List<Key>()
  while network.moves().first() is some(move) {
    at = network.make(move)
    if move is :carry(_) { path.push(network.hosts[at].peer.me.id) }
    network.check()
  }

  path
}

pub fn submit(edit network: Network, id: Key, key: Key, tag: Tag? = none) {
  request = network.new_request(key, tag)
  act(edit network, id, request)
}

pub fn times_served(network: Network, id: Key, key: Key) -> Int {
  records = network.hosts[host_of(network, id)].records
  records.filter(record => record.key == key).sum(record => record.served.size)
}

pub fn settle_at_random(edit network: Network, edit rng: random.Rng) {
  while rng.choice(network.moves()) is some(move) {
    _ = network.make(move)
    network.check()
  }

  network.check_at_rest()
}
