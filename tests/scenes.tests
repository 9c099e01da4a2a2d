// Sets up and drives the worked examples. They name each peer by its identifier, and only this file
// turns that into a position in the network.

import random
import ring { Key, Tag }
import ./network { Action, Envelope, Host, Network, Status }

pub const eight: List<Key> = [0, 10, 20, 30, 40, 50, 60, 70]
pub const watched: List<Key> = [3, 4, 5, 25, 33, 34, 35, 38, 40, 65, 71]

pub fn refreshed(ids: [Key], watching: [Key] = watched) -> Network {
  var network = Network.new(ids, watching)
  network.refresh_all()
  network
}

// An identifier names the member that has it, or else the first peer that had it.
fn position_of(network: Network, id: Key) -> Size {
  member = network.hosts.find_where(host => host.peer.me.id == id and host.status is :member)
  member else network.hosts.find_where(host => host.peer.me.id == id) else panic("no such peer")
}

pub fn host_of(network: Network, id: Key) -> edit Host { network.hosts[position_of(network, id)] }

pub fn shortcuts_of(network: Network, id: Key) -> List<Key> {
  host_of(network, id).peer.shortcuts().map(target => target.id)
}

// Returns the status of each peer that has had this identifier, oldest first.
pub fn statuses_of(network: Network, id: Key) -> List<Status> {
  network.hosts.filter(host => host.peer.me.id == id).map(host => host.status)
}

// Returns the tag, key and server of each receipt that the peer has had, even if it has left since.
pub fn receipts_of(network: Network, id: Key) -> List<(Tag, Key, Key)> {
  host_of(network, id).receipts.map(receipt => (receipt.tag, receipt.key, receipt.server.id))
}

pub fn times_served(network: Network, id: Key, key: Key) -> Int {
  records = host_of(network, id).records
  records.filter(record => record.key == key).sum(record => record.served.size)
}

pub fn receiver_of(network: Network, envelope: Envelope) -> Key {
  network.hosts[envelope.to].peer.me.id
}

// A newcomer gets a new address, unless it's `replacing` a peer that has exited.
pub fn knock(edit network: Network, id: Key, contact: Key, replacing: Key? = none) {
  network.join(id, position_of(network, contact), replacing.map(it => position_of(network, it)))
}

pub fn knock_at_each_other(edit network: Network, first: Key, second: Key) {
  at = network.hosts.size
  network.join(first, contact: at + 1)
  network.join(second, contact: at)
}

pub fn act(edit network: Network, id: Key, action: Action) {
  expect host_of(network, id).status is :member
  network.act(position_of(network, id), action)
}

pub fn submit(edit network: Network, id: Key, key: Key, tag: Tag? = none) {
  request = network.new_request(key, tag)
  act(edit network, id, request)
}

pub fn plan_leave(edit network: Network, id: Key) { network.plan_leave(position_of(network, id)) }

pub fn hand_over(edit network: Network, id: Key) {
  pack = host_of(network, id).to_do.find(:pack) else panic("this peer has released no arc")
  _ = network.make(:act(position_of(network, id), pack))
}

// Takes the newest message off the wire.
pub fn hold_back(edit network: Network) -> Envelope {
  network.wire.pop() else panic("nothing was sent")
}

// Returns the peers that the messages went to.
pub fn carry_the_rest(edit network: Network) -> ignorable List<Key> {
  var path = List<Key>()
  while network.moves().first() is some(move) {
    at = network.make(move)
    if move is :carry(_) { path.push(network.hosts[at].peer.me.id) }
    network.check()
  }

  path
}

// Carries every message, while the users hold their data back. Returns the peers that they went to.
pub fn carry_without_data(edit network: Network) -> ignorable List<Key> {
  var path = List<Key>()
  while not network.wire.is_empty() {
    at = network.make(:carry(0))
    path.push(network.hosts[at].peer.me.id)
    network.check()
  }

  path
}

// Makes the oldest move until the condition holds, which it has to before the network is at rest.
pub fn carry_until(edit network: Network, is_done: fn(Network) -> Bool) {
  while not is_done(network) {
    _ = network.make(network.moves().first() else panic("the network came to rest first"))
    network.check()
  }
}

pub fn settle_at_random(edit network: Network, edit rng: random.Rng) {
  while rng.choice(network.moves()) is some(move) {
    _ = network.make(move)
    network.check()
  }

  network.check_at_rest()
}
