// Long random runs of rings that keep changing.

import random
import ring { Key }
import ./network { Network, position }

const top = u64.max_value()

// There are few identifiers, so that newcomers often clash. Some are next to each other, and some
// are at the ends of the key space.
const ids: List<Key> = [0, 1, 2, 40, 41, 90, 1 << 63, top - 1, top]
const watched: List<Key> = [0, 1, 2, 3, 40, 41, 60, 90, 1 << 63, top - 2, top - 1, top]

fn any_of(keys: [Key], edit rng: random.Rng) -> Key { keys[rng.below(keys.size)] }

// Makes a random move, and returns false if there was none to make. Recent moves are the likeliest,
// so that some messages are left far behind.
fn step(edit network: Network, edit rng: random.Rng) -> Bool {
  moves = network.moves()
  if moves.is_empty() { return false }
  _ = network.make(moves[max(rng.below(moves.size), rng.below(moves.size))])
  network.check()
  true
}

fn add_work(edit network: Network, edit rng: random.Rng) {
  members = network.members()
  at = position(members[rng.below(members.size)].address)
  match rng.below(10) {
    0 => network.join(any_of(ids, edit rng), contact: at)
    1 => network.join(any_of(ids, edit rng), contact: rng.below(network.hosts.size))
    2 | 3 => network.plan_leave(at)
    4 => if network.hosts.find_last_where(host => host.status is :cleared) is some(exited) {
      // It comes straight back as the same node, while its last messages may be on their way.
      network.join(network.hosts[exited].peer.me.id, contact: at, replacing: exited)
    }
    else => network.plan_request(at, any_of(watched, edit rng))
  }
}

test "the rules hold through random joins, leaves and requests" (seed: u64) {
  var rng = random.new(seed)
  var network = Network.new([any_of(ids, edit rng)], watched)
  pace = 2 + rng.below(8)
  for _ in 0..500 {
    if rng.below(pace) == 0 or not step(edit network, edit rng) { add_work(edit network, edit rng) }
  }

  while step(edit network, edit rng) {}
  network.check_at_rest()
}

test "the rules hold when peers refresh, and may tag requests, as the ring changes" (seed: u64) {
  var rng = random.new(seed), network = Network.new(ids, watched)
  has_tags = each(false, true)
  pace = 2 + rng.below(16)
  for _ in 0..1000 {
    if rng.below(pace) > 0 and step(edit network, edit rng) { continue }
    add_work(edit network, edit rng)
    members = network.members()
    network.plan_refresh(position(members[rng.below(members.size)].address))
    if has_tags {
      at = position(members[rng.below(members.size)].address)
      network.plan_request(at, any_of(watched, edit rng), tag: any_of([0, 1, top], edit rng))
    }
  }

  while step(edit network, edit rng) {}
  network.check_at_rest()

  // A shortcut or a receipt that was miscounted would now keep a peer from leaving.
  network.refresh_all()
  for member in network.members() { network.plan_leave(position(member.address)) }
  network.settle()
}

test "of many newcomers at once, one gets in for each identifier" (seed: u64) {
  var rng = random.new(seed), network = Network.new([40], watched)
  for id in ids + ids { network.join(id, contact: 0) }
  while step(edit network, edit rng) {}
  network.check_at_rest()
  expect network.members().map(member => member.id) == ids
  expect network.hosts.count(host => host.status is :refused(:duplicate_id)) == ids.size + 1
}

test "when every peer leaves at once, one stays with all the keys" (seed: u64) {
  var rng = random.new(seed), network = Network.new(ids, watched)
  for at in 0..ids.size {
    network.plan_leave(at)
    _ = network.make(:act(at, 0))
    network.plan_request(at, any_of(watched, edit rng))
  }

  while step(edit network, edit rng) {}
  network.check_at_rest()
  expect network.hosts.count(host => host.status is :cleared) == ids.size - 1
}
