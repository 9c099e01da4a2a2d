// Worked examples of shortcuts. Peers are named by their identifiers.

import random
import ring { Key, Tag }
import ./network { Action, Network }
import ./scenes {
  act, carry_the_rest, carry_without_data, eight, hand_over, hold_back, host_of, knock, receiver_of,
  refreshed, settle_at_random, shortcuts_of, statuses_of, submit, times_served, watched,
}

const top = u64.max_value()

test "a peer's shortcuts are the owners of its 64 keys, nearest first" {
  network = refreshed(eight)
  expect shortcuts_of(network, 0) == [10, 20, 40, 70]
  expect shortcuts_of(network, 40) == [50, 60, 0]
  expect shortcuts_of(network, 70) == [0]
}

test "shortcuts go past the end of the key space" {
  var network = refreshed([0, 2, 3, 5, 100, top])
  expect shortcuts_of(network, top) == [0, 2, 3, 100]
  submit(edit network, top, 4)
  expect carry_the_rest(edit network) == [3, 5]

  expect shortcuts_of(network, 5) == [100, top]
  submit(edit network, 5, 3)
  expect carry_the_rest(edit network) == [top, 3]
}

// Each peer is on one of the first one's 64 keys, or just beside it.
test "a refresh agrees with the model" (origin: Key, places: List<(u8, u8)>) {
  var ids: List<Key> = [origin]
  for (power, side) in places.first_items(12) {
    ids.push_unique(origin +% (Key(1) << (power % 64)) +% Key(side % 3) -% 1)
  }

  _ = refreshed(ids)
}

test "a peer can have 64 shortcuts" {
  ids = List<Key>.filled_by(64, power => Key(1) << power)
  expect shortcuts_of(refreshed(ids + [0]), 0) == ids
}

test "old shortcuts stay until a refresh replaces them" {
  var network = refreshed(eight)
  knock(edit network, 35, contact: 0)
  network.settle()

  var lists: List<List<Key>> = [shortcuts_of(network, 0)]
  act(edit network, 0, :refresh)
  while network.moves().first() is some(move) {
    _ = network.make(move)
    lists.push(shortcuts_of(network, 0))
  }

  lists.dedup()
  expect lists == [[10, 20, 40, 70], [10, 20, 35, 40, 70], [10, 20, 35, 70]]
}

test "asking to refresh during a refresh does nothing" {
  var network = refreshed(eight)
  act(edit network, 0, :refresh)
  before = network
  act(edit network, 0, :refresh)
  expect network == before
}

test "a refresh waits for a key that's being handed over, and requests don't wait for it" {
  var network = refreshed(eight)
  knock(edit network, 35, contact: 40)
  carry_without_data(edit network)
  act(edit network, 0, :refresh)
  carry_without_data(edit network)
  expect host_of(network, 0).is_refreshing and shortcuts_of(network, 0) == [10, 20, 40, 70]

  submit(edit network, 0, 65)
  carry_without_data(edit network)
  expect times_served(network, 70, 65) == 1

  // The network checks that it gives just one `refreshed`.
  network.settle()
  expect shortcuts_of(network, 0) == [10, 20, 35, 70]
}

test "a refresh skips a peer that has asked to leave" {
  var network = Network.new(eight, watched)
  act(edit network, 40, :leave)
  reserve = hold_back(edit network)
  act(edit network, 0, :refresh)
  carry_the_rest(edit network)
  expect shortcuts_of(network, 0) == [10, 20, 70] and not host_of(network, 0).is_refreshing

  network.wire.push(reserve)
  network.settle()
}

test "a leaver's shortcuts end in both directions, and don't come back with its node" {
  var network = refreshed(eight)
  act(edit network, 40, :leave)
  network.settle()
  knock(edit network, 40, contact: 0, replacing: 40)
  network.settle()
  expect shortcuts_of(network, 40).is_empty()
  expect eight.all(id => not shortcuts_of(network, id).has(40))
}

test "a leaver's refresh ends before it's cleared, and it isn't written to again" (seed: u64) {
  var network = refreshed(eight), rng = random.new(seed)

  // The network checks that just the last call is refused.
  for action in [Action.refresh, :refresh, :leave, :refresh] { act(edit network, 0, action) }
  settle_at_random(edit network, edit rng)
  expect host_of(network, 0).status is :cleared

  act(edit network, 40, :leave)
  settle_at_random(edit network, edit rng)
  expect host_of(network, 40).status is :cleared
}

test "when every peer refreshes and leaves at once, one stays with no shortcuts" (seed: u64) {
  var network = refreshed(eight), rng = random.new(seed)
  for action in [Action.refresh, :leave] {
    for id in eight { act(edit network, id, action) }
  }

  settle_at_random(edit network, edit rng)
  [last] = network.members() else panic("just one peer has to stay")
  expect shortcuts_of(network, last.id).is_empty()

  act(edit network, last.id, :refresh)
  expect network.wire.is_empty() and not host_of(network, last.id).is_refreshing
}

test "the next hop is the peer that's furthest without passing the key" {
  network = refreshed(eight)
  peer = host_of(network, 0).peer
  expect peer.next_hop(each(0, 71)) == :here
  expect peer.next_hop(each(5, 19)) == :successor(host_of(network, 10).peer.me)
  expect peer.next_hop(each(20, 39)) == :shortcut(host_of(network, 20).peer.me)
  expect peer.next_hop(65) == :shortcut(host_of(network, 40).peer.me)
  expect peer.next_hop(70) == :shortcut(host_of(network, 70).peer.me)
}

test "a request takes three messages over shortcuts, and seven without" {
  var network = Network.new(eight, watched)
  submit(edit network, 0, 65)
  expect carry_the_rest(edit network) == eight[1..]

  network.refresh_all()
  submit(edit network, 0, 65)
  expect carry_the_rest(edit network) == [40, 60, 70] and times_served(network, 70, 65) == 2
}

test "a join goes over shortcuts too" {
  var network = refreshed(eight)
  knock(edit network, 40, contact: 0)
  expect carry_the_rest(edit network) == [0, 40, 40]
  expect statuses_of(network, 40) == [:member, :refused(:duplicate_id)]
}

test "a leaver waits for a request that's on a shortcut" {
  var network = refreshed(eight)
  submit(edit network, 0, 65)
  slow = hold_back(edit network)
  act(edit network, 40, :leave)
  carry_the_rest(edit network)
  expect host_of(network, 40).status is :member and host_of(network, 50).peer.owns(40)

  network.wire.push(slow)
  network.settle()
  expect times_served(network, 70, 65) == 1 and host_of(network, 40).status is :cleared
  expect shortcuts_of(network, 0) == [10, 20, 70]

  knock(edit network, 40, contact: 0, replacing: 40)
  network.settle()
  expect shortcuts_of(network, 0) == [10, 20, 70]

  act(edit network, 0, :refresh)
  network.settle()
  expect shortcuts_of(network, 0) == [10, 20, 40, 70]
}

test "a leaver waits for a request that's on a shortcut which a refresh has dropped" {
  var network = refreshed(eight)
  knock(edit network, 35, contact: 0)
  network.settle()
  expect shortcuts_of(network, 0) == [10, 20, 40, 70]
  submit(edit network, 0, 33)
  expect carry_the_rest(edit network) == [20, 30, 35]

  submit(edit network, 0, 65)
  slow = hold_back(edit network)
  expect receiver_of(network, slow) == 40
  act(edit network, 0, :refresh)
  carry_the_rest(edit network)
  act(edit network, 40, :leave)
  carry_the_rest(edit network)
  expect host_of(network, 40).status is :member

  network.wire.push(slow)
  network.settle()
  expect times_served(network, 70, 65) == 1 and host_of(network, 40).status is :cleared
  expect shortcuts_of(network, 0) == [10, 20, 35, 70]
}

// The two withdrawals come from one address, and the first to arrive is taken for the older.
test "a departed peer's last word may be overtaken by that of a newcomer at its address" {
  var network = refreshed([0, 40])
  knock(edit network, 35, contact: 0)
  network.settle()
  act(edit network, 0, :refresh)
  for _ in ["lookup", "offer", "drop"] { _ = network.make(:carry(0)) }
  withdrawal = hold_back(edit network)
  act(edit network, 40, :leave)
  carry_the_rest(edit network)
  expect host_of(network, 40).status is :cleared

  knock(edit network, 70, contact: 0, replacing: 40)
  carry_the_rest(edit network)
  act(edit network, 0, :refresh)
  carry_the_rest(edit network)
  expect shortcuts_of(network, 0) == [35, 70]

  act(edit network, 70, :leave)
  carry_the_rest(edit network)
  network.wire.push(withdrawal)
  network.settle()
  expect host_of(network, 70).status is :cleared
}

test "endless refreshes and requests, tagged or not, don't put off a leave" {
  var network = refreshed(eight)
  leaver = each(eight)
  tag: Tag? = each(none, 7)
  for round in 0..30 {
    if round == 10 { act(edit network, leaver, :leave) }
    for member in network.members() {
      act(edit network, member.id, :refresh)
      for key in watched { submit(edit network, member.id, key, tag) }
    }

    // Each message takes one round, so there are always more on their way.
    for _ in 0..network.wire.size { _ = network.make(:carry(0)) }
    if host_of(network, leaver).to_do.has(:pack) { hand_over(edit network, leaver) }
    network.check()
  }

  expect host_of(network, leaver).status is :cleared
  network.settle()
}
