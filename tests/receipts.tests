// Worked examples of receipts. Peers are named by their identifiers. The network checks that each
// receipt comes just after its request's delivery.

import json
import random
import ring { Arc, Key, Tag }
import ./network { Envelope, Network, Record }
import ./scenes {
  act, carry_the_rest, carry_until, hand_over, receiver_of, carry_without_data, eight, hold_back,
  host_of, knock, plan_leave, receipts_of, refreshed, settle_at_random, submit, watched,
}

test "a receipt takes one more message, and only a tagged request gets one" {
  var network = refreshed(eight)
  submit(edit network, 0, 65, tag: 7)
  expect carry_the_rest(edit network) == [40, 60, 70, 0]
  expect receipts_of(network, 0) == [(7, 65, 70)]

  submit(edit network, 0, 65)
  expect carry_the_rest(edit network) == [40, 60, 70] and receipts_of(network, 0).size == 1
}

test "a receipt goes straight back in a ring that has no shortcuts" {
  var network = Network.new(eight, watched)
  submit(edit network, 0, 65, tag: 7)
  expect carry_the_rest(edit network) == [10, 20, 30, 40, 50, 60, 70, 0]
  submit(edit network, 0, 25, tag: 8)
  expect carry_the_rest(edit network) == [10, 20, 30, 0]
  expect receipts_of(network, 0) == [(7, 65, 70), (8, 25, 30)]
}

test "a peer that serves its own request needs no message for the receipt" {
  var network = refreshed(eight)
  submit(edit network, 0, 71, tag: u64.max_value())
  expect network.wire.is_empty() and receipts_of(network, 0) == [(u64.max_value(), 71, 0)]
}

test "requests with the same tag get a receipt each" (seed: u64) {
  var network = refreshed(eight), rng = random.new(seed)
  for key in [Key(5), 25, 25] { submit(edit network, 0, key, tag: 0) }
  submit(edit network, 10, 25, tag: 0)
  settle_at_random(edit network, edit rng)
  expect receipts_of(network, 0).sorted() == [(0, 5, 10), (0, 25, 30), (0, 25, 30)]
  expect receipts_of(network, 10) == [(0, 25, 30)]
  expect eight[2..].all(id => receipts_of(network, id).is_empty())
}

test "there's no receipt while a request waits for a handover" {
  var network = refreshed(eight)
  knock(edit network, 35, contact: 40)
  carry_without_data(edit network)
  submit(edit network, 0, 33, tag: 1)
  submit(edit network, 40, 34, tag: 2)
  carry_without_data(edit network)
  expect network.hosts.all(host => host.receipts.is_empty())

  network.settle()
  expect receipts_of(network, 0) == [(1, 33, 35)] and receipts_of(network, 40) == [(2, 34, 35)]
}

test "a request that comes back to its submitter needs no message for its receipt" {
  var network = refreshed(eight)
  act(edit network, 40, :leave)
  carry_without_data(edit network)
  submit(edit network, 50, 38, tag: 3)
  expect carry_without_data(edit network) == [0, 20, 30, 40, 50]
  expect receipts_of(network, 50).is_empty()

  for _ in ["pack", "handover"] { _ = network.make(network.moves()[0]) }
  expect receipts_of(network, 50) == [(3, 38, 50)]
  network.settle()
}

// Peer 40 submits a request with tag 1. Returns its receipt, which is held back.
fn hold_back_a_receipt(edit network: Network) -> Envelope {
  submit(edit network, 40, 65, tag: 1)
  for _ in ["to 60", "to 70"] { _ = network.make(:carry(0)) }
  hold_back(edit network)
}

test "a leaver waits for its receipts, and takes tags until it's waiting for nothing else" {
  var network = refreshed(eight)
  slow = hold_back_a_receipt(edit network)
  act(edit network, 40, :leave)
  submit(edit network, 40, 38, tag: 2)
  carry_without_data(edit network)
  submit(edit network, 40, 38, tag: 3)
  carry_the_rest(edit network)
  expect host_of(network, 40).status is :member and host_of(network, 50).peer.owns(40)

  expect host_of(edit network, 40).peer.submit_tagged(38, 0, tag: 4) fails :leaving
  submit(edit network, 40, each(38, 65))
  network.wire.push(slow)
  network.settle()
  expect receipts_of(network, 40) == [(2, 38, 40), (3, 38, 50), (1, 65, 70)]
  expect host_of(network, 40).status is :cleared
}

// Peer 40 has asked to leave, and has to wait for both of these messages.
fn expect_tags_taken_until(edit network: Network, other: Envelope, receipt: Envelope) {
  carry_the_rest(edit network)
  expect host_of(network, 50).peer.owns(40)
  submit(edit network, 40, 65, tag: 2)
  expect host_of(network, 40).unconfirmed.size == 2

  network.wire.push(other)
  carry_the_rest(edit network)
  expect host_of(edit network, 40).peer.submit_tagged(65, 0, tag: 3) fails :leaving

  network.wire.push(receipt)
  _ = network.make(:carry(0))
  expect host_of(network, 40).status is :cleared
  network.settle()
  expect receipts_of(network, 40) == [(2, 65, 70), (1, 65, 70)]
}

// 30's request comes over its link, and 0's over a shortcut.
test "a leaver that's due a receipt takes tags while it waits for a straggler too" {
  var network = refreshed(eight)
  receipt = hold_back_a_receipt(edit network)
  (sender, key) = each((30, 35), (0, 40))
  submit(edit network, Key(sender), Key(key))
  straggler = hold_back(edit network)
  act(edit network, 40, :leave)
  expect_tags_taken_until(edit network, straggler, receipt)
}

// 0 has a shortcut to 40, and 40 has one to 60.
test "a leaver that's due a receipt takes tags while it waits for a shortcut to end too" {
  var network = refreshed(eight)
  receipt = hold_back_a_receipt(edit network)
  other_end: Key = each(0, 60)
  act(edit network, 40, :leave)

  // 0 also has to end 40's shortcut to it, and does that first.
  for _ in 0..network.wire.size { _ = network.make(:carry(0)) }
  at = network.wire.find_last_where(it => it.message.from.id == other_end) else panic("no answer")
  answer = network.wire.remove(at)
  expect json.encode(answer.message).contains(if other_end == 0 { "drop" } else { "withdraw" })
  expect_tags_taken_until(edit network, answer, receipt)
}

test "a leaver that's due a receipt takes tags while it waits for its own refresh too" {
  var network = refreshed(eight)
  receipt = hold_back_a_receipt(edit network)
  act(edit network, 40, :refresh)
  lookup = hold_back(edit network)
  act(edit network, 40, :leave)
  expect_tags_taken_until(edit network, lookup, receipt)
}

test "a receipt may arrive after the peer that sent it has been cleared" {
  var network = refreshed(eight)
  submit(edit network, 0, 40, tag: 1)
  _ = network.make(:carry(0))
  slow = hold_back(edit network)
  act(edit network, 40, :leave)
  carry_the_rest(edit network)
  expect host_of(network, 40).status is :cleared

  network.wire.push(slow)
  network.settle()
  expect receipts_of(network, 0) == [(1, 40, 40)]
}

test "a receipt that's due doesn't hold up another peer's join or leave" {
  var network = refreshed(eight)
  submit(edit network, 40, 65, tag: 1)
  slow = hold_back(edit network)
  knock(edit network, 35, contact: 40)
  plan_leave(edit network, 35)
  carry_the_rest(edit network)
  expect host_of(network, 35).status is :cleared

  network.wire.push(slow)
  network.settle()
}

test "a receipt that's due makes a leaver, and a newcomer behind it, wait for a distant handover" {
  var network = refreshed(eight, watching: [20, 25, 63])
  knock(edit network, 65, contact: 70)
  carry_without_data(edit network)
  submit(edit network, 20, 63, tag: 1)
  act(edit network, 20, :leave)
  carry_without_data(edit network)
  hand_over(edit network, 20)
  carry_without_data(edit network)
  knock(edit network, 25, contact: 0)
  carry_without_data(edit network)
  expect host_of(network, 30).peer.arc() == Arc { after: 10, through: 30 }
  expect host_of(network, 20).status is :member and host_of(network, 25).status is :joining
  expect network.moves().size == 1  // Nothing can happen until 70 hands over.

  hand_over(edit network, 70)
  carry_until(edit network, it => host_of(it, 65).status is :member)
  expect receipts_of(network, 20).is_empty()

  // The network checks that the receipt comes first.
  carry_until(edit network, it => host_of(it, 20).status is :cleared)
  expect receipts_of(network, 20) == [(1, 63, 65)] and host_of(network, 25).status is :joining

  network.settle()
  expect host_of(network, 25).status is :member
}

// Carries every message, oldest first, but leaves those from one peer to another on the wire.
fn carry_all_but(edit network: Network, from: Key, to: Key) {
  loop {
    at = network.wire.find_where(it => (it.message.from.id, receiver_of(network, it)) != (from, to))
    _ = network.make(:carry(at else return))
    network.check()
  }
}

test "a handover can reorder writes that don't wait for receipts, though each link keeps order" {
  var network = refreshed(eight)
  knock(edit network, 35, contact: 40)
  carry_without_data(edit network)
  act(edit network, 30, :submit(33, 1))
  hand_over(edit network, 40)
  carry_all_but(edit network, from: 30, to: 40)
  act(edit network, 30, :submit(33, 2))
  carry_all_but(edit network, from: 30, to: 40)

  network.settle()
  expect host_of(network, 35).records.has(Record { key: 33, served: [2, 1] })
}

test "writes that each wait for the last one's receipt are served in order" (seed: u64) {
  var network = refreshed(eight), rng = random.new(seed)
  joins_at = 1 + rng.below(15)
  leaves_at = joins_at + rng.below(15)
  for write in 1..=30 {
    if write == joins_at { knock(edit network, 35, contact: eight[rng.below(8)]) }
    if write == leaves_at { plan_leave(edit network, 35) }
    submit(edit network, 0, 33, tag: Tag(write))
    while host_of(network, 0).receipts.size < write {
      _ = network.make(rng.choice(network.moves()) else panic("the receipt never came"))
      network.check()
    }
  }

  settle_at_random(edit network, edit rng)
  receipts = host_of(network, 0).receipts
  expect receipts.map(receipt => receipt.tag) == List.filled_by(30, i => Tag(i + 1))
  expect receipts.all(receipt => receipt.server.id is 35 | 40)
  expect host_of(network, 40).records.has(Record { key: 33, served: receipts.map(it => it.serial) })
}
