// Newcomers that keep landing just ahead of an errand put it off, but only until they stop.

import json
import ring { Key }
import ../test/swarm { Packet, Swarm }

// Carries every message but the one whose JSON has this text, and returns that one.
fn carry_all_but(edit swarm: Swarm, text: Str) -> Packet {
  var held = List<Packet>()
  while swarm.wire.pop_front() is some(packet) {
    if json.encode(packet.message).contains(text) { held.push(packet) } else { swarm.carry(packet) }
  }

  expect held.size == 1
  held[0]
}

// Each time that the errand is passed on, another newcomer knocks at the one before it.
fn overtake(edit swarm: Swarm, errand: Str, ids: [Key]) {
  for id in ids {
    held = carry_all_but(edit swarm, errand)
    swarm.knock(
      id,
      contact: swarm.peers.find_last_where(peer => peer.is_in_ring()) else panic("no member"),
    )
    swarm.settle()
    swarm.wire.push_back(held)
  }
}

test "a join that 1,000 others have put off finishes once they stop" {
  var swarm = Swarm()
  for id in [Key(1_000_000), 1] { swarm.knock(id) }
  overtake(edit swarm, `"join":{"id":1,`, List.filled_by(1000, i => Key(999_999 - i)))
  expect not swarm.peers[2].is_in_ring()

  swarm.settle()
  peers = swarm.peers.sorted_by(peer => peer.me.id)
  expect peers.size == 1003
  for i, peer in peers {
    next = peers[(i + 1) % peers.size]
    expect peer.successor() == next.me and next.predecessor() == peer.me
  }
}

test "a request that 1,000 joins have put off is served once they stop" {
  var swarm = Swarm()
  swarm.join_at_once([1_000_000, 1])
  swarm.submit_tagged(0, 1_000_000, 0, tag: 1)
  overtake(edit swarm, "tagged", List.filled_by(1000, i => Key(2 + i)))
  expect swarm.joined == 1002 and swarm.served == 0

  swarm.settle()
  expect swarm.served == 1 and swarm.receipts == 1
}
