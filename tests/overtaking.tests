// Newcomers that keep landing just ahead of an errand or a leave put it off, but only until they
// stop.

import json
import ring { Arc, Key }
import ../test/swarm { Packet, Swarm }

// Carries every message but those whose JSON has this text, and returns those.
fn carry_all_but(edit swarm: Swarm, text: Str) -> List<Packet> {
  var held = List<Packet>()
  while swarm.wire.pop_front() is some(packet) {
    if json.encode(packet.message).contains(text) { held.push(packet) } else { swarm.carry(packet) }
  }

  held
}

// The message with this text is held back while each newcomer knocks at the latest member. If it's
// let through after each one, then it has to be passed on or sent again, and that one is held.
fn overtake(edit swarm: Swarm, text: Str, ids: [Key], is_let_through: Bool) {
  var held = carry_all_but(edit swarm, text)
  for id in ids {
    expect held.size == 1
    latest = swarm.peers.find_last_where(peer => peer.is_in_ring()) else panic("no member")
    swarm.knock(id, contact: latest)
    held.append(carry_all_but(edit swarm, text))
    if is_let_through {
      swarm.carry(held.remove(0))
      held.append(carry_all_but(edit swarm, text))
    }
  }

  expect held.size == 1
  swarm.wire.push_back(held[0])
}

test "a join that 1,000 others have put off finishes once they stop" {
  var swarm = Swarm()
  for id in [Key(1_000_000), 1] { swarm.knock(id) }
  ids = List.filled_by(1000, i => Key(999_999 - i))
  overtake(edit swarm, `"join":{"id":1,`, ids, is_let_through: each(false, true))
  expect not swarm.peers[2].is_in_ring()

  swarm.settle()
  peers = swarm.peers.sorted_by(peer => peer.me.id)
  expect peers.size == 1003
  for i, peer in peers {
    next = peers[(i + 1) % peers.size]
    expect peer.successor() == next.me and next.predecessor() == peer.me
  }
}

test "a request that 1,000 joins have put off is served once they stop" {
  var swarm = Swarm()
  swarm.join_at_once([1_000_000, 1])
  swarm.submit_tagged(0, 1_000_000, 0, tag: 1)
  ids = List.filled_by(1000, i => Key(2 + i))
  overtake(edit swarm, "tagged", ids, is_let_through: each(false, true))
  expect swarm.joined == 1002 and swarm.served == 0

  swarm.settle()
  expect swarm.served == 1 and swarm.receipts == 1
}

test "a leave that 100 joins have put off finishes once they stop" {
  var swarm = Swarm()
  swarm.join_at_once([1000])
  swarm.keeps_log = true
  swarm.leave(0)
  overtake(edit swarm, "reserve", List.filled_by(100, i => Key(999 - i)), is_let_through: true)
  expect swarm.joined == 101 and swarm.peers[0].arc() == Arc { after: 1000, through: 0 }
  expect not swarm.log.any(((_, event)) => event is :cleared | :leave_refused)

  swarm.settle()
  expect swarm.log.has((0, :cleared))
  expect swarm.peers.last()?.arc() == Arc { after: 1000, through: 900 }
}
