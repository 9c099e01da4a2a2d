// Who may join or leave, and in what order.

import ../test/swarm { Swarm }

fn Line.into_list(take self) -> List<Turn> {
  var turns = List<Turn>()
  while @pop_front() is some(turn) { turns.push(turn) }
  turns
}

test "a newcomer with a member's identifier is refused" {
  var (low, high) = ring_of_two()
  var twin = TestPeer.join(Node { id: 50, address: "peer-99" }, "peer-20")
  pass(edit twin, edit low)
  pass(edit low, edit high)
  twin.receive(sent(edit high, 99))
  expect events_of(edit twin) == [:join_refused(:duplicate_id)]
  expect not twin.is_in_ring() and high.arc() == Arc { after: 20, through: 50 }
}

test "a newcomer that names itself as its contact is refused" {
  var peer = TestPeer.join(node(1), "peer-1")
  for _ in 0..2 { peer.receive(sent(edit peer, 1)) }
  expect events_of(edit peer) == [:join_refused(:contact_not_in_ring)]
}

test "a contact lets a newcomer wait while it's leaving, or its predecessor is" {
  var (low, high) = ring_of_two()
  low.leave()
  pass(edit low, edit high)

  // Each has reserved its link for that leave.
  var contact = each(low, high)
  _ = events_of(edit contact)
  var newcomer = TestPeer.join(node(contact.me.id - 1), contact.me.address)
  pass(edit newcomer, edit contact)
  expect contact.next_event() is none and contact.turns.into_list().last() == :admit(newcomer.me)
}

test "the last peer stays, and can leave once it has company" {
  var peer = TestPeer.start(node(50)), newcomer = TestPeer.join(node(20), "peer-50")
  peer.leave()
  expect events_of(edit peer) == [:leave_refused] and peer.owns(7)

  pass(edit newcomer, edit peer)
  peer.leave()
  expect events_of(edit peer) is [:released(_, _)]
  peer.hand_over("data")
  pass(edit peer, edit newcomer)
  expect newcomer.next_event() is some(:acquired(_, _, _)) and newcomer.next_event() == :joined
  pass(edit newcomer, edit peer)
  expect events_of(edit peer) is [_, :send("peer-20", Message { body: :reserve, .. })]
}

test "a lone peer admits a newcomer that's waiting behind its leave, and then leaves" {
  var (low, high) = ring_of_two()
  low.leave()
  pass(edit low, edit high)
  pass(edit high, edit low)
  expect events_of(edit low) is [:released(_, _)]
  low.hand_over("data")
  pass(edit low, edit high)
  expect high.next_event() is some(:acquired(_, _, _)) and high.successor() == node(50)
  pass(edit high, edit low)

  // It's alone, but has to let the old route drain before either turn.
  var newcomer = TestPeer.join(node(30), "peer-50")
  high.leave()
  pass(edit newcomer, edit high)
  pass(edit low, edit high)
  expect events_of(edit high) == [:released(Arc { after: 50, through: 30 }, node(30))]

  high.hand_over("data")
  pass(edit high, edit newcomer)
  expect newcomer.next_event() is some(:acquired(_, _, _)) and newcomer.next_event() == :joined
  pass(edit newcomer, edit high)
  expect events_of(edit high) is [_, :send("peer-30", Message { body: :reserve, .. })]
}

test "asking to leave twice is the same as asking once" {
  var (low, _) = ring_of_two()
  low.leave()
  before = low
  low.leave()
  expect low == before
}

test "a leave doesn't go ahead of a newcomer that was already waiting" {
  var (_, high) = ring_of_two()
  var first = TestPeer.join(node(30), "peer-50"), second = TestPeer.join(node(40), "peer-50")
  pass(edit first, edit high)
  pass(edit second, edit high)
  high.leave()
  expect high.turns.into_list() == [:admit(node(40)), :leave]

  // Nor does its predecessor's, at a peer that has just joined.
  var (giver, taker) = join_under_way()
  giver.hand_over("data")
  pass(edit giver, edit taker)
  taker.receive(Message { from: node(10), body: :knock })
  taker.receive(Message { from: node(50), body: :reserve })
  expect taker.turns.into_list() == [:admit(node(10)), :let_predecessor_leave]
}

// No public call releases the whole arc while a leave is in line, so this one is made by hand.
test "a release keeps a leave that's in line, and only that" {
  var (_, high) = ring_of_two()
  for turn in [Turn.let_predecessor_leave, :leave, :admit(node(30))] { high.turns.push_back(turn) }
  high.release(through: 50, taker: node(20))
  expect high.next_event() is some(:released(_, _))
  expect sent(edit high, 20).body == :straggler(:join(node(30)))
  expect high.turns.into_list() == [:leave]
}

test "newcomers are admitted, and sent on, oldest first" {
  var swarm = Swarm(keeps_log: true)
  swarm.join_at_once([30, 70, 60, 90, 40, 80, 50, 70])

  var deeds = Map<Key, List<Text>>()
  for (at, event) in swarm.log {
    deed = match event {
      :released(_, taker) => "admits {taker.id} at {taker.address}"
      :send(to, Message { body: :straggler(:join(other)), .. }) => "sends {other.id} to {to}"
      :send(to, Message { body: :refuse(:duplicate_id), .. }) => "refuses {to}"
      else => continue
    }

    deeds.get_or_insert(swarm.peers[at].me.id, []).push(deed)
  }

  // The first 70's address is 2, the second's is 8, and 90's is 4.
  expect deeds == Map.of_pairs([
    (
      0,
      [
        "admits 30 at 1", "admits 70 at 2", "sends 60 to 2", "sends 40 to 2", "sends 50 to 2",
        "sends 70 to 2", "admits 90 at 4", "sends 80 to 4",
      ],
    ),
    (70, ["refuses 8", "admits 60 at 3", "sends 40 to 3", "sends 50 to 3"]),
    (60, ["admits 40 at 5", "admits 50 at 7"]),
    (90, ["admits 80 at 6"]),
  ])
}
