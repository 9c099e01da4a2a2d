// The proofs about a World or an AddressedWorld would say little if it refused what a real ring
// does.

fn node(id: Key, address: Str) -> Node { Node { id, address } }

// Handles every event and carries every message, newest first, until the ring is at rest.
fn AddressedWorld.settle(edit self) {
  for _ in 0..30 {
    for at in 0..@peers.size {
      _ = @hand_over(at, 0) catch :nothing_released {}
      for _ in 0..5 { @handle_event(at) }
    }

    while @wire.last() is some(envelope) {
      to = @peers.find_where(peer => peer.runs_at(envelope.to)) else panic("nobody is there")
      @carry(@wire.size - 1, to)
    }
  }
}

test "the addressed world that's proved about lets a peer join, leave and come back" {
  var world = AddressedWorld.start(node(10, "a"))
  world.join(node(20, "b"), contact: "a")
  world.join(node(30, "c"), contact: "a")
  world.settle()
  expect world.peers.all(peer => peer.is_in_ring())
  expect world.join(node(40, "b"), contact: "a") fails :address_in_use

  for at in 0..3 { world.refresh(at) }
  world.settle()
  expect world.peers[0].shortcuts() == [node(20, "b"), node(30, "c")]

  world.submit(0, 30, 8)
  world.submit(0, 20, 7)
  world.submit_tagged(1, 10, 6, tag: 5)
  world.leave(1)
  world.settle()
  expect world.receipts == [("b", 5, 10)]
  expect world.peers.map(peer => peer.is_in_ring()) == [true, false, true]

  world.join(node(20, "b"), contact: "c")
  world.settle()
  expect world.peers[3].owns(20)
}

// A World's messages have no address, so each goes to the one of its two peers that didn't send it.
fn World.settle(edit self) {
  for _ in 0..10 {
    for at in 0..2 {
      _ = @hand_over(at, 0) catch :nothing_released {}
      for _ in 0..5 { @handle_event(at) }
    }

    while @wire.first() is some(message) {
      @carry(0, if message.from == @peers[0].me { 1 } else { 0 })
    }
  }
}

test "the world that's proved about moves keys and delivers requests" {
  var world = World.start(node(10, "a"))
  world.join(node(20, "b"), contact: "a")
  world.settle()
  expect world.peers[1].owns(20)

  world.submit(0, 20, 7)
  world.submit_tagged(1, 10, 8, tag: 5)
  world.leave(1)
  world.settle()
  expect world.delivered == [(10, 8), (20, 7)] and world.peers[0].owns(20)
  expect not world.peers[1].is_in_ring()
}
