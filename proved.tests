// The proofs about a Network would say little if its methods refused what a real ring does.

fn node(id: Key, address: Str) -> Node { Node { id, address } }

// Handles every event and carries every message, newest first, until the ring is at rest.
fn Network.settle(edit self) {
  for _ in 0..30 {
    for at in 0..@peers.size {
      _ = @hand_over(at, 0) catch :nothing_released {}
      for _ in 0..5 { @handle_event(at) }
    }

    while @wire.last() is some(envelope) {
      to = @peers.find_where(peer => peer.runs_at(envelope.to)) else panic("nobody is there")
      @carry(@wire.size - 1, to)
    }
  }
}

test "the network that's proved about lets a peer join, leave and come back" {
  var network = Network.start(node(10, "a"))
  network.join(node(20, "b"), contact: "a")
  network.join(node(30, "c"), contact: "a")
  network.settle()
  expect network.peers.all(peer => peer.is_in_ring())
  expect network.join(node(40, "b"), contact: "a") fails :address_in_use

  network.submit(0, 20, 7)
  network.leave(1)
  network.settle()
  expect network.peers.map(peer => peer.is_in_ring()) == [true, false, true]

  network.join(node(20, "b"), contact: "c")
  network.settle()
  expect network.peers[3].owns(20)
}
