// Where a request goes, and where it waits.

test "the first peer owns every key, and serves its own requests in order" (id: Key, key: Key) {
  var peer = TestPeer.start(node(id))
  expect peer.owns(key) and peer.next_hop(key) == :here
  peer.submit(key, "first")
  peer.submit(id, "second")
  expect events_of(edit peer) == [:deliver(key, "first"), :deliver(id, "second")]
}

test "a request waits while its key is being handed over" {
  var (giver, taker) = join_under_way()
  expect not giver.owns(7) and not taker.owns(7)
  expect giver.next_hop(7) == :handover(node(20)) and giver.next_hop(30) == :here

  giver.submit(7, "early")
  pass(edit giver, edit taker)
  expect taker.next_event() is none

  giver.hand_over("data")
  pass(edit giver, edit taker)
  expect events_of(edit taker)
    is [:acquired(_, _, "data"), :joined, :send(_, _), :deliver(7, "early")]
}
