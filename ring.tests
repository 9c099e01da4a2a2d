fn node(id: Key) -> Node { Node { id, address: "peer-{id}" } }

test "the first peer owns every key, and serves its own requests in order" (id: Key, key: Key) {
  var peer = Peer<Text>.start(node(id))
  expect peer.owns(key)
  peer.submit(key, "first")
  peer.submit(id, "second")
  expect peer.next_event() == :deliver(key, "first")
  expect peer.next_event() == :deliver(id, "second")
  expect peer.next_event() is none
}
