// What a refresh leaves in a peer. tests/shortcuts.tests has larger rings.

test "a lone peer's refresh ends at once, with no message" (id: Key) {
  var peer = TestPeer.start(node(id))
  peer.refresh()
  expect events_of(edit peer) == [:refreshed] and peer == TestPeer.start(node(id))
}

test "refreshing again and again only changes the counts on a peer's two links" {
  var (low, high) = refreshed_ring_of_two()
  before = low
  for _ in 0..100 {
    low.refresh()
    high.refresh()
    exchange(edit low, edit high)
  }

  expect low == Peer { ..before, incoming: low.incoming, outgoing: low.outgoing }
}

test "an offer that's overtaken by its withdrawal never becomes a shortcut" {
  var (low, high) = ring_of_two()
  low.refresh()
  pass(edit low, edit high)
  offer = sent(edit high, 20)
  high.leave()
  pass(edit high, edit low)
  expect low.next_event() is none

  low.receive(offer)
  expect low.shortcuts().is_empty() and sent(edit low, 50).body == :drop(0)
  expect events_of(edit low) == [:refreshed]
  expect low.is_done_with_shortcuts() and not low.is_refreshing()
}
