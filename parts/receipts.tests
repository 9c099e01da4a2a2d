// What receipts leave in a peer. tests/receipts.tests has larger rings.

test "receipts leave nothing behind but the counts on a peer's two links" {
  var (low, high) = ring_of_two()
  before = low
  for tag in 0..100 {
    for key in [Key(7), 30] {
      low.submit_tagged(key, "put", Tag(tag))
      high.submit_tagged(key, "put", Tag(tag))
    }

    exchange(edit low, edit high)
  }

  expect low == Peer { ..before, incoming: low.incoming, outgoing: low.outgoing }
}

test "a newcomer refuses a tagged request, and gets no receipt once it has joined" {
  var (giver, taker) = join_under_way()
  expect taker.submit_tagged(7, "early", tag: 1) fails :not_in_ring
  expect taker.next_event() is none

  giver.hand_over("data")
  pass(edit giver, edit taker)
  expect taker.next_event() is some(:acquired(_, _, _)) and taker.next_event() == :joined
  pass(edit taker, edit giver)
  pass(edit giver, edit taker)
  expect (taker, giver) == ring_of_two()
}
