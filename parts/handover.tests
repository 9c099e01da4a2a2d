// The handshakes that move an arc, a message at a time.

test "a join splits an arc, and links the two peers both ways" {
  (low, high) = ring_of_two()
  expect low.arc() == Arc { after: 50, through: 20 }
  expect high.arc() == Arc { after: 20, through: 50 }
  expect low.predecessor() == node(50) and low.successor() == node(50)
  expect high.predecessor() == node(20) and high.successor() == node(20)
  expect low.next_hop(20) == :here and low.next_hop(21) == :successor(node(50))
}

test "an arc is handed over once, and acquired once" {
  var (giver, taker) = join_under_way()
  giver.hand_over("data")
  expect giver.hand_over("more") fails :nothing_released

  handover = sent(edit giver, 20)
  taker.receive(handover)
  before = taker
  expect taker.receive(handover) fails :unexpected_message
  expect taker == before
}

test "a leaver isn't cleared while a request is on its way to it" {
  var (low, high) = ring_of_two()
  high.submit(7, "slow")
  slow = sent(edit high, 20)

  low.leave()
  pass(edit low, edit high)
  pass(edit high, edit low)
  expect events_of(edit low) == [:released(Arc { after: 50, through: 20 }, node(50))]
  expect low.arc() is none and low.next_hop(7) == :handover(node(50))
  expect low.predecessor() is none and low.next_hop(30) == :successor(node(50))

  low.hand_over("data")
  pass(edit low, edit high)
  expect high.next_event() == :acquired(Arc { after: 50, through: 20 }, node(20), "data")

  // The end of the old route overtakes the request.
  pass(edit high, edit low)
  expect low.next_event() is none and low.is_in_ring()

  low.receive(slow)
  for _ in 0..2 { pass(edit low, edit high) }
  expect events_of(edit low) == [:cleared]
  expect events_of(edit high) == [:deliver(7, "slow")]
  expect high.arc() == Arc { after: 50, through: 50 } and high.successor() == node(50)
  expect low.submit(7, "late") fails :not_in_ring
  expect low.submit_tagged(7, "late", tag: 1) fails :not_in_ring
  expect low.leave() fails :not_in_ring
  expect low.refresh() fails :not_in_ring
}

test "a leaver's request for some other key may arrive after its arc" {
  var (low, high) = ring_of_two()
  low.submit(30, "slow")
  slow = sent(edit low, 50)

  low.leave()
  pass(edit low, edit high)
  pass(edit high, edit low)
  expect events_of(edit low) is [:released(_, _)]
  low.hand_over("data")
  pass(edit low, edit high)

  high.receive(slow)
  expect events_of(edit high) is [:acquired(_, _, _), :send(_, _), :deliver(30, "slow")]
}
