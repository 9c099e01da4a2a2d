// The calls and messages that a peer refuses. The helpers come first, and the tests in parts/ use
// them too.

type TestPeer = Peer<Text, Text>
type TestEvent = Event<Text, Text>
type TestMessage = Message<Text, Text>

fn node(id: Key) -> Node { Node { id, address: "peer-{id}" } }

fn events_of(edit peer: TestPeer) -> List<TestEvent> {
  var events = List<TestEvent>()
  while peer.next_event() is some(event) { events.push(event) }
  events
}

// Returns the peer's next event, which has to be a message for this other peer.
fn sent(edit peer: TestPeer, to: Key) -> TestMessage {
  some(:send(address, message)) = peer.next_event() else panic("the next event isn't a send")
  expect address == node(to).address
  message
}

fn pass(edit from: TestPeer, edit to: TestPeer) { to.receive(sent(edit from, to.me.id)) }

// Carries messages both ways until there are none, and ignores the other events.
fn exchange(edit a: TestPeer, edit b: TestPeer) {
  while not (a.events.is_empty() and b.events.is_empty()) {
    if a.next_event() is some(:send(_, message)) { b.receive(message) }
    if b.next_event() is some(:send(_, message)) { a.receive(message) }
  }
}

// Returns a lone peer 50 that has just released (50, 20] to the newcomer 20, and that newcomer.
fn join_under_way() -> (TestPeer, TestPeer) {
  var giver = TestPeer.start(node(50)), taker = TestPeer.join(node(20), "peer-50")
  pass(edit taker, edit giver)
  expect events_of(edit giver) == [:released(Arc { after: 50, through: 20 }, node(20))]
  (giver, taker)
}

// Returns the peers 20 and 50, in a ring that has settled.
fn ring_of_two() -> (TestPeer, TestPeer) {
  var (high, low) = join_under_way()
  high.hand_over("data")
  pass(edit high, edit low)
  expect low.next_event() == :acquired(Arc { after: 50, through: 20 }, node(50), "data")
  expect low.next_event() == :joined
  pass(edit low, edit high)
  pass(edit high, edit low)
  expect low.next_event() is none and high.next_event() is none
  (low, high)
}

// Returns the peers 20 and 50, each with a shortcut to the other.
fn refreshed_ring_of_two() -> (TestPeer, TestPeer) {
  var (low, high) = ring_of_two()
  low.refresh()
  high.refresh()
  exchange(edit low, edit high)
  expect low.shortcuts() == [node(50)] and high.shortcuts() == [node(20)]
  (low, high)
}

test "a newcomer takes no requests" {
  var peer = TestPeer.join(node(1), "peer-2")
  expect peer.submit(1, "early") fails :not_in_ring
  expect peer.refresh() fails :not_in_ring
  expect peer.next_hop(1) is none and peer.arc() is none
  expect peer.predecessor() is none and peer.successor() is none
}

// With so few nodes, a made-up message often comes from a neighbor.
table Sender | id: Key {
  lowest     | 10
  low        | 20
  high       | 50
}

type Call =
  | receive(Sender, Body<Text, Text>)
  | receive_handover(Sender, Sender, Sender)
  | leave
  | refresh
  | hand_over
  | submit(Key)
  | submit_tagged(Key, Tag)

fn make_call(edit peer: TestPeer, call: Call) {
  match call {
    :receive(sender, body) => peer.receive(Message { from: node(sender.id), body })
    :receive_handover(sender, after, through) => peer.receive(Message {
      from: node(sender.id),
      body: :handover(node(after.id), through.id, "data"),
    })
    :leave => peer.leave()
    :refresh => peer.refresh()
    :hand_over => peer.hand_over("data")
    :submit(key) => peer.submit(key, "request")
    :submit_tagged(key, tag) => peer.submit_tagged(key, "request", tag)
  }
}

test "a call that's out of place changes nothing, and never panics" (calls: List<Call>) {
  var peer = each(
    ring_of_two().0,
    ring_of_two().1,
    join_under_way().0,
    join_under_way().1,
    refreshed_ring_of_two().0,
  )
  for call in calls {
    before = peer
    make_call(edit peer, call) catch _ { expect peer == before }
  }
}

fn expect_refused(peer: TestPeer, from: Key, body: Body<Text, Text>) {
  var after = copy peer
  expect after.receive(Message { from: node(from), body }) fails :unexpected_message
  expect after == peer
}

test "a member refuses each message that doesn't fit its state" {
  var (low, high) = ring_of_two()
  request: Errand<Text> = :request(7, "stray")
  expect_refused(low, 99, :route(request))
  expect_refused(low, 99, :reserve)
  expect_refused(low, 50, :straggler(request))
  expect_refused(low, 50, :refuse(:duplicate_id))
  expect_refused(low, 50, :grant)
  expect_refused(low, 50, :close(0))

  // Only its successor can grant its leave, and can't then be replaced.
  low.leave()
  expect_refused(low, 99, :grant)
  pass(edit low, edit high)
  pass(edit high, edit low)
  expect_refused(low, 30, :relink)
}

test "a message about a shortcut or a refresh that isn't there is refused" {
  expect_refused(ring_of_two().0, 50, :shortcut(:request(7, "stray")))

  var (low, _) = refreshed_ring_of_two()
  expect_refused(low, 50, :offer)
  expect_refused(low, 50, :decline)
  expect_refused(low, 50, :drop(-1))
  expect_refused(low, 99, :drop(0))
  expect_refused(low, 99, :withdraw)

  // One withdrawal may overtake the answer to a lookup, which then has to be an offer.
  low.refresh()
  low.receive(Message { from: node(99), body: :withdraw })
  expect_refused(low, 99, :withdraw)
  expect_refused(low, 99, :decline)
}

test "a receipt that isn't due is refused" {
  var (low, high) = ring_of_two()
  low.submit_tagged(30, "put", tag: 1)
  pass(edit low, edit high)
  expect high.next_event() == :deliver(30, "put")
  pass(edit high, edit low)
  expect events_of(edit low) == [:receipt(1, 30, node(50))]
  expect_refused(low, 50, :receipt(1, 30))

  // So is the receipt for a repeat of a request that came back to its submitter.
  low.receive(Message { from: node(50), body: :route(:tagged(7, "put", 1, "peer-20")) })
  expect low.next_event() == :deliver(7, "put")
  receipt = sent(edit low, 20)
  expect_refused(low, 20, receipt.body)
}

test "a stranger can't pass for a neighbor by having its identifier" {
  var (low, high) = ring_of_two()
  low.leave()
  pass(edit low, edit high)

  body: Body<Text, Text> = each(:route(:request(30, "get")), :handover(node(50), 20, "data"))
  twin = Node { id: 20, address: "peer-99" }
  expect high.receive(Message { from: twin, body }) fails :unexpected_message
  high.receive(Message { from: node(20), body })
}

test "a lone peer isn't relinked before it has sent an arc" {
  expect_refused(each(TestPeer.start(node(50)), join_under_way().0), 20, :relink)
}

test "a route is closed once, and not with fewer messages than have arrived" {
  var (giver, taker) = join_under_way()
  giver.submit(7, "early")
  giver.hand_over("data")
  for _ in 0..2 { pass(edit giver, edit taker) }
  expect_refused(taker, 50, :close(0))

  taker.receive(Message { from: node(50), body: :close(2) })
  expect_refused(taker, 50, :close(2))
}

test "a problem says what went wrong" {
  expect "{Problem.not_in_ring}" == "the peer isn't in a ring"
  expect "{Problem.nothing_released}" == "the peer has no released arc to hand over"
  expect "{Problem.unexpected_message}" == "the peer wasn't expecting that message"
  expect "{Problem.leaving}" == "the peer has asked to leave its ring"
}
