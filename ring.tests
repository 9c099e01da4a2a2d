import codec
import ./test/swarm { Swarm }

type TestPeer = Peer<Text, Text>
type TestEvent = Event<Text, Text>
type TestMessage = Message<Text, Text>

fn node(id: Key) -> Node { Node { id, address: "peer-{id}" } }

fn events_of(edit peer: TestPeer) -> List<TestEvent> {
  var events = List<TestEvent>()
  while peer.next_event() is some(event) { events.push(event) }
  events
}

fn Line.into_list(take self) -> List<Turn> {
  var turns = List<Turn>()
  while @pop_front() is some(turn) { turns.push(turn) }
  turns
}

// Returns the peer's next event, which has to be a message for this other peer.
fn sent(edit peer: TestPeer, to: Key) -> TestMessage {
  some(:send(address, message)) = peer.next_event() else panic("the next event isn't a send")
  expect address == node(to).address
  message
}

fn pass(edit from: TestPeer, edit to: TestPeer) { to.receive(sent(edit from, to.me.id)) }

// Returns a lone peer 50 that has just released (50, 20] to the newcomer 20, and that newcomer.
fn join_under_way() -> (TestPeer, TestPeer) {
  var giver = TestPeer.start(node(50)), taker = TestPeer.join(node(20), "peer-50")
  pass(edit taker, edit giver)
  expect events_of(edit giver) == [:released(Arc { after: 50, through: 20 }, node(20))]
  (giver, taker)
}

// Returns the peers 20 and 50, in a ring that has settled.
fn ring_of_two() -> (TestPeer, TestPeer) {
  var (high, low) = join_under_way()
  high.hand_over("data")
  pass(edit high, edit low)
  expect low.next_event() == :acquired(Arc { after: 50, through: 20 }, node(50), "data")
  expect low.next_event() == :joined
  pass(edit low, edit high)
  pass(edit high, edit low)
  expect low.next_event() is none and high.next_event() is none
  (low, high)
}

test "the first peer owns every key, and serves its own requests in order" (id: Key, key: Key) {
  var peer = TestPeer.start(node(id))
  expect peer.owns(key) and peer.next_hop(key) == :here
  peer.submit(key, "first")
  peer.submit(id, "second")
  expect events_of(edit peer) == [:deliver(key, "first"), :deliver(id, "second")]
}

test "a join splits an arc, and links the two peers both ways" {
  (low, high) = ring_of_two()
  expect low.arc() == Arc { after: 50, through: 20 }
  expect high.arc() == Arc { after: 20, through: 50 }
  expect low.predecessor() == node(50) and low.successor() == node(50)
  expect high.predecessor() == node(20) and high.successor() == node(20)
  expect low.next_hop(20) == :here and low.next_hop(21) == :successor(node(50))
}

test "a request waits while its key is being handed over" {
  var (giver, taker) = join_under_way()
  expect not giver.owns(7) and not taker.owns(7)
  expect giver.next_hop(7) == :handover(node(20)) and giver.next_hop(30) == :here

  giver.submit(7, "early")
  pass(edit giver, edit taker)
  expect taker.next_event() is none

  giver.hand_over("data")
  pass(edit giver, edit taker)
  expect events_of(edit taker)
    is [:acquired(_, _, "data"), :joined, :send(_, _), :deliver(7, "early")]
}

test "a newcomer with a member's identifier is refused" {
  var (low, high) = ring_of_two()
  var twin = TestPeer.join(Node { id: 50, address: "peer-99" }, "peer-20")
  pass(edit twin, edit low)
  pass(edit low, edit high)
  twin.receive(sent(edit high, 99))
  expect events_of(edit twin) == [:join_refused(:duplicate_id)]
  expect not twin.is_in_ring() and high.arc() == Arc { after: 20, through: 50 }
}

test "a contact lets a newcomer wait while it's leaving, or its predecessor is" {
  var (low, high) = ring_of_two()
  low.leave()
  pass(edit low, edit high)

  // Each has reserved its link for that leave.
  var contact = each(low, high)
  _ = events_of(edit contact)
  var newcomer = TestPeer.join(node(contact.me.id - 1), contact.me.address)
  pass(edit newcomer, edit contact)
  expect contact.next_event() is none and contact.turns.into_list().last() == :admit(newcomer.me)
}

test "a newcomer that names itself as its contact is refused" {
  var peer = TestPeer.join(node(1), "peer-1")
  for _ in 0..2 { peer.receive(sent(edit peer, 1)) }
  expect events_of(edit peer) == [:join_refused(:contact_not_in_ring)]
}

test "a newcomer takes no requests" {
  var peer = TestPeer.join(node(1), "peer-2")
  expect peer.submit(1, "early") fails :not_in_ring
  expect peer.refresh() fails :not_in_ring
  expect peer.next_hop(1) is none and peer.arc() is none
  expect peer.predecessor() is none and peer.successor() is none
}

test "a newcomer refuses a tagged request, and gets no receipt once it has joined" {
  var (giver, taker) = join_under_way()
  expect taker.submit_tagged(7, "early", tag: 1) fails :not_in_ring
  expect taker.next_event() is none

  giver.hand_over("data")
  pass(edit giver, edit taker)
  expect taker.next_event() is some(:acquired(_, _, _)) and taker.next_event() == :joined
  pass(edit taker, edit giver)
  pass(edit giver, edit taker)
  expect (taker, giver) == ring_of_two()
}

test "an arc is handed over once, and acquired once" {
  var (giver, taker) = join_under_way()
  giver.hand_over("data")
  expect giver.hand_over("more") fails :nothing_released

  handover = sent(edit giver, 20)
  taker.receive(handover)
  before = taker
  expect taker.receive(handover) fails :unexpected_message
  expect taker == before
}

test "a leaver isn't cleared while a request is on its way to it" {
  var (low, high) = ring_of_two()
  high.submit(7, "slow")
  slow = sent(edit high, 20)

  low.leave()
  pass(edit low, edit high)
  pass(edit high, edit low)
  expect events_of(edit low) == [:released(Arc { after: 50, through: 20 }, node(50))]
  expect low.arc() is none and low.next_hop(7) == :handover(node(50))
  expect low.predecessor() is none and low.next_hop(30) == :successor(node(50))

  low.hand_over("data")
  pass(edit low, edit high)
  expect high.next_event() == :acquired(Arc { after: 50, through: 20 }, node(20), "data")

  // The end of the old route overtakes the request.
  pass(edit high, edit low)
  expect low.next_event() is none and low.is_in_ring()

  low.receive(slow)
  for _ in 0..2 { pass(edit low, edit high) }
  expect events_of(edit low) == [:cleared]
  expect events_of(edit high) == [:deliver(7, "slow")]
  expect high.arc() == Arc { after: 50, through: 50 } and high.successor() == node(50)
  expect low.submit(7, "late") fails :not_in_ring
  expect low.submit_tagged(7, "late", tag: 1) fails :not_in_ring
  expect low.leave() fails :not_in_ring
  expect low.refresh() fails :not_in_ring
}

test "a leaver's request for some other key may arrive after its arc" {
  var (low, high) = ring_of_two()
  low.submit(30, "slow")
  slow = sent(edit low, 50)

  low.leave()
  pass(edit low, edit high)
  pass(edit high, edit low)
  expect events_of(edit low) is [:released(_, _)]
  low.hand_over("data")
  pass(edit low, edit high)

  high.receive(slow)
  expect events_of(edit high) is [:acquired(_, _, _), :send(_, _), :deliver(30, "slow")]
}

test "the last peer stays, and can leave once it has company" {
  var peer = TestPeer.start(node(50)), newcomer = TestPeer.join(node(20), "peer-50")
  peer.leave()
  expect events_of(edit peer) == [:leave_refused] and peer.owns(7)

  pass(edit newcomer, edit peer)
  peer.leave()
  expect events_of(edit peer) is [:released(_, _)]
  peer.hand_over("data")
  pass(edit peer, edit newcomer)
  expect newcomer.next_event() is some(:acquired(_, _, _)) and newcomer.next_event() == :joined
  pass(edit newcomer, edit peer)
  expect events_of(edit peer) is [_, :send("peer-20", Message { body: :reserve, .. })]
}

test "a lone peer admits a newcomer that's waiting behind its leave, and then leaves" {
  var (low, high) = ring_of_two()
  low.leave()
  pass(edit low, edit high)
  pass(edit high, edit low)
  expect events_of(edit low) is [:released(_, _)]
  low.hand_over("data")
  pass(edit low, edit high)
  expect high.next_event() is some(:acquired(_, _, _)) and high.successor() == node(50)
  pass(edit high, edit low)

  // It's alone, but has to let the old route drain before either turn.
  var newcomer = TestPeer.join(node(30), "peer-50")
  high.leave()
  pass(edit newcomer, edit high)
  pass(edit low, edit high)
  expect events_of(edit high) == [:released(Arc { after: 50, through: 30 }, node(30))]

  high.hand_over("data")
  pass(edit high, edit newcomer)
  expect newcomer.next_event() is some(:acquired(_, _, _)) and newcomer.next_event() == :joined
  pass(edit newcomer, edit high)
  expect events_of(edit high) is [_, :send("peer-30", Message { body: :reserve, .. })]
}

test "asking to leave twice is the same as asking once" {
  var (low, _) = ring_of_two()
  low.leave()
  before = low
  low.leave()
  expect low == before
}

// Carries messages both ways until there are none, and ignores the other events.
fn exchange(edit a: TestPeer, edit b: TestPeer) {
  while not (a.events.is_empty() and b.events.is_empty()) {
    if a.next_event() is some(:send(_, message)) { b.receive(message) }
    if b.next_event() is some(:send(_, message)) { a.receive(message) }
  }
}

// Returns the peers 20 and 50, each with a shortcut to the other.
fn refreshed_ring_of_two() -> (TestPeer, TestPeer) {
  var (low, high) = ring_of_two()
  low.refresh()
  high.refresh()
  exchange(edit low, edit high)
  expect low.shortcuts() == [node(50)] and high.shortcuts() == [node(20)]
  (low, high)
}

test "a lone peer's refresh ends at once, with no message" (id: Key) {
  var peer = TestPeer.start(node(id))
  peer.refresh()
  expect events_of(edit peer) == [:refreshed] and peer == TestPeer.start(node(id))
}

test "refreshing again and again only changes the counts on a peer's two links" {
  var (low, high) = refreshed_ring_of_two()
  before = low
  for _ in 0..100 {
    low.refresh()
    high.refresh()
    exchange(edit low, edit high)
  }

  expect low == Peer { ..before, incoming: low.incoming, outgoing: low.outgoing }
}

test "an offer that's overtaken by its withdrawal never becomes a shortcut" {
  var (low, high) = ring_of_two()
  low.refresh()
  pass(edit low, edit high)
  offer = sent(edit high, 20)
  high.leave()
  pass(edit high, edit low)
  expect low.next_event() is none

  low.receive(offer)
  expect low.shortcuts().is_empty() and sent(edit low, 50).body == :drop(0)
  expect events_of(edit low) == [:refreshed] and low.is_done_with_shortcuts()
}

test "receipts leave nothing behind but the counts on a peer's two links" {
  var (low, high) = ring_of_two()
  before = low
  for tag in 0..100 {
    for key in [Key(7), 30] {
      low.submit_tagged(key, "put", Tag(tag))
      high.submit_tagged(key, "put", Tag(tag))
    }

    exchange(edit low, edit high)
  }

  expect low == Peer { ..before, incoming: low.incoming, outgoing: low.outgoing }
}

test "a message reads back from bytes and from JSON" (message: TestMessage) {
  expect bytes.try_decode<TestMessage>(bytes.encode(message)) == message
  expect json.try_decode<TestMessage>(json.encode(message)) == message
}

// Peers of two releases meet while a ring is being upgraded. The formats are made from private
// names, so renaming one would change them.
test "each kind of message is still written as it was" {
  other = Node { id: 9, address: "b" }
  samples: List<(Body<Text, Text>, Text, Text)> = [
    (:knock, `"knock"`, "c01902"),
    (:refuse(:duplicate_id), `{"refuse":"duplicate_id"}`, "c1a235c07e76"),
    (:refuse(:contact_not_in_ring), `{"refuse":"contact_not_in_ring"}`, "c1a235c03ce6"),
    (:route(:request(7, "get")), `{"route":{"request":[7,"get"]}}`, "c1048dc218370743676574"),
    (
      :straggler(:join(other)),
      `{"straggler":{"join":{"id":9,"address":"b"}}}`,
      "c18440c15b75823905d85d416209",
    ),
    (:reserve, `"reserve"`, "c0623c"),
    (:grant, `"grant"`, "c038d6"),
    (
      :handover(other, u64.max_value(), "data"),
      `{"handover":[{"id":9,"address":"b"},18446744073709551615,"data"]}`,
      "c397c7823905d85d4162091fffffffffffffffff4464617461",
    ),
    (:relink, `"relink"`, "c0b2f5"),
    (:close(3), `{"close":3}`, "c1e81c03"),
    (:offer, `"offer"`, "c00408"),
    (:decline, `"decline"`, "c0d3c8"),
    (
      :shortcut(:lookup(7, other)),
      `{"shortcut":{"lookup":[7,{"id":9,"address":"b"}]}}`,
      "c178eec2d37207823905d85d416209",
    ),
    (:drop(3), `{"drop":3}`, "c1292403"),
    (:withdraw, `"withdraw"`, "c0399c"),
    (
      :route(:tagged(7, "put", 3, "b")),
      `{"route":{"tagged":[7,"put",3,"b"]}}`,
      "c1048dc411300743707574034162",
    ),
    (
      :receipt(u64.max_value(), 7),
      `{"receipt":[18446744073709551615,7]}`,
      "c2a5581fffffffffffffffff07",
    ),
  ]

  for (body, as_json, as_hex) in samples {
    message = Message { from: Node { id: 5, address: "a" }, body }
    expect json.encode(message) == `{"from":{"id":5,"address":"a"},"body":` + as_json + "}"
    expect codec.hex(bytes.encode(message)) == "82b815dfa2823905d85d416105" + as_hex
  }
}

// With so few nodes, a made-up message often comes from a neighbor.
table Sender | id: Key {
  lowest     | 10
  low        | 20
  high       | 50
}

type Call =
  | receive(Sender, Body<Text, Text>)
  | receive_handover(Sender, Sender, Sender)
  | leave
  | refresh
  | hand_over
  | submit(Key)
  | submit_tagged(Key, Tag)

fn make_call(edit peer: TestPeer, call: Call) {
  match call {
    :receive(sender, body) => peer.receive(Message { from: node(sender.id), body })
    :receive_handover(sender, after, through) => peer.receive(Message {
      from: node(sender.id),
      body: :handover(node(after.id), through.id, "data"),
    })
    :leave => peer.leave()
    :refresh => peer.refresh()
    :hand_over => peer.hand_over("data")
    :submit(key) => peer.submit(key, "request")
    :submit_tagged(key, tag) => peer.submit_tagged(key, "request", tag)
  }
}

test "a call that's out of place changes nothing, and never panics" (calls: List<Call>) {
  var peer = each(
    ring_of_two().0,
    ring_of_two().1,
    join_under_way().0,
    join_under_way().1,
    refreshed_ring_of_two().0,
  )
  for call in calls {
    before = peer
    make_call(edit peer, call) catch _ { expect peer == before }
  }
}

fn expect_refused(peer: TestPeer, from: Key, body: Body<Text, Text>) {
  var after = copy peer
  expect after.receive(Message { from: node(from), body }) fails :unexpected_message
  expect after == peer
}

test "a member refuses each message that doesn't fit its state" {
  var (low, high) = ring_of_two()
  request: Errand<Text> = :request(7, "stray")
  expect_refused(low, 99, :route(request))
  expect_refused(low, 99, :reserve)
  expect_refused(low, 50, :straggler(request))
  expect_refused(low, 50, :refuse(:duplicate_id))
  expect_refused(low, 50, :grant)
  expect_refused(low, 50, :close(0))

  // Only its successor can grant its leave, and can't then be replaced.
  low.leave()
  expect_refused(low, 99, :grant)
  pass(edit low, edit high)
  pass(edit high, edit low)
  expect_refused(low, 30, :relink)
}

test "a message about a shortcut or a refresh that isn't there is refused" {
  expect_refused(ring_of_two().0, 50, :shortcut(:request(7, "stray")))

  var (low, _) = refreshed_ring_of_two()
  expect_refused(low, 50, :offer)
  expect_refused(low, 50, :decline)
  expect_refused(low, 50, :drop(-1))
  expect_refused(low, 99, :drop(0))
  expect_refused(low, 99, :withdraw)

  // One withdrawal may overtake the answer to a lookup, which then has to be an offer.
  low.refresh()
  low.receive(Message { from: node(99), body: :withdraw })
  expect_refused(low, 99, :withdraw)
  expect_refused(low, 99, :decline)
}

test "a receipt that isn't due is refused" {
  var (low, high) = ring_of_two()
  low.submit_tagged(30, "put", tag: 1)
  pass(edit low, edit high)
  expect high.next_event() == :deliver(30, "put")
  pass(edit high, edit low)
  expect events_of(edit low) == [:receipt(1, 30, node(50))]
  expect_refused(low, 50, :receipt(1, 30))

  // So is the receipt for a repeat of a request that came back to its submitter.
  low.receive(Message { from: node(50), body: :route(:tagged(7, "put", 1, "peer-20")) })
  expect low.next_event() == :deliver(7, "put")
  receipt = sent(edit low, 20)
  expect_refused(low, 20, receipt.body)
}

test "a stranger can't pass for a neighbor by having its identifier" {
  var (low, high) = ring_of_two()
  low.leave()
  pass(edit low, edit high)

  body: Body<Text, Text> = each(:route(:request(30, "get")), :handover(node(50), 20, "data"))
  twin = Node { id: 20, address: "peer-99" }
  expect high.receive(Message { from: twin, body }) fails :unexpected_message
  high.receive(Message { from: node(20), body })
}

test "a lone peer isn't relinked before it has sent an arc" {
  expect_refused(each(TestPeer.start(node(50)), join_under_way().0), 20, :relink)
}

test "a route is closed once, and not with fewer messages than have arrived" {
  var (giver, taker) = join_under_way()
  giver.submit(7, "early")
  giver.hand_over("data")
  for _ in 0..2 { pass(edit giver, edit taker) }
  expect_refused(taker, 50, :close(0))

  taker.receive(Message { from: node(50), body: :close(2) })
  expect_refused(taker, 50, :close(2))
}

test "a leave doesn't go ahead of a newcomer that was already waiting" {
  var (_, high) = ring_of_two()
  var first = TestPeer.join(node(30), "peer-50"), second = TestPeer.join(node(40), "peer-50")
  pass(edit first, edit high)
  pass(edit second, edit high)
  high.leave()
  expect high.turns.into_list() == [:admit(node(40)), :leave]

  // Nor does its predecessor's, at a peer that has just joined.
  var (giver, taker) = join_under_way()
  giver.hand_over("data")
  pass(edit giver, edit taker)
  taker.receive(Message { from: node(10), body: :knock })
  taker.receive(Message { from: node(50), body: :reserve })
  expect taker.turns.into_list() == [:admit(node(10)), :let_predecessor_leave]
}

test "newcomers are admitted, and sent on, oldest first" {
  var swarm = Swarm(keeps_log: true)
  swarm.join_at_once([30, 70, 60, 90, 40, 80, 50, 70])

  var deeds = Map<Key, List<Text>>()
  for (at, event) in swarm.log {
    deed = match event {
      :released(_, taker) => "admits {taker.id} at {taker.address}"
      :send(to, Message { body: :straggler(:join(other)), .. }) => "sends {other.id} to {to}"
      :send(to, Message { body: :refuse(:duplicate_id), .. }) => "refuses {to}"
      else => continue
    }

    deeds.get_or_insert(swarm.peers[at].me.id, []).push(deed)
  }

  // The first 70's address is 2, the second's is 8, and 90's is 4.
  expect deeds == Map.of_pairs([
    (
      0,
      [
        "admits 30 at 1", "admits 70 at 2", "sends 60 to 2", "sends 40 to 2", "sends 50 to 2",
        "sends 70 to 2", "admits 90 at 4", "sends 80 to 4",
      ],
    ),
    (70, ["refuses 8", "admits 60 at 3", "sends 40 to 3", "sends 50 to 3"]),
    (60, ["admits 40 at 5", "admits 50 at 7"]),
    (90, ["admits 80 at 6"]),
  ])
}

type LineStep = knock(u16) | start_turn | resume_leave | release(u8)

fn Stretch.depth(self) -> Int {
  if self is :fork(fork) { 1 + max(fork.front.depth(), fork.back.depth()) } else { 0 }
}

// A deep tree would be slow, and could overflow the stack.
test "a line stays shallow, however often some steps are repeated" (steps: [LineStep; 6]) {
  var line = Line { owner: 0 }, has_leave = false
  for id in 1..1000 { line.push_back(:admit(node(Key(id)))) }
  for _ in 0..200 {
    for step in steps {
      match step {
        :knock(id) => line.push_back(:admit(node(id)))
        :start_turn => if line.pop_front() == :leave { has_leave = false }
        :resume_leave => if not replace(edit has_leave, true) { line.push_front(:leave) }
        :release(id) => _ = line.remove_through(Key(id) + 1)
      }
    }
  }

  expect line.all.depth() <= 20
}

test "a problem says what went wrong" {
  expect "{Problem.not_in_ring}" == "the peer isn't in a ring"
  expect "{Problem.nothing_released}" == "the peer has no released arc to hand over"
  expect "{Problem.unexpected_message}" == "the peer wasn't expecting that message"
  expect "{Problem.leaving}" == "the peer has asked to leave its ring"
}
