// A ring of peers that each own an arc of keys.
//
// A Peer does no input or output. Its user passes it requests and the messages that arrive for it,
// and acts on the events that it gives back. Each message has to arrive once, in any order.

pub module

part parts/messages, parts/routing, parts/turns, parts/handover, parts/shortcuts, parts/refresh
part parts/line, parts/receipts
part parts/tokens, parts/nothing_stranded, parts/truthful_events, parts/tickets, parts/changes
part proofs/tickets, proofs/turns

import bytes { Bytes }
import json { Json }
import ./arc as arcs { distance }
import ./proofs/lists { filters_commute, no_item_is_above_the_sum }
import ./tally { Tally }

pub type Key = arcs.Key
pub type Arc = arcs.Arc

// Any number that a user gives a request, to know its receipt by.
pub type Tag = u64

// A peer as the others know it. The address is whatever your transport needs to reach it.
pub data Node { id: Key, address: Text }

// Something that a peer's user has to do or know.
pub type Event<Request: Owned, Cargo: Owned> =
  | send(Text, Message<Request, Cargo>)  // Carry this message to the peer at this address.
  | deliver(Key, Request)  // Serve this request, whose key this peer owns.
  | released(Arc, Node)  // This arc is going to that peer. Pass its data to `hand_over`.
  | acquired(Arc, Node, Cargo)  // This peer now owns this arc, and that peer sent its data.
  | joined  // This peer is now in the ring.
  | join_refused(Refusal)  // This peer never got in, and nothing more will come for it.
  | cleared  // Nothing more can be routed to this peer. It may exit once its messages are sent.
  | leave_refused  // This is the last peer, so there's nobody to take its keys.
  | refreshed  // The refresh of this peer's shortcuts has ended.
  | receipt(Tag, Key, Node)  // That peer has served a tagged request that this one submitted.

pub type Refusal = duplicate_id | contact_not_in_ring

// Where a request for some key goes from a peer.
pub type Hop =
  | here  // This peer owns the key.
  | successor(Node)
  | handover(Node)  // The key is on its way to that peer, where its requests wait for it.
  | shortcut(Node)  // That peer gets nearer to the key than the successor does, without passing it.

// Why a call was refused. A call that's refused changes nothing.
pub type Problem = not_in_ring | nothing_released | unexpected_message | leaving

pub Problem is Bytes
pub Problem is Json

Problem is Shown {
  fn text(self) -> LogLine {
    match self {
      :not_in_ring => "the peer isn't in a ring"
      :nothing_released => "the peer has no released arc to hand over"
      :unexpected_message => "the peer wasn't expecting that message"
      :leaving => "the peer has asked to leave its ring"
    }
  }
}

// The number of events that a peer keeps room for after a burst. Most calls give fewer than this,
// and so don't have to allocate.
const resting_event_room = 8

// One peer's state. A Request is what its user sends to a key's owner, and a Cargo is the data that
// moves with an arc.
pub type Peer<Request: Owned, Cargo: Owned> {
  pub readonly me: Node,
  phase: Phase,
  // A link leads to the peer itself while there's nobody else at that end.
  incoming: Link,
  outgoing: Link,
  old_route: OldRoute = OldRoute {},
  // The number of stragglers that were sent after the arc that's being given away.
  forwarded: Int = 0,
  turns: Line,
  departure: Departure = :staying,
  // The errands that got here ahead of their arc.
  waiting: List<Errand<Request>> = [],
  held: Held = Held {},
  offered: Offered = Offered {},
  refreshing: Refresh? = none,
  // The number of this peer's tagged requests that have had no receipt yet.
  receipts_due: Size = 0,
  events: Deque<Event<Request, Cargo>> = Deque(),
}
  claim @turns.owner == @me.id
  // A call that's refused changes nothing.
  claim every pub method {
    if fails { identical(self, old self) }
  }
  // Each invariant is kept. `receive` says which messages keep the last one.
  claim every pub method {
    if (old self).strands_no_newcomer() { @strands_no_newcomer() }
  }
  claim every pub method {
    if (old self).strands_nothing() { @strands_nothing() }
  }
  claim every pub method except [receive] {
    if (old self).strands_nothing_and_links_fit() { @strands_nothing_and_links_fit() }
  }
  // The events say what has happened, in an order that's safe to act on.
  claim every pub method except [next_event] {
    if (old self).strands_no_newcomer() { @carries_on_from(old self) }
  }
  // Nothing but its own user can make a peer leave.
  claim every pub method except [leave] {
    if (old self).strands_nothing() and (old self).is_staying() { @is_staying() }
  }
  // There's no way back into the ring.
  claim every pub method {
    if not (old self).is_running() { not @is_running() }
  }

// Starts a new ring, in which this peer owns every key.
pub fn Peer.start(take me: Node) -> Peer<Request, Cargo> {
  claim result.strands_nothing_and_links_fit() and result.is_staying()
  claim every ticket: Ticket { result.balance(ticket) == 0 }
  claim every token: Token<Request> {
    result.count(token) == if token is :key(_) { 1 } else { 0 }
  }

  claim every key: Key { result.tells(View { standing: :member, has_key: true }, key) }

  Peer {
    me,
    phase: :idle,
    incoming: Link { node: me },
    outgoing: Link { node: me },
    turns: Line { owner: me.id },
  }
}

// Makes a peer that asks to join the ring of the peer at the address `contact`. The answer is the
// event `joined` or `join_refused`.
pub fn Peer.join(take me: Node, contact: Str) -> Peer<Request, Cargo> {
  claim result.strands_nothing_and_links_fit() and result.is_staying()
  claim every ticket: Ticket { result.balance(ticket) == 0 }
  claim every token: Token<Request> { result.count(token) == 0 }
  claim every key: Key {
    result.tells(View { standing: :joining, has_key: false }, key)
  }

  var peer = Peer<Request, Cargo>.start(me)
  peer.phase = :knocking
  peer.send(contact, :knock)
  peer
}

// Asks to leave the ring. The answer is the event `cleared` or `leave_refused`, and until then the
// peer has to be run as usual. Asking again in the meantime does nothing. The peer gives up its
// shortcuts, and has the others drop theirs to it.
pub fn Peer.leave(edit self) fails Problem {
  claim terminates
  claim fails == not (old self).is_in_ring()
  claim if (old self).strands_no_newcomer() { @has_same_tokens(old self) }
  claim if (old self).strands_nothing_and_links_fit() { @balances_with(old self) }

  if not @is_in_ring() { fail :not_in_ring }
  if @departure is not :staying { return }
  @end_all_shortcuts()
  @departure = :queued
  @turns.push_back(:leave)
  @advance()
}

// Sends a request toward its key's owner, which gets it in a `deliver` event.
pub fn Peer.submit(edit self, key: Key, take request: Request) fails Problem {
  claim terminates
  claim fails == not (old self).is_in_ring()
  claim if (old self).strands_nothing_and_links_fit() { @balances_with(old self) }
  claim if succeeds { @has_submitted(key, old request, tag: none, since: old self) }

  if not @is_in_ring() { fail :not_in_ring }
  @dispatch(:request(key, request))
}

// Submits a request as `submit` does, and gives a `receipt` event once it has been served.
// A leaver isn't cleared before its receipts have come. Once they're all that it's waiting for,
// this fails with `leaving`, or else more tagged requests could put its leave off for ever.
pub fn Peer.submit_tagged(edit self, key: Key, take request: Request, tag: Tag) fails Problem {
  claim terminates
  claim fails == (not (old self).is_in_ring() or (old self).is_kept_by_receipts_alone())
  claim if (old self).is_kept_by_receipts_alone() { fails :leaving }
  claim if succeeds { @has_submitted(key, old request, tag, since: old self) }
  claim if succeeds {
    every ticket: Ticket {
      @balance(ticket) == (old self).balance(ticket) + ticket.among(:tag(@me.address, tag, key))
    }
  }

  if not @is_in_ring() { fail :not_in_ring }
  if @handover_waits_for() == :receipts { fail :leaving }
  @receipts_due += 1
  @dispatch(:tagged(key, request, tag, @me.address))
}

// Starts to find the owners of the keys 1, 2, 4, … 2^63 steps clockwise from this peer, which
// replace its shortcuts. The event `refreshed` says that it has ended. Asking again before then
// does nothing.
pub fn Peer.refresh(edit self) fails Problem {
  claim terminates
  claim fails == (not (old self).is_in_ring() or (old self).departure is not :staying)
  claim if (old self).is_refreshing() { identical(self, old self) }
  claim if (old self).strands_nothing_and_links_fit() { @balances_with(old self) }
  claim if succeeds {
    every token: Token<Request> {
      @count(token)
        == (old self).count(token) + count_refresh(not (old self).is_refreshing(), token)
    }
  }

  if not @is_in_ring() { fail :not_in_ring }
  if @departure is not :staying { fail :leaving }
  if not @is_refreshing() { @refresh_beyond(@me.id) }
}

// Sends the data of the arc that this peer released to its new owner. The arc's requests wait until
// then, so you can take your time.
pub fn Peer.hand_over(edit self, take cargo: Cargo) fails Problem {
  claim fails == ((old self).phase is not :packing(_))
  claim if (old self).phase is :packing(handover) {
    @events.items().last() is some(:send(to, message))
      and to == handover.taker.address
      and message.body is :handover(_, _, sent)
      and identical(sent, old cargo)
  }

  claim if (old self).strands_no_newcomer() { @has_same_tokens(old self) }
  claim if (old self).strands_nothing_and_links_fit() { @balances_with(old self) }

  :packing(handover) = copy @phase else fail :nothing_released
  @send(handover.taker.address, :handover(handover.predecessor, handover.through, cargo))
  @phase = :forwarding(handover)
}

// Takes in a message from another peer. It fails if the message doesn't fit the peer's state, which
// never happens while each message is delivered once, to the peer that it was sent to.
pub fn Peer.receive(edit self, take message: Message<Request, Cargo>) fails Problem {
  claim terminates
  claim if (old message).is_knock() { never fails } else if not (old self).is_running() { fails }
  claim if (old self).strands_no_newcomer() {
    @keeps_order_of(old self) and @admits_oldest_of(old self)
  }

  claim if succeeds and (old self).strands_no_newcomer() {
    every token: Token<Request> {
      @count(token) == (old self).count(token) + (old message).count(token)
    }
  }

  // A receipt clears a peer just if it's the last one, and that peer was refusing tagged requests.
  claim if succeeds and (old message).body is :receipt(_, _) {
    @is_in_ring() != ((old self).is_kept_by_receipts_alone() and old @receipts_due == 1)
  }

  claim every label: Label {
    if succeeds
        and (old self).strands_nothing_and_links_fit()
        and (old self).is_due(old message, label) {
      @strands_nothing_and_links_fit() and every ticket: Ticket {
        @balance(ticket)
            + (old self).label_of_answer(old message, label).balance(ticket)
            + @label_of_finish(old self).balance(ticket)
          == (old self).balance(ticket)
            + (old message).holds(@me.address, ticket)
            + label.balance(ticket)
      }
    }
  }

  if not @expects(message) { fail :unexpected_message }
  @handle(message)
  @advance()
}

// Removes and returns the oldest event. Act on them in order, until there are none, after each call
// that changes the peer. You can make more such calls while you do.
pub fn Peer.next_event(edit self) -> Event<Request, Cargo>? {
  claim every token: Token<Request> {
    taken = if result is some(event) { event.count(token) } else { 0 }
    @count(token) == (old self).count(token) - taken
  }

  claim every ticket: Ticket {
    taken = if result is some(event) { event.holds(@me.address, ticket) } else { 0 }
    @balance(ticket) == (old self).balance(ticket) - taken
  }

  // The event follows from what its user knew, and the rest carry on from there.
  claim every key: Key {
    every view: View {
      if (old self).tells(view, key) {
        match result {
          some(event) => view.after(event, key) is some(next) and @tells(next, key)
          none => view == @view(key) and @tells(view, key)
        }
      }
    }
  }

  prove every key: Key {
    every view: View {
      if @events.size > 0 and @tells(view, key) {
        view.after(@events.items()[0], key) is some(next)
          and next.after_all(@events.items()[1..], key) == @view(key)
      }
    }
  } by {
    if @events.size > 0 { view.reads_the_oldest_first(@events.items(), key) }
  }

  // However long the queue was, it passes this size as it drains.
  if @events.size == resting_event_room { @events.shrink_to_fit() }
  @events.pop_front()
}

// Returns where `submit` would send a request for this key, or none if the peer isn't in the ring.
pub fn Peer.next_hop(self, key: Key) -> Hop? {
  claim (result is none) == not @is_in_ring()
  claim (result == :here) == @owns(key)
  claim if result is some(:successor(node)) { @successor() == node }
  claim match @taker_of(key) {
    some(taker) => @owns(key) or result == :handover(taker)
    none => result is not some(:handover(_))
  }

  // A shortcut never passes the key, and neither it nor the successor is chosen over a peer that
  // gets nearer.
  claim if result is some(:shortcut(node)) {
    @held.shortcuts.any(shortcut => shortcut.target == node)
      and @successor() != node
      and @is_on_the_way(node, key)
  }

  claim if result is some(:successor(node) | :shortcut(node)) {
    @is_as_near(node, @outgoing.node, key)
      and every shortcut in @held.shortcuts { @is_as_near(node, shortcut.target, key) }
  }

  if @is_in_ring() { @hop(key) } else { none }
}

// Whether the peer has joined and hasn't been cleared to exit, and so can take requests.
pub fn Peer.is_in_ring(self) -> Bool { @phase is not (:knocking | :gone) }

// Returns the keys that this peer owns, if it has any.
pub fn Peer.arc(self) -> Arc? {
  if not @is_in_ring() or @has_released_all() { return none }
  Arc { after: @incoming.node.id, through: @me.id }
}

pub fn Peer.owns(self, key: Key) -> Bool { @arc() is some(arc) and arc.has(key) }

// Returns the peer whose arc ends where this one's starts. A peer that's alone is its own neighbor.
pub fn Peer.predecessor(self) -> Node? {
  if @arc() is none { none } else { @incoming.node }
}

pub fn Peer.successor(self) -> Node? {
  if @is_in_ring() { @outgoing.node } else { none }
}

// Returns the peers that this one has shortcuts to, nearest first going clockwise.
pub fn Peer.shortcuts(self) -> List<Node> {
  claim is_permutation(result, @held.shortcuts.map(shortcut => shortcut.target))

  @held.shortcuts.map(shortcut => shortcut.target).sorted_by(node => distance(@me.id, node.id))
}
