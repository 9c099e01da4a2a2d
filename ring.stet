// A ring of peers that each own an arc of keys.
//
// A Peer does no input or output. Its user passes it requests, and acts on the events that it gives
// back.

pub module

import ./arc as arcs

pub type Key = arcs.Key
pub type Arc = arcs.Arc

// A peer as the others know it. The address is whatever your transport needs to reach it.
pub data Node { id: Key, address: Text }

// Something that a peer's user has to do or know.
pub type Event<Request: Owned> =
  | deliver(Key, Request)  // Serve this request, whose key this peer owns.

// One peer's state. A Request is what its user sends to a key's owner.
pub type Peer<Request: Owned> { pub readonly me: Node, events: Deque<Event<Request>> = Deque() }

// Starts a new ring, in which this peer owns every key.
pub fn Peer.start(take me: Node) -> Peer<Request> { Peer { me } }

// Sends a request toward its key's owner, which gets it in a `deliver` event.
pub fn Peer.submit(edit self, key: Key, take request: Request) {
  @events.push_back(:deliver(key, request))
}

// Removes and returns the oldest event. Act on them in order, until there are none, after each call
// that changes the peer. You can make more such calls while you do.
pub fn Peer.next_event(edit self) -> Event<Request>? { @events.pop_front() }

// Returns the keys that this peer owns.
pub fn Peer.arc(self) -> Arc { Arc { after: @me.id, through: @me.id } }

pub fn Peer.owns(self, key: Key) -> Bool { @arc().has(key) }
