// Many peers in one process, with none of the checks that would hide what they cost. Messages are
// carried oldest first, and a peer's events are read after each call.

import ring { Key, Message, Node, Peer }
import runtime

// A peer's address is its position.
pub data Swarm {
  peers: List<Peer<Int, Int>>,
  wire: Deque<(Int, Message<Int, Int>)> = Deque(),
  holds_data_back: Bool = false,
  carried: Int = 0,
  joined: Int = 0,
  served: Int = 0,
  receipts: Int = 0,
}

pub fn Swarm.new(founder: Key = 0) -> Swarm {
  Swarm { peers: [Peer.start(Node { id: founder, address: "0" })] }
}

pub fn Swarm.knock(edit self, id: Key, contact: Int = 0) {
  at = @peers.size
  @peers.push(Peer.join(Node { id, address: "{at}" }, "{contact}"))
  @read_events(at)
}

pub fn Swarm.read_events(edit self, at: Int) {
  edit peer = @peers[at]
  while peer.next_event() is some(event) {
    match take event {
      :send(to, message) => @wire.push_back((to.to_int() else panic("no such peer"), message))
      :released(_, _) => if not @holds_data_back { peer.hand_over(0) }
      :joined => @joined += 1
      :deliver(_, _) => @served += 1
      :receipt(_, _, _) => @receipts += 1
      :acquired(_, _, _) | :join_refused(_) | :cleared | :leave_refused | :refreshed => {}
    }
  }
}

pub fn Swarm.carry(edit self, to: Int, take message: Message<Int, Int>) {
  @peers[to].receive(message)
  @carried += 1
  @read_events(to)
}

// Carries every message, and then frees the wire so that only the peers take memory.
pub fn Swarm.settle(edit self) {
  while @wire.pop_front() is some((to, message)) { @carry(to, message) }
  @wire.shrink_to_fit()
}

// The newcomers all knock at the founder before any message is carried.
pub fn Swarm.join_at_once(edit self, ids: [Key]) {
  for id in ids { @knock(id) }
  @settle()
}

// The founder admits a newcomer, and holds its data back until this many requests wait for it.
pub fn Swarm.join_slowly(edit self, id: Key, requests: Int) {
  @holds_data_back = true
  @join_at_once([id])
  for request in 0..requests {
    @peers[0].submit_tagged(id, request, tag: 1)
    @read_events(0)
  }

  @settle()
  @holds_data_back = false
  @peers[0].hand_over(0)
  @read_events(0)
  @settle()
}

// Drops the peers, and returns the bytes that each one held, including any spare room. That can
// only be measured under a limit on memory.
pub fn Swarm.weigh_peers(edit self) -> List<Int> {
  var weights = List<Int>.filled(@peers.size, 0)
  for at in reverse 0..@peers.size {
    before = memory_left()
    @peers.truncate(at)
    weights[at] = memory_left() - before
  }

  weights
}

fn memory_left() -> Int {
  runtime.read(:memory_left) else panic("memory has no limit here")
}
