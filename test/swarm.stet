// The tests' plain network: many peers in one process, with none of the checks that would hide what
// they cost. A peer's events are read after each call.

import random
import ring { Event, Key, Message, Node, Peer, Tag }
import runtime

pub data Packet { to: Int, message: Message<Int, Int> }

// A peer's address is its position, and so is the data that it hands over.
pub data Swarm {
  peers: List<Peer<Int, Int>>,
  wire: Deque<Packet> = Deque(),
  holds_data_back: Bool = false,
  // While this is set, each event that's read goes in the log, with its peer's position.
  keeps_log: Bool = false,
  log: List<(Int, Event<Int, Int>)> = [],
  carried: Int = 0,
  joined: Int = 0,
  served: Int = 0,
  receipts: Int = 0,
}

pub fn Swarm.new(founder: Key = 0, keeps_log: Bool = false) -> Swarm {
  Swarm { peers: [Peer.start(Node { id: founder, address: "0" })], keeps_log }
}

// Returns the positions of the peers that are in the ring.
pub fn Swarm.members(self) -> List<Int> {
  List.filled_by(@peers.size, at => at).filter(at => @peers[at].is_in_ring())
}

pub fn Swarm.knock(edit self, id: Key, contact: Int = 0) {
  at = @peers.size
  @peers.push(Peer.join(Node { id, address: "{at}" }, "{contact}"))
  @read_events(at)
}

pub fn Swarm.leave(edit self, at: Int) {
  @peers[at].leave()
  @read_events(at)
}

pub fn Swarm.refresh(edit self, at: Int) {
  @peers[at].refresh()
  @read_events(at)
}

pub fn Swarm.refresh_all(edit self) {
  for at in @members() { @refresh(at) }
}

pub fn Swarm.submit(edit self, at: Int, key: Key, request: Int) {
  @peers[at].submit(key, request)
  @read_events(at)
}

pub fn Swarm.submit_tagged(edit self, at: Int, key: Key, request: Int, tag: Tag) {
  @peers[at].submit_tagged(key, request, tag)
  @read_events(at)
}

pub fn Swarm.read_events(edit self, at: Int) {
  edit peer = @peers[at]
  while peer.next_event() is some(event) {
    if @keeps_log { @log.push((at, event)) }
    match take event {
      :send(address, message) =>
        @wire.push_back(Packet { to: address.to_int() else panic("no such peer"), message })
      :released(_, _) => if not @holds_data_back { peer.hand_over(at) }
      :joined => @joined += 1
      :deliver(_, _) => @served += 1
      :receipt(_, _, _) => @receipts += 1
      :acquired(_, _, _) | :join_refused(_) | :cleared | :leave_refused | :refreshed => {}
    }
  }
}

// Returns the position of the peer that got the message.
pub fn Swarm.carry(edit self, take packet: Packet) -> ignorable Int {
  Packet { to, message } = take packet
  @peers[to].receive(message)
  @carried += 1
  @read_events(to)
  to
}

// Carries any one message. The newest takes its place on the wire.
pub fn Swarm.carry_any(edit self, edit rng: random.Rng) -> ignorable Int {
  at = rng.below(@wire.size)
  newest = @wire.pop_back() else panic("no message is on its way")
  packet = if at == @wire.size { newest } else { replace(edit @wire[at], newest) }
  @carry(packet)
}

// Carries every message, oldest first, and then frees the wire so that only the peers take memory.
pub fn Swarm.settle(edit self) {
  while @wire.pop_front() is some(packet) { @carry(packet) }
  @wire.shrink_to_fit()
}

pub fn Swarm.settle_at_random(edit self, edit rng: random.Rng) {
  while not @wire.is_empty() { @carry_any(edit rng) }
}

// The newcomers all knock at the founder before any message is carried.
pub fn Swarm.join_at_once(edit self, ids: [Key]) {
  for id in ids { @knock(id) }
  @settle()
}

// The founder admits a newcomer, and holds its data back until this many requests wait for it.
pub fn Swarm.join_slowly(edit self, id: Key, requests: Int) {
  @holds_data_back = true
  @join_at_once([id])
  for request in 0..requests { @submit_tagged(0, id, request, tag: 1) }
  @settle()
  @holds_data_back = false
  @peers[0].hand_over(0)
  @read_events(0)
  @settle()
}

// Drops the peers, and returns the bytes that each one held, including any spare room. That can
// only be measured under a limit on memory.
pub fn Swarm.weigh_peers(edit self) -> List<Int> {
  var weights = List<Int>.filled(@peers.size, 0)
  for at in reverse 0..@peers.size {
    before = memory_left()
    @peers.truncate(at)
    weights[at] = memory_left() - before
  }

  weights
}

fn memory_left() -> Int {
  runtime.read(:memory_left) else panic("memory has no limit here")
}
