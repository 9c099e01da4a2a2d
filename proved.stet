// Proves rules about a whole ring, of any size. It has no "pub module" line, so the package's users
// can't import it.

part proofs/addressed_world

import bytes
import json
import ./proofs/lists { no_item_is_above_the_sum }
import ./ring { Key, Label, Message, Node, Peer, Tag, Ticket, Token }

// Some peers and the network between them. Its methods may be called in any order, so messages may
// be delayed, reordered or offered to the wrong peer. They aren't lost, repeated or made up.
pub type World {
  peers: List<Peer<Int, Int>>,
  wire: List<Message<Int, Int>> = [],
  accepted: List<(Key, Int)> = [],
  delivered: List<(Key, Int)> = [],
  refreshes_started: Int = 0,
  refreshes_ended: Int = 0,
}
  claim every peer in @peers { peer.strands_nothing() }

  // Each key is in one place, and each request that was accepted is delivered or on its way.
  // Each refresh that started has ended once, or is still at its peer.
  claim every token: Token<Int> {
    count(@peers, @wire, token) == match token {
      :key(_) => 1
      :refresh => @refreshes_started - @refreshes_ended
      :request(key, request) =>
        @accepted.count_of((key, request)) - @delivered.count_of((key, request))
    }
  }

spec fn count(peers: [Peer<Int, Int>], wire: [Message<Int, Int>], token: Token<Int>) -> Int {
  peers.sum(peer => peer.count(token)) + wire.sum(message => message.count(token))
}

pub fn World.start(founder: Node) -> World { World { peers: [Peer.start(founder)] } }

pub fn World.join(edit self, newcomer: Node, contact: Str) {
  @peers.push(Peer.join(newcomer, contact))
}

pub fn World.leave(edit self, at: Size) { @peers[at].leave() }

pub fn World.refresh(edit self, at: Size) {
  was_refreshing = @peers[at].is_refreshing()
  @peers[at].refresh()
  if not was_refreshing { @refreshes_started += 1 }
}

pub fn World.hand_over(edit self, at: Size, cargo: Int) { @peers[at].hand_over(cargo) }

pub fn World.submit(edit self, at: Size, key: Key, request: Int) {
  @peers[at].submit(key, request)
  @accepted.push((key, request))
}

pub fn World.submit_tagged(edit self, at: Size, key: Key, request: Int, tag: Tag) {
  @peers[at].submit_tagged(key, request, tag)
  @accepted.push((key, request))
}

// A message that's refused stays on the wire.
pub fn World.carry(edit self, position: Size, to: Size) {
  @peers[to].receive(@wire[position])
  _ = @wire.remove(position)
}

pub fn World.handle_event(edit self, at: Size) {
  match @peers[at].next_event() {
    some(:send(_, message)) => @wire.push(message)
    some(:deliver(key, request)) => @delivered.push((key, request))
    some(:refreshed) => @refreshes_ended += 1
    else => {}
  }
}

pub proof fn no_key_has_two_owners(world: World, key: Key, a: Size, b: Size) {
  require a < b < world.peers.size
  claim not (world.peers[a].owns(key) and world.peers[b].owns(key))

  token: Token<Int> = :key(key)
  prove count(world.peers, world.wire, token) == 1
  no_count_is_negative(world.peers, world.wire, token)
  no_count_is_negative(world.peers.without(b).without(a), [], token)
  sum_without(world.peers, b, peer => peer.count(token))
  sum_without(world.peers.without(b), a, peer => peer.count(token))
}

pub proof fn no_two_owners_share_an_id(world: World, a: Size, b: Size) {
  require a < b < world.peers.size
  require world.peers[a].arc() is not none and world.peers[b].arc() is not none
  claim world.peers[a].me.id != world.peers[b].me.id

  no_key_has_two_owners(world, world.peers[a].me.id, a, b)
}

pub proof fn no_request_is_delivered_twice(world: World, key: Key, request: Int) {
  claim world.delivered.count_of((key, request)) <= world.accepted.count_of((key, request))

  no_count_is_negative(world.peers, world.wire, :request(key, request))
}

// By the time its user hears that it may exit, a peer has no arc, shortcut or refresh, no
// request or turn waits at it, and no receipt is due to it.
pub proof fn a_cleared_peer_holds_nothing(world: World, at: Size) {
  require at < world.peers.size

  spec peer = world.peers[at]
  claim if peer.has_cleared_event() { peer.is_cleared() }
  claim if peer.is_cleared() { peer.holds_nothing() and not peer.is_in_ring() }
}

pub proof fn a_message_reads_back(message: Message<Int, Int>) {
  claim bytes.try_decode<Message<Int, Int>>(bytes.encode(message)) == message
  claim json.try_decode<Message<Int, Int>>(json.encode(message)) == message
}

proof fn no_count_is_negative(
  peers: [Peer<Int, Int>],
  wire: [Message<Int, Int>],
  token: Token<Int>,
) {
  claim peers.sum(peer => peer.count(token)) >= 0
  claim wire.sum(message => message.count(token)) >= 0
}
