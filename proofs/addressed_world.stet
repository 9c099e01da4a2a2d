// Proves the rules that depend on each message reaching the peer that it was sent to.

part of proved

pub data Envelope { to: Text, message: Message<Int, Int> }

// Some peers, and a network that carries each message to its address once, in any order. The
// methods may be called in any order. An address may be used again once its peer has exited.
pub type AddressedWorld {
  peers: List<Peer<Int, Int>>,
  wire: List<Envelope> = [],
  labels: ProofOnly<List<Label>> = proof_only([]),
  // The tagged requests that were accepted, and the receipts that were read, by each peer's
  // address.
  tagged: List<(Text, Tag, Key)> = [],
  receipts: List<(Text, Tag, Key)> = [],
}
  claim every peer in @peers { peer.strands_nothing_and_links_fit() }
  claim has_distinct_addresses(@peers)
  claim every ticket: Ticket {
    balance(@peers, @wire, @labels, ticket) == issued_by_users(@tagged, @receipts, ticket)
  }
  claim every key: Key { places_of(@peers, @wire, key) == 1 }

// What an AddressedWorld's user may not do.
pub type Misuse = address_in_use | wrong_peer

spec fn has_distinct_addresses(peers: [Peer<Int, Int>]) -> Bool {
  every a in 0..peers.size {
    every b in 0..peers.size {
      a == b or not (peers[a].is_running() and peers[b].runs_at(peers[a].me.address))
    }
  }
}

spec fn balance(peers: [Peer<Int, Int>], wire: [Envelope], labels: [Label], ticket: Ticket) -> Int {
  peers.sum(peer => peer.balance(ticket))
    + wire.sum(envelope => envelope.message.holds(envelope.to, ticket))
    + labels.sum(label => label.balance(ticket))
}

spec fn issued_by_users(
  tagged: [(Text, Tag, Key)],
  receipts: [(Text, Tag, Key)],
  ticket: Ticket,
) -> Int {
  :tag(address, tag, key) = ticket else return 0
  tagged.count_of((address, tag, key)) - receipts.count_of((address, tag, key))
}

spec fn places_of(peers: [Peer<Int, Int>], wire: [Envelope], key: Key) -> Int {
  peers.sum(peer => peer.count(:key(key))) + wire.sum(envelope => envelope.message.count(:key(key)))
}

pub fn AddressedWorld.start(founder: Node) -> AddressedWorld {
  AddressedWorld { peers: [Peer.start(founder)] }
}

pub fn AddressedWorld.join(edit self, newcomer: Node, contact: Str) {
  if @peers.any(peer => peer.runs_at(newcomer.address)) { fail Misuse.address_in_use }
  @peers.push(Peer.join(newcomer, contact))
}

pub fn AddressedWorld.leave(edit self, at: Size) {
  require at < @peers.size

  spec was = @peers[at]
  @peers[at].leave()
  @labels = proof_only(@labels + [@peers[at].label_of_finish(was)])
}

pub fn AddressedWorld.refresh(edit self, at: Size) { @peers[at].refresh() }

pub fn AddressedWorld.hand_over(edit self, at: Size, cargo: Int) { @peers[at].hand_over(cargo) }

pub fn AddressedWorld.submit(edit self, at: Size, key: Key, request: Int) {
  @peers[at].submit(key, request)
}

pub fn AddressedWorld.submit_tagged(edit self, at: Size, key: Key, request: Int, tag: Tag) {
  @peers[at].submit_tagged(key, request, tag)
  @tagged.push((@peers[at].me.address, tag, key))
}

pub fn AddressedWorld.handle_event(edit self, at: Size) {
  match @peers[at].next_event() {
    some(:send(to, message)) => @wire.push(Envelope { to, message })
    some(:receipt(tag, key, _)) => @receipts.push((@peers[at].me.address, tag, key))
    else => {}
  }
}

// A message that's refused stays on the wire. A newcomer's first one may reach a peer that has
// been cleared, and hasn't exited yet.
pub fn AddressedWorld.carry(edit self, position: Size, to: Size) {
  if @peers[to].me.address != @wire[position].to { fail Misuse.wrong_peer }

  spec address = @wire[position].to
  spec message = @wire[position].message
  spec was = @peers[to]
  spec found = @labels.find_where(label => label.is_for(address, message))
  spec label = if found is some(at) { @labels[at] } else { Label.blank }
  spec others = if found is some(at) { @labels.without(at) } else { @labels }
  proof every_message_is_due(self, position, to, label)
  prove every ticket: Ticket {
    others.sum(each => each.balance(ticket)) + label.balance(ticket)
      == @labels.sum(each => each.balance(ticket))
  }

  @peers[to].receive(@wire[position].message)
  _ = @wire.remove(position)
  @labels =
    proof_only(others + [was.label_of_answer(message, label), @peers[to].label_of_finish(was)])
}

// Once a peer is cleared, and until another takes its address, nothing is on its way there, except
// a newcomer's first message. No other peer has it as its successor or a shortcut, or would send a
// request to it. The same goes for a newcomer that was refused.
pub proof fn nothing_can_be_routed_to_a_cleared_peer(world: AddressedWorld, address: Text) {
  require every peer in world.peers { not peer.runs_at(address) }
  claim every envelope in world.wire { envelope.to != address or envelope.message.is_knock() }
  claim every peer in world.peers { not peer.routes_to(address) }

  // None of its tickets are issued, so none are held.
  prove every ticket: Ticket {
    if ticket.issuer() == address { not world.holds(ticket) }
  } by {
    a_held_ticket_is_issued(world, ticket)
  }

  // Only the holder of a route can be short of traffic. So nobody is, and then nobody has any.
  traffic = Ticket.traffic(address)
  prove not world.holds(:route(address))
  prove every peer in world.peers { peer.holds(traffic) >= 0 } by {
    peer.counts_its_traffic(address)
  }

  prove not world.holds(traffic) by { nobody_holds(world, traffic) }

  prove every envelope in world.wire {
    if envelope.to == address { envelope.message.is_knock() }
  } by {
    only_a_knock_needs_no_ticket(world, address, envelope.message)
  }

  prove every peer in world.peers {
    every event in peer.unread_events() {
      if event is :send(to, message) and to == address { message.is_knock() }
    }
  } by {
    peer.holds_its_events(event)
    peer.counts_its_traffic(address)
    if event is :send(to, message) and to == address {
      only_a_knock_needs_no_ticket(world, address, message)
    }
  }

  prove every peer in world.peers { not peer.routes_to(address) } by {
    peer.holds_its_routes(address)
  }
}

// For each tag and key, no more receipts are read at an address than requests were accepted there.
// If there are fewer, the request or its receipt is still in a peer or a message.
pub proof fn each_tagged_request_gets_one_receipt(
  world: AddressedWorld,
  address: Text,
  tag: Tag,
  key: Key,
) {
  spec accepted = world.tagged.count_of((address, tag, key))
  spec confirmed = world.receipts.count_of((address, tag, key))
  claim confirmed <= accepted
  claim (confirmed < accepted) == world.holds(:tag(address, tag, key))

  // The difference is this ticket's balance.
  ticket = Ticket.tag(address, tag, key)
  prove balance(world.peers, world.wire, world.labels, ticket) == accepted - confirmed

  // No part of that sum is negative.
  no_item_is_above_the_sum(world.peers, peer => peer.balance(ticket))
  no_item_is_above_the_sum(world.labels, label => label.balance(ticket))
}

// A leaver is a member until it's cleared, even after it has released its arc.
pub proof fn no_two_members_share_an_id(world: AddressedWorld, a: Size, b: Size) {
  require a < b < world.peers.size
  require world.peers[a].is_in_ring() and world.peers[b].is_in_ring()
  claim world.peers[a].me.id != world.peers[b].me.id

  peers = world.peers
  id = peers[a].me.id
  ticket = Ticket.identifier(id)

  // That key's places and its tickets add up to one.
  prove places_of(peers, world.wire, id) + balance(peers, world.wire, world.labels, ticket) == 1

  // No part of that sum is negative, and each member with that identifier adds at least one.
  prove world.labels.sum(label => label.balance(ticket)) >= 0
  sum_le(
    world.wire,
    envelope => -envelope.message.holds(envelope.to, ticket),
    envelope => envelope.message.count(:key(id)),
  )

  shares_add_up(peers, id)
  prove every peer in peers {
    share_of(peer, id) >= if peer.is_in_ring() and peer.me.id == id { 1 } else { 0 }
  } by {
    peer.answers_for_its_id(id)
  }
}

spec fn share_of(peer: Peer<Int, Int>, id: Key) -> Int {
  peer.count(:key(id)) + peer.balance(:identifier(id))
}

proof fn shares_add_up(peers: [Peer<Int, Int>], id: Key) {
  claim peers.sum(peer => share_of(peer, id))
    == peers.sum(peer => peer.count(:key(id))) + peers.sum(peer => peer.balance(:identifier(id)))

  if peers.size > 0 { shares_add_up(peers[..peers.size - 1], id) }
}

spec fn AddressedWorld.holds(self, ticket: Ticket) -> Bool {
  (any peer in @peers { peer.holds(ticket) > 0 })
    or (any envelope in @wire { envelope.message.holds(envelope.to, ticket) > 0 })
    or (any label in @labels { label.holds(ticket) > 0 })
}

spec fn AddressedWorld.issues(self, ticket: Ticket) -> Bool {
  (any peer in @peers { peer.issues(ticket) > 0 })
    or (any label in @labels { label.issues(ticket) > 0 })
    or issued_by_users(@tagged, @receipts, ticket) > 0
}

// If nobody issues a ticket or is short of it, nobody has one.
proof fn nobody_holds(world: AddressedWorld, ticket: Ticket) {
  require not world.issues(ticket)
  require every peer in world.peers { peer.holds(ticket) >= 0 }
  require every envelope in world.wire { envelope.message.holds(envelope.to, ticket) >= 0 }
  claim not world.holds(ticket)

  prove balance(world.peers, world.wire, world.labels, ticket) <= 0

  no_item_is_above_the_sum(world.labels, label => label.balance(ticket))
}

proof fn a_held_ticket_is_issued(world: AddressedWorld, ticket: Ticket) {
  require not ticket.can_be_owed()
  claim if world.holds(ticket) { world.issues(ticket) }

  if not world.issues(ticket) { nobody_holds(world, ticket) }
}

proof fn only_a_knock_needs_no_ticket(world: AddressedWorld, to: Text, message: Message<Int, Int>) {
  require every ticket: Ticket {
    if message.holds(to, ticket) > 0 and (not ticket.can_be_owed() or ticket == :traffic(to)) {
      world.holds(ticket)
    }
  }

  require every ticket: Ticket {
    if ticket.issuer() == to { not world.holds(ticket) }
  }

  require not world.holds(:traffic(to))
  claim message.is_knock()

  // A `relink` holds none of its receiver's tickets, but its label does.
  if message.ticket_of_receiver(to) is some(ticket) and ticket is :relink(_, _) {
    a_held_ticket_is_issued(world, ticket)
    prove every label in world.labels {
      if label.issues(ticket) > 0 { label is :relink(it) and world.holds(:link(to, it.giver)) }
    }
  }
}

proof fn every_message_is_due(world: AddressedWorld, position: Size, to: Size, label: Label) {
  require position < world.wire.size and to < world.peers.size

  spec peer = world.peers[to]
  spec message = world.wire[position].message
  spec address = world.wire[position].to

  require peer.me.address == address
  require label == (world.labels.first_where(each => each.is_for(address, message)) else :blank)

  claim if peer.is_running() or message.is_knock() { peer.is_due(message, label) }

  if message.ticket_of_label(address) is some(ticket) { a_held_ticket_is_issued(world, ticket) }

  prove every ticket: Ticket {
    if peer.is_running()
        and ticket.issuer() == address
        and message.holds(address, ticket) + label.holds(ticket) > 0 {
      peer.issues(ticket) > 0
    }
  } by {
    a_held_ticket_is_issued(world, ticket)
  }
}
