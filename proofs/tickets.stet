// What proofs/addressed_world.stet needs to know about one peer's tickets. No program that uses the
// package runs any of this.

part of ring

// Whether the peer is joining or in the ring, and so has to keep its address.
internal fn Peer.runs_at(self, address: Str) -> Bool {
  @phase is not :gone and @me.address == address
}

internal spec fn Peer.is_running(self) -> Bool { @phase is not :gone }

internal spec fn Peer.unread_events(self) -> [Event<Request, Cargo>] { @events.items() }

// Whether the peer names this address as a next hop or a shortcut, or has a message for it that
// isn't a knock.
internal spec fn Peer.routes_to(self, address: Text) -> Bool {
  (@successor() is some(node) and node.address == address)
    or (any shortcut in @held.shortcuts { shortcut.target.address == address })
    or (any key: Key {
      @next_hop(key) is some(:successor(node) | :handover(node) | :shortcut(node))
        and node.address == address
    })
    or (any event in @events.items() {
      event is :send(to, message) and to == address and not message.is_knock()
    })
}

// The address of the peer that issues a ticket, if a peer does.
internal spec fn Ticket.issuer(self) -> Text? {
  match self {
    :admission(address) | :reservation(address) | :route(address) | :reply(address) => address
    :link(address, _) | :taking(address, _, _) | :receipt(address) => address
    :giving(it) => it.giver
    :relink(_, _) | :close(_) | :tag(_, _, _) | :traffic(_) | :identifier(_) => none
  }
}

// The ticket that a message's label issues, if it needs a label.
internal spec fn Message.ticket_of_label(self, to: Text) -> Ticket? {
  claim if result is some(ticket) {
    @holds(to, ticket) > 0 and ticket is :relink(_, _) | :close(_)
  }

  match @body {
    :relink => :relink(@from.address, to)
    :close(_) => :close(to)
    else => none
  }
}

internal spec fn Label.is_for<Request: Owned, Cargo: Owned>(
  self,
  to: Text,
  message: Message<Request, Cargo>,
) -> Bool {
  message.ticket_of_label(to) is some(ticket) and @issues(ticket) > 0
}

// A ticket that a message holds, and that shows that its receiver still expects it.
internal spec fn Message.ticket_of_receiver(self, to: Text) -> Ticket? {
  claim (result is none) == @is_knock()
  claim if result is some(ticket) {
    @holds(to, ticket) > 0
      and (ticket.issuer() == to or ticket == :traffic(to) or ticket == :relink(@from.address, to))
  }

  match @body {
    :knock => none
    :refuse(_) => :admission(to)
    :route(_) | :straggler(_) | :shortcut(_) | :reserve => :traffic(to)
    :grant => :link(to, @from.address)
    :handover(_, through, _) => if through == @from.id { :reservation(to) } else { :admission(to) }
    :relink => :relink(@from.address, to)
    :close(_) | :drop(_) => :route(to)
    :offer | :decline | :withdraw => :reply(to)
    :receipt(_, _) => :receipt(to)
  }
}

// A peer is only short of traffic to an address while it holds a route there.
internal proof fn Peer.counts_its_traffic(self, address: Text) {
  require @strands_nothing_and_links_fit()
    and @holds(:route(address)) <= 0
    and not @runs_at(address)
  claim @holds(:traffic(address)) >= 0
  claim every event in @events.items() {
    @holds(:traffic(address)) >= event.holds(@me.address, :traffic(address))
  }

  no_item_is_above_the_sum(@held.shortcuts, shortcut => shortcut.holds(:route(address)))
  no_item_is_above_the_sum(@held.shortcuts, shortcut => shortcut.holds(:traffic(address)))
  no_item_is_above_the_sum(@events.items(), event => event.holds(@me.address, :route(address)))
  no_item_is_above_the_sum(@events.items(), event => event.holds(@me.address, :traffic(address)))
}

internal proof fn Peer.holds_its_events(self, event: Event<Request, Cargo>) {
  require @events.items().has(event)
  claim every ticket: Ticket {
    if not ticket.can_be_owed() { @holds(ticket) >= event.holds(@me.address, ticket) }
  }
}

internal proof fn Peer.holds_its_routes(self, address: Text) {
  require @strands_nothing_and_links_fit() and @holds(:route(address)) <= 0
  require every event in @events.items() {
    if event is :send(to, message) and to == address { message.is_knock() }
  }

  claim not @routes_to(address)
}

// Whoever is short of an identifier has that key, and a member has one or the other for its own.
internal proof fn Peer.answers_for_its_id(self, id: Key) {
  require @strands_nothing_and_links_fit()
  claim @count(:key(id)) + @balance(:identifier(id))
    >= if @is_in_ring() and @me.id == id { 1 } else { 0 }

  sum_le(
    @events.items(),
    event => -event.holds(@me.address, :identifier(id)),
    event => event.count(:key(id)),
  )
}
