// Terms for the claims that nothing is sent to a peer that has exited. None of this is compiled.
//
// A peer *issues* a ticket for each thing that it still expects to hear, and whoever is going to
// say it *holds* that ticket: another peer, or a message. Calls move tickets around, and make or
// cancel them only in pairs, so in a whole ring as many are held as issued. A peer that has exited
// issues none, so nobody holds one of its tickets, and there's nothing left to say to it.

part of ring

// Each Text is an address.
internal spec type Ticket =
  | admission(Text)  // This newcomer expects an arc or a refusal.
  | reservation(Text)  // This peer has reserved its link, and expects its predecessor's arc.
  | route(Text)  // This peer expects errands on a route or a shortcut, until that's closed.
  | reply(Text)  // This peer expects an `offer` or a `withdraw`. A `decline` stands for both.
  | receipt(Text)  // This peer expects a receipt.
  | link(Text, Text)  // The first peer expects a grant from the second, or to be relinked from it.
  | giving(Parties)  // The giver expects the peer before the arc to close its route.
  | taking(Text, Text, Key?)  // The same of a taker and its giver. The rest is as in Parties.
  | relink(Text, Text)  // A label expects this message, from the first peer to the second.
  | close(Text)  // A label expects this message, to this peer.
  | tag(Text, Tag, Key)  // This peer's user, and not the peer, expects this very receipt.
  // Nobody issues this one. Each errand or request for a link holds one for the peer that it's
  // going to, which then keeps it, and its sender is one short.
  | traffic(Text)
  // Nor this one. A leaver that has sent its arc keeps its identifier, and whoever has that arc is
  // one short until it hears that the leaver is cleared.
  | identifier(Key)

// Whether a holder can be short of this kind of ticket.
internal spec fn Ticket.can_be_owed(self) -> Bool { self is :traffic(_) | :identifier(_) }

// Who takes part in a handover. `leaver` is the giver's identifier, unless this is a join.
internal spec data Parties { giver: Text, taker: Text, predecessor: Text, leaver: Key? }

// A `relink` or a `close` doesn't say which handover it's part of. So a proof keeps a label for
// each one that's on its way, and the label holds the tickets that depend on that.
internal spec type Label =
  | blank
  | relink(Parties)
  | close_to_giver(Parties)
  | close_to_taker(Parties)

spec fn Parties.of(giver: Node, taker: Text, predecessor: Node, through: Key) -> Parties {
  leaver: Key? = if through == giver.id { through } else { none }
  Parties { giver: giver.address, taker, predecessor: predecessor.address, leaver }
}

spec fn Peer.parties_to(self, handover: Handover) -> Parties {
  Parties.of(@me, handover.taker.address, handover.predecessor, handover.through)
}

// The identifier of the leaver whose arc a settling peer has acquired, or none after its own join.
spec fn Peer.leaver(self) -> Key? {
  if @old_route.predecessor is some(node) and node.id != @me.id { node.id } else { none }
}

// Each function below counts the tickets that are equal to `ticket`.
spec fn Ticket.among(self, other: Ticket) -> Int {
  if self == other { 1 } else { 0 }
}

spec fn of_traffic(address: Text, count: Int, ticket: Ticket) -> Int {
  if ticket == :traffic(address) { count } else { 0 }
}

spec fn of_newcomer(address: Text, ticket: Ticket) -> Int {
  ticket.among(:admission(address)) + ticket.among(:route(address))
}

// The target of a lookup either offers a shortcut and later withdraws it, or declines.
spec fn of_lookup(asker: Text, ticket: Ticket) -> Int { 2 * ticket.among(:reply(asker)) }

spec fn of_offer(holder: Text, target: Text, ticket: Ticket) -> Int {
  ticket.among(:reply(holder)) + ticket.among(:route(target))
}

spec fn of_receipt(submitter: Text, tag: Tag, key: Key, ticket: Ticket) -> Int {
  ticket.among(:receipt(submitter)) + ticket.among(:tag(submitter, tag, key))
}

spec fn of_leaver(leaver: Key?, ticket: Ticket) -> Int {
  if leaver is some(id) { ticket.among(:identifier(id)) } else { 0 }
}

// What the last `close` of a handover brings to its taker, given the predecessor's successor.
spec fn Parties.for_taker(self, successor: Text, ticket: Ticket) -> Int {
  ticket.among(:taking(@taker, @predecessor, @leaver))
    + ticket.among(:link(@predecessor, successor))
}

// A newcomer's giver is its successor from then on.
spec fn Parties.for_giver(self, ticket: Ticket) -> Int {
  if @leaver is none { ticket.among(:link(@taker, @giver)) } else { 0 }
}

internal spec fn Label.holds(self, ticket: Ticket) -> Int {
  match self {
    :blank => 0
    :relink(it) => ticket.among(:giving(it)) + it.for_giver(ticket) + it.for_taker(it.giver, ticket)
    :close_to_giver(it) =>
      ticket.among(:giving(it)) + it.for_giver(ticket) + it.for_taker(it.taker, ticket)
    :close_to_taker(it) => it.for_taker(it.taker, ticket) + of_leaver(it.leaver, ticket)
  }
}

internal spec fn Label.issues(self, ticket: Ticket) -> Int {
  match self {
    :blank => 0
    :relink(it) => ticket.among(:relink(it.taker, it.predecessor))
    :close_to_giver(it) => ticket.among(:close(it.giver))
    :close_to_taker(it) => ticket.among(:close(it.taker))
  }
}

internal spec fn Label.balance(self, ticket: Ticket) -> Int { @holds(ticket) - @issues(ticket) }

spec fn Errand.holds(self, ticket: Ticket) -> Int {
  match self {
    :request(_, _) => 0
    :join(newcomer) => of_newcomer(newcomer.address, ticket)
    :lookup(_, asker) => of_lookup(asker.address, ticket)
    :tagged(key, _, tag, submitter) => of_receipt(submitter, tag, key, ticket)
  }
}

spec fn Turn.holds(self, ticket: Ticket) -> Int {
  if self is :admit(newcomer) { of_newcomer(newcomer.address, ticket) } else { 0 }
}

// For a message that's on its way to the address `to`.
internal spec fn Message.holds(self, to: Text, ticket: Ticket) -> Int {
  claim if not ticket.can_be_owed() { result >= 0 }

  from = @from.address
  match @body {
    :knock => of_newcomer(from, ticket)
    :refuse(_) => of_newcomer(to, ticket)
    :route(errand) | :straggler(errand) | :shortcut(errand) =>
      errand.holds(ticket) + ticket.among(:traffic(to))
    :reserve => ticket.among(:traffic(to))
    :grant => ticket.among(:link(to, from)) + ticket.among(:reservation(from))
    :handover(predecessor, through, _) => Parties.of(@from, to, predecessor, through).holds(ticket)
    :relink => ticket.among(:relink(from, to)) + ticket.among(:route(from))
    :close(total) =>
      ticket.among(:close(to)) + ticket.among(:route(to)) - of_traffic(to, total, ticket)
    :offer => of_offer(to, from, ticket)
    :decline => of_lookup(to, ticket)
    :drop(total) => ticket.among(:route(to)) - of_traffic(to, total, ticket)
    :withdraw => ticket.among(:reply(to))
    :receipt(tag, key) => of_receipt(to, tag, key, ticket)
  }
}

// For the message that has the arc.
spec fn Parties.holds(self, ticket: Ticket) -> Int {
  ticket.among(:giving(self)) + ticket.among(:link(@predecessor, @giver)) + match @leaver {
    some(id) => ticket.among(:reservation(@taker)) - ticket.among(:identifier(id))
    none => ticket.among(:admission(@taker)) + ticket.among(:route(@giver))
  }
}

// For an event of the peer at the address `me`.
internal spec fn Event.holds(self, me: Text, ticket: Ticket) -> Int {
  match self {
    :send(to, message) => message.holds(to, ticket)
    :receipt(tag, key, _) => ticket.among(:tag(me, tag, key))
    else => 0
  }
}

spec fn Shortcut.holds(self, ticket: Ticket) -> Int {
  ticket.among(:route(@target.address)) - of_traffic(@target.address, @sent, ticket)
}

spec fn Held.holds(self, ticket: Ticket) -> Int {
  claim if not ticket.can_be_owed() { result >= 0 }

  @shortcuts.sum(shortcut => shortcut.holds(ticket))
}

spec fn Offered.holds(self, me: Text, ticket: Ticket) -> Int {
  if ticket is :reply(holder) { @holders.count(holder) } else { -of_traffic(me, @overdue, ticket) }
}

spec fn Peer.issues_for_shortcuts(self, ticket: Ticket) -> Int {
  if ticket == :route(@me.address) { return @offered.holders.total() + @offered.withdrawn.total() }
  if ticket != :reply(@me.address) { return 0 }
  @held.shortcuts.size + @held.dropped.total() + match @refreshing {
    some(refresh) => if refresh.is_withdrawn { 1 } else { 2 }
    none => 0
  }
}

internal spec fn Peer.issues(self, ticket: Ticket) -> Int {
  claim result >= 0
  claim if result > 0 { @is_running() and ticket.issuer() == @me.address }

  me = @me.address
  if @phase is :gone { return 0 }
  if @phase is :knocking { return of_newcomer(me, ticket) }
  if ticket == :receipt(me) { return @receipts_due }

  is_open = @old_route.total is none
  incoming = if @has_released_all() { 0 } else { ticket.among(:route(me)) }
  outgoing = if @departure is :granted {
    0
  } else {
    ticket.among(:link(me, @outgoing.node.address))
  }

  incoming + outgoing + @issues_for_shortcuts(ticket) + match @phase {
    :reserved_for_predecessor => ticket.among(:reservation(me))
    :packing(_) => ticket.among(:route(me))
    :forwarding(handover) if is_open =>
      ticket.among(:route(me)) + ticket.among(:giving(@parties_to(handover)))
    :settling if is_open =>
      ticket.among(:route(me)) + ticket.among(:taking(me, @incoming.node.address, @leaver()))
    else => 0
  }
}

// What a peer holds for its links and its handover.
spec fn Peer.holds_for_links(self, ticket: Ticket) -> Int {
  claim if not ticket.can_be_owed() { result >= 0 }

  me = @me.address
  heard = of_traffic(me, @incoming.count + @old_route.arrived - (@old_route.total else 0), ticket)
  if not @is_in_ring() { return heard }

  next = @outgoing.node.address
  outgoing = ticket.among(:route(next)) - of_traffic(next, @outgoing.count, ticket)
  has_grant = @departure is :granted and not (@phase is :forwarding(_) and @has_released_all())
  grant = if has_grant { ticket.among(:reservation(next)) } else { 0 }
  is_closed = @old_route.total is not none
  incoming = ticket.among(:link(@incoming.node.address, me))
  heard + outgoing + grant + match @phase {
    :idle | :reserved_for_self => incoming
    :settling => if is_closed { incoming } else { -of_leaver(@leaver(), ticket) }
    :packing(handover) => {
      it = @parties_to(handover)
      join = if it.leaver is none {
        of_newcomer(it.taker, ticket) + ticket.among(:route(me))
      } else {
        0
      }

      join + ticket.among(:link(it.predecessor, me)) - of_traffic(it.taker, @forwarded, ticket)
    }
    :forwarding(handover) => {
      it = @parties_to(handover)
      join = if it.leaver is none { ticket.among(:route(it.taker)) } else { 0 }
      closed = if is_closed { it.for_giver(ticket) + it.for_taker(it.taker, ticket) } else { 0 }
      join + closed + of_leaver(it.leaver, ticket) - of_traffic(it.taker, @forwarded, ticket)
    }
    else => 0
  }
}

internal spec fn Peer.holds(self, ticket: Ticket) -> Int {
  claim if not ticket.can_be_owed() { result >= 0 }

  @holds_for_links(ticket)
    + @held.holds(ticket)
    + @offered.holds(@me.address, ticket)
    + @turns.items().sum(turn => turn.holds(ticket))
    + @waiting.sum(errand => errand.holds(ticket))
    + @events.items().sum(event => event.holds(@me.address, ticket))
}

internal spec fn Peer.balance(self, ticket: Ticket) -> Int { @holds(ticket) - @issues(ticket) }

// Whether this peer has issued the tickets that it needs to cancel for this message and its label.
internal spec fn Peer.is_due(self, message: Message<Request, Cargo>, label: Label) -> Bool {
  me = @me.address
  match (message.body, label) {
    (:handover(predecessor, through, _), :blank) => @is_due_arc(message.from, predecessor, through)
    (:relink, :relink(it)) => it.taker == message.from.address
      and it.predecessor == me
      and @issues(:link(me, it.giver)) > 0
      and (it.giver != me or @issues(:giving(it)) > 0)
    (:close(_), :close_to_giver(it)) => it.giver == me and @issues(:giving(it)) > 0
    (:close(_), :close_to_taker(it)) =>
      it.taker == me and @issues(:taking(me, it.predecessor, it.leaver)) > 0
    (:relink | :close(_), _) => false
    else => label is :blank
  }
}

spec fn Peer.is_due_arc(self, giver: Node, predecessor: Node, through: Key) -> Bool {
  me = @me.address
  (giver.address != me or @issues(:giving(Parties.of(giver, me, predecessor, through))) > 0)
    and (through != giver.id or @issues(:reservation(me)) > 0)
    and (predecessor != @me or @issues(:link(me, giver.address)) > 0)
}

// The label of the `relink` or the `close` that this peer sends in answer to a message.
internal spec fn Peer.label_of_answer(
  self,
  message: Message<Request, Cargo>,
  label: Label,
) -> Label {
  match (message.body, label) {
    (:handover(predecessor, through, _), _) => @label_after_arc(message.from, predecessor, through)
    (:relink, :relink(it)) if @outgoing.node != @me => :close_to_giver(it)
    else => :blank
  }
}

spec fn Peer.label_after_arc(self, giver: Node, predecessor: Node, through: Key) -> Label {
  it = Parties.of(giver, @me.address, predecessor, through)
  if predecessor == @me { :close_to_giver(it) } else { :relink(it) }
}

// The label of the `close` that this peer has sent if it has finished giving an arc since then.
internal spec fn Peer.label_of_finish(self, was: Peer<Request, Cargo>) -> Label {
  if was.phase is :forwarding(handover) and @phase is not :forwarding(_) {
    :close_to_taker(was.parties_to(handover))
  } else {
    :blank
  }
}

// Whether no ticket has been made or lost since then.
internal spec fn Peer.balances_with(self, was: Peer<Request, Cargo>) -> Bool {
  every ticket: Ticket {
    @balance(ticket) + @label_of_finish(was).balance(ticket) == was.balance(ticket)
  }
}
