// Moves an arc from a giver to a taker. In a join, the newcomer takes from its successor. In a
// leave, the successor takes from the leaver. Both then go the same way:
//
// 1. The giver releases the arc, and from then on forwards the arc's errands to the taker.
// 2. It sends the `handover`, and the taker then owns the arc.
// 3. The taker has the peer before the arc `relink` to it.
// 4. That peer closes its route to the giver.
// 5. Once that has drained, the giver closes its route to the taker. A leaver first waits for its
//    shortcuts, its refresh and its receipts too, and can then exit.
// 6. Once that has drained too, the taker is done.

part of ring

// An arc that's being given away. It starts after `predecessor`.
type Handover { taker: Node, predecessor: Node, through: Key }

// The receiving end of the route that a handover retires: the link from the peer's predecessor
// until then, and at a taker, the giver's stragglers. The sender says the total as it closes it.
type OldRoute { predecessor: Node? = none, arrived: Int = 0, total: Int? = none }

// What a peer is waiting for, before it can finish its side of a handover.
type Wait = old_route | shortcuts | refresh | receipts | nothing

fn Handover.arc(self) -> Arc { Arc { after: @predecessor.id, through: @through } }

fn OldRoute.has_drained(self) -> Bool { @total == @arrived }

fn Peer.handover(self) -> read Handover? {
  match @phase {
    :packing(handover) | :forwarding(handover) => handover
    else => none
  }
}

// The peer that this one is handing a key over to, if the key is in the arc that it released.
spec fn Peer.taker_of(self, key: Key) -> Node? {
  (:packing(handover) | :forwarding(handover)) = @phase else return none
  if Arc { after: handover.predecessor.id, through: handover.through }.has(key) {
    handover.taker
  } else {
    none
  }
}

fn Peer.has_released_all(self) -> Bool { @handover()?.through == @me.id }

// Gives up the start of this peer's arc to a newcomer, or all of it to the successor.
fn Peer.release(edit self, through: Key, take taker: Node) {
  spec is_fit = (old self).owns(through) and (through == old @me.id or through == (old taker).id)

  // The keys that follow the arc to its taker are just those that this peer stops owning.
  claim if is_fit {
    every key: Key {
      if (old self).owns(key) and not @owns(key) {
        @taker_of(key) == old taker
      } else {
        @taker_of(key) is none
      }
    }
  }

  claim @phase == :packing(Handover { taker: old taker, predecessor: old @incoming.node, through })
  claim if is_fit { @carries_on_from(old self) }
  claim if is_fit and (old self).phase is :idle { @has_same_tokens(old self) }
  claim @turns_to_leave() == (old self).turns_to_leave()
  claim if is_fit
      and (old self).phase is :idle
      and (old self).strands_nothing()
      and through != @me.id {
    @strands_nothing() and if (old self).links_fit() { @links_fit() }
  }

  // The newcomers that stay in line are just those that still belong here, in their order.
  claim if is_fit and (old self).strands_no_newcomer() {
    @strands_no_newcomer()
      and @admissions() == (old self).admissions().filter(turn => @would_admit(turn))
  }

  claim if (old self).phase is :idle and (old self).links_fit() {
    every ticket: Ticket {
      turn = if through == @me.id { 0 } else { of_newcomer((old taker).address, ticket) }
      @balance(ticket) == (old self).balance(ticket) + turn
    }
  }

  predecessor = @retire_incoming(if through == @me.id { @me } else { taker })
  handover = Handover { taker, predecessor, through }
  @events.push_back(:released(handover.arc(), taker))
  @phase = :packing(handover)
  prove if is_fit and (old self).strands_no_newcomer() { @would_admit_just_beyond(through) }
  @redirect_turns(through)
}

// Makes the incoming link part of the old route, and returns the peer that it came from.
fn Peer.retire_incoming(edit self, take new_predecessor: Node) -> Node {
  Link { node, count } = replace(edit @incoming, Link { node: new_predecessor })
  @old_route.predecessor = node
  @old_route.arrived += count
  node
}

fn Peer.awaits_arc(self) -> Bool { @phase is :knocking | :reserved_for_predecessor }

// An arc has to end at a newcomer, or else just where the taker's own arc starts.
fn Peer.can_acquire(self, giver: Node, predecessor: Node, through: Key) -> Bool {
  match @phase {
    :knocking => through == @me.id and predecessor.id != @me.id
    :reserved_for_predecessor => giver == @incoming.node
      and through == giver.id
      and Arc { after: predecessor.id, through: @me.id }.can_split_at(through)
    else => false
  }
}

fn Peer.acquire(edit self, giver: Node, predecessor: Node, through: Key, take cargo: Cargo) {
  proved require @can_acquire(giver, predecessor, through)
  claim if (old self).strands_no_newcomer() { @strands_no_newcomer() }
  claim every token: Token<Request> {
    @count(token) == (old self).count(token) + count_in_arc(predecessor.id, through, token)
  }

  claim if (old self).strands_nothing() { @strands_nothing() }
  claim if (old self).strands_nothing() and (old self).is_staying() { @is_staying() }
  claim @carries_on_from(old self)
  claim @phase is :settling and (old self).admissions().is_prefix_of(@admissions())
  claim if (old self).strands_nothing_and_links_fit()
      and (old self).is_due_arc(giver, predecessor, through) {
    @links_fit() and every ticket: Ticket {
      @balance(ticket) + (old self).label_after_arc(giver, predecessor, through).balance(ticket)
        == (old self).balance(ticket)
          + Parties.of(giver, @me.address, predecessor, through).holds(ticket)
    }
  }

  @events.push_back(:acquired(Arc { after: predecessor.id, through }, giver, cargo))
  if @phase is :knocking {
    @outgoing = Link { node: giver }
    @events.push_back(:joined)
  }

  @phase = :settling
  _ = @retire_incoming(predecessor)

  // This peer now has what the label of a `relink` would hold, and hasn't sent one yet.
  prove if (old self).strands_nothing_and_links_fit()
      and (old self).is_due_arc(giver, predecessor, through) {
    it = Parties.of(giver, @me.address, predecessor, through)
    every ticket: Ticket {
      @balance(ticket) + Label.relink(it).holds(ticket) + ticket.among(:route(@me.address))
        == (old self).balance(ticket) + it.holds(ticket)
    }
  }

  if predecessor == @me { @relink(predecessor) } else { @send(predecessor.address, :relink) }
  prove if (old self).strands_nothing_and_links_fit()
      and (old self).is_due_arc(giver, predecessor, through) {
    every ticket: Ticket {
      @balance(ticket) + (old self).label_after_arc(giver, predecessor, through).balance(ticket)
        == (old self).balance(ticket)
          + Parties.of(giver, @me.address, predecessor, through).holds(ticket)
    }
  }

  prove @carries_on_from(old self)
  @dispatch_waiting()
}

// Carries out the errands that got here ahead of their arc.
fn Peer.dispatch_waiting(edit self) {
  proved require @phase is :settling
  claim @has_only_run_errands(Peer { ..old self, waiting: [] })
  claim if (old self).strands_no_newcomer() { @strands_no_newcomer() }
  claim @has_same_tokens(old self) and @balances_with(old self)
  claim (old self).admissions().is_prefix_of(@admissions())
  claim @turns_to_leave() == (old self).turns_to_leave()

  for errand in take replace(edit @waiting, []) { @dispatch(errand) }
}

// A peer that was alone only gets a successor by handing it an arc. A leaver that has its
// successor's link keeps that successor.
fn Peer.can_relink(self) -> Bool {
  if @outgoing.node == @me { return @phase is :forwarding(_) }
  @is_in_ring() and @departure is not :granted
}

// Switches to a new successor, and closes the route to the old one.
fn Peer.relink(edit self, take successor: Node) {
  spec me = (old self).me.address
  spec from = (old self).outgoing.node.address
  spec to = (old successor).address
  claim @admissions() == (old self).admissions()
  claim @turns_to_leave()
    == (old self).turns_to_leave() + if old @departure is :asking { 1 } else { 0 }
  claim if @is_in_ring() and @departure is not :granted and old @outgoing.node != @me {
    every ticket: Ticket {
      @balance(ticket) + ticket.among(:link(me, to))
        == (old self).balance(ticket)
          + ticket.among(:link(me, from))
          + ticket.among(:route(to))
          + ticket.among(:close(from))
    }
  }

  Link { node, count } = replace(edit @outgoing, Link { node: successor })
  if node == @me { @old_route.total = count } else { @send(node.address, :close(count)) }

  // The old successor forgets a request for its link, and the new one may come at another place in
  // the order of reservations. So the leave starts again.
  if @departure is :asking { @resume_leave(:queued) }
}

fn Peer.is_draining(self) -> Bool { @phase is :forwarding(_) | :settling }

fn Peer.can_close_old_route(self, total: Int) -> Bool {
  @is_draining() and @old_route.total is none and total >= @old_route.arrived
}

// Returns none unless this peer has sent or acquired an arc, and has that handover to finish.
fn Peer.handover_waits_for(self) -> Wait? {
  match @phase {
    :forwarding(_) if @has_released_all() => @leaver_waits_for()
    // A newcomer's giver and a taker both stay in the ring, so anything else can reach them later.
    :forwarding(_) | :settling => if @old_route.has_drained() { :nothing } else { :old_route }
    else => none
  }
}

// A leaver waits for all that could still be sent to it. Receipts come last here, so that
// `submit_tagged` can tell when they're all that's left.
fn Peer.leaver_waits_for(self) -> Wait {
  if not @old_route.has_drained() { return :old_route }
  if not @is_done_with_shortcuts() { return :shortcuts }
  if @is_refreshing() { return :refresh }
  if @receipts_due > 0 { :receipts } else { :nothing }
}

// Frees the peer's link for the next change. A taker has no more to do. A giver can have no more
// stragglers, so it closes its route to the taker, and a leaver is then cleared.
fn Peer.finish_handover(edit self) {
  claim if (old self).is_draining() { @carries_on_from(old self) }
  claim if (old self).strands_nothing_and_links_fit()
      and (old self).handover_waits_for() == :nothing {
    @balances_with(old self)
  }

  @old_route = OldRoute {}
  :forwarding(handover) = replace(edit @phase, :idle) else return
  stragglers = replace(edit @forwarded, 0)
  if handover.through != @me.id { return @send(handover.taker.address, :close(stragglers)) }

  // A leaver's taker is its successor, so the link between them ends too.
  @send(handover.taker.address, :close(stragglers + @outgoing.count))
  @phase = :gone
  @events.push_back(:cleared)
}
