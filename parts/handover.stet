// Moves an arc from a giver to a taker. In a join, the newcomer takes from its successor.
//
// 1. The giver releases the arc, and from then on forwards the arc's errands to the taker.
// 2. It sends the `handover`, and the taker then owns the arc.
// 3. The taker has the peer before the arc `relink` to it.
// 4. That peer closes its route to the giver.
// 5. Once that has drained, the giver closes its route to the taker.
// 6. Once that has drained too, the taker is done.

part of ring

// An arc that's being given away. It starts after `predecessor`.
type Transfer { taker: Node, predecessor: Node, through: Key }

// The receiving end of the route that a handover retires. Its sender says the total as it closes
// it.
type OldRoute { arrived: Int = 0, total: Int? = none }

fn Transfer.arc(self) -> Arc { Arc { after: @predecessor.id, through: @through } }

fn OldRoute.has_drained(self) -> Bool { @total == @arrived }

fn Peer.transfer(self) -> read Transfer? {
  match @phase {
    :packing(transfer) | :forwarding(transfer) => transfer
    else => none
  }
}

// Gives up the start of this peer's arc.
fn Peer.release(edit self, through: Key, take taker: Node) {
  transfer = Transfer { taker, predecessor: @retire_incoming(taker), through }
  @events.push_back(:released(transfer.arc(), taker))
  @phase = :packing(transfer)
  @redirect_turns()
}

// Makes the incoming link part of the old route, and returns the peer that it came from.
fn Peer.retire_incoming(edit self, take new_predecessor: Node) -> Node {
  Link { node, count } = replace(edit @incoming, Link { node: new_predecessor })
  @old_route.arrived += count
  node
}

fn Peer.awaits_arc(self) -> Bool { @phase is :knocking }

fn Peer.can_acquire(self, predecessor: Node, through: Key) -> Bool {
  @phase is :knocking and through == @me.id and predecessor.id != @me.id
}

fn Peer.acquire(edit self, giver: Node, predecessor: Node, through: Key, take cargo: Cargo) {
  @events.push_back(:acquired(Arc { after: predecessor.id, through }, giver, cargo))
  @outgoing = Link { node: giver }
  @events.push_back(:joined)

  @phase = :settling
  _ = @retire_incoming(predecessor)
  @send(predecessor.address, :relink)
  for errand in take replace(edit @waiting, []) { @dispatch(errand) }
}

// Switches to a new successor, and closes the route to the old one.
fn Peer.relink(edit self, take successor: Node) {
  Link { node, count } = replace(edit @outgoing, Link { node: successor })
  if node == @me { @old_route.total = count } else { @send(node.address, :close(count)) }
}

fn Peer.can_close_old_route(self, total: Int) -> Bool {
  @phase is (:forwarding(_) | :settling)
    and @old_route.total is none
    and total >= @old_route.arrived
}

// The old route has drained, so there can be no more stragglers.
fn Peer.finish_handover(edit self) {
  @old_route = OldRoute {}
  if replace(edit @phase, :idle) is :forwarding(transfer) {
    @send(transfer.taker.address, :close(replace(edit @forwarded, 0)))
  }
}
