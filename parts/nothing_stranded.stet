// Terms for the claims that nothing is stranded at a peer, either while it runs or when it exits.
// None of this is compiled.
//
// The first three are a peer's invariants. Each includes the one before, and a claim assumes the
// weakest that it needs.

part of ring

// Each newcomer that's waiting for a turn belongs inside this peer's arc.
internal spec fn Peer.strands_no_newcomer(self) -> Bool {
  every turn in @turns.items() {
    if turn is :admit(newcomer) { @owns(newcomer.id) and newcomer.id != @me.id }
  }
}

// Turns and errands only wait where something will come for them. Every call keeps this true,
// whatever messages a peer is given.
internal spec fn Peer.strands_nothing(self) -> Bool {
  claim if result and @has_cleared_event() { @is_cleared() }
  claim if result and @is_cleared() { @holds_nothing() }

  has_arc = @is_in_ring() and not @has_released_all()
  needs_turn = has_arc and @departure is :queued | :granted
  @strands_no_newcomer()
    and @turns_to_leave() == (if needs_turn { 1 } else { 0 })
    and (has_arc or @turns.items().is_empty())
    and (not @has_released_all() or @departure is :granted)
    and (@phase is not :knocking or @departure is :staying)
    and (@waiting.is_empty() or @awaits_arc() or (@phase is :gone and not @is_cleared()))
    and (not @has_cleared_event() or @is_cleared())
    and (@is_in_ring()
      or (@is_done_with_shortcuts() and not @is_refreshing() and @receipts_due == 0))
    and (@departure is :staying or @has_ended_its_shortcuts())
}

// This one only stays true while the peer gets just the messages that are due to it.
internal spec fn Peer.strands_nothing_and_links_fit(self) -> Bool {
  @strands_nothing() and @links_fit()
}

// Whether the peer's links, and the counts on its routes, fit its phase.
spec fn Peer.links_fit(self) -> Bool {
  @incoming.count >= 0
    and @old_route.arrived >= 0
    and (@phase is not :knocking or @incoming.node == @me)
    and (@phase is not :settling or @owns(@leaver() else @me.id))
    and (@is_draining() or @old_route.total is none)
    and match @handover() {
      some(handover) => handover.taker
        == if @has_released_all() { @outgoing.node } else { @incoming.node }
      none => @forwarded == 0
    }
}

// Whether the peer has finished leaving. A newcomer that was refused is gone, but never left.
internal spec fn Peer.is_cleared(self) -> Bool { @phase is :gone and @departure is :granted }

internal spec fn Peer.has_cleared_event(self) -> Bool {
  any event in @events.items() { event is :cleared }
}

// Whether the peer has no arc, even one that it has released, and no shortcut or refresh, and
// nothing waits at it or is due to it.
internal spec fn Peer.holds_nothing(self) -> Bool {
  @arc() is none
    and @handover() is none
    and @turns.items().is_empty()
    and @waiting.is_empty()
    and @is_done_with_shortcuts()
    and not @is_refreshing()
    and @receipts_due == 0
}

// Whether the peer hasn't begun to leave, given up its whole arc or been cleared.
spec fn Peer.is_staying(self) -> Bool {
  @departure is :staying and not @has_released_all() and not @has_cleared_event()
}

spec fn Peer.has_ended_its_shortcuts(self) -> Bool {
  @held.shortcuts.is_empty() and @offered.holders.total() == 0
}

spec fn Peer.turns_to_leave(self) -> Int { @turns.items().count(turn => turn is :leave) }
