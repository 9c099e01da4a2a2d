// Terms for the claim that a peer leaves nothing behind when it exits. None of this is compiled.

part of ring

// Whether the peer has finished leaving. A newcomer that was refused is gone, but never left.
internal spec fn Peer.is_cleared(self) -> Bool { @phase is :gone and @departure is :granted }

internal spec fn Peer.has_cleared_event(self) -> Bool {
  any event in @events.items() { event is :cleared }
}

// Whether the peer has no arc, even one that it has released, and no shortcut or refresh, and
// nothing waits at it or is due to it.
internal spec fn Peer.holds_nothing(self) -> Bool {
  @arc() is none
    and @handover() is none
    and @turns.items().is_empty()
    and @waiting.is_empty()
    and @is_done_with_shortcuts()
    and @receipts_due == 0
}

// Whether the peer hasn't begun to leave, given up its whole arc or been cleared.
spec fn Peer.is_staying(self) -> Bool {
  @departure is :staying and not @has_released_all() and not @has_cleared_event()
}

spec fn Peer.has_ended_its_shortcuts(self) -> Bool {
  @held.shortcuts.is_empty() and @offered.holders.total() == 0
}

spec fn Peer.gains_no_shortcut_as_leaver(self, was: Peer<Request, Cargo>) -> Bool {
  if @departure is not :staying and was.has_ended_its_shortcuts() { @has_ended_its_shortcuts() }
}

spec fn Peer.turns_to_leave(self) -> Int { @turns.items().count(turn => turn is :leave) }

// Turns and errands only wait where something will come for them. Every call keeps this true,
// whatever messages a peer is given.
internal spec fn Peer.is_tidy(self) -> Bool {
  claim if result and @has_cleared_event() { @is_cleared() }
  claim if result and @is_cleared() { @holds_nothing() }

  has_arc = @is_in_ring() and not @has_released_all()
  needs_turn = has_arc and @departure is :queued | :granted
  @is_valid()
    and @turns_to_leave() == (if needs_turn { 1 } else { 0 })
    and (has_arc or @turns.items().is_empty())
    and (not @has_released_all() or @departure is :granted)
    and (@phase is not :knocking or @departure is :staying)
    and (@waiting.is_empty() or @awaits_arc() or (@phase is :gone and not @is_cleared()))
    and (not @has_cleared_event() or @is_cleared())
    and (@is_in_ring() or (@is_done_with_shortcuts() and @receipts_due == 0))
    and (@departure is :staying or @has_ended_its_shortcuts())
}
