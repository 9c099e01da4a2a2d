// Terms for the claims that a call changes no more than it should. None of this is compiled.

part of ring

// Whether the peer has done no more since then than errands can make it do. Its neighbors, its arc
// and the progress of any join or leave are just as they were.
spec fn Peer.has_only_run_errands(self, was: Peer<Request, Cargo>) -> Bool {
  if @me != was.me { return false }
  expected = Peer {
    ..was,
    outgoing: Link { ..was.outgoing, count: @outgoing.count },
    forwarded: if was.handover() is none { was.forwarded } else { @forwarded },
    turns: @turns,
    held: @held,
    offered: @offered,
    refreshing: @refreshing,
    receipts_due: @receipts_due,
    events: @events,
  }

  identical(self, expected)
    and @has_cleared_event() == was.has_cleared_event()
    and (if @is_in_ring() { @carries_on_from(was) })
    and if @departure is not :staying and was.has_ended_its_shortcuts() {
      @has_ended_its_shortcuts()
    }
}

// Whether it has done less still, and only changed its shortcuts or its refresh, and said so.
spec fn Peer.has_only_changed_shortcuts(self, was: Peer<Request, Cargo>) -> Bool {
  expected = Peer {
    ..was,
    held: @held,
    offered: @offered,
    refreshing: @refreshing,
    events: @events,
  }

  identical(self, expected) and @has_only_run_errands(was) and @has_same_tokens(was)
}

// Whether each invariant that held then still does, along with the rules that depend on it.
spec fn Peer.keeps_invariants_of(self, was: Peer<Request, Cargo>) -> Bool {
  (if was.strands_no_newcomer() {
    @strands_no_newcomer() and @has_same_tokens(was) and @carries_on_from(was)
  })
    and (if was.strands_nothing() {
      @strands_nothing() and if was.is_staying() { @is_staying() }
    })
    and (if was.strands_nothing_and_links_fit() { @links_fit() and @balances_with(was) })
}
