// Terms for the claims that a call changes no more than it should. None of this is compiled.

part of ring

// Whether each invariant that held then still does, along with the rules that depend on it.
spec fn Peer.keeps_invariants_of(self, was: Peer<Request, Cargo>) -> Bool {
  (if was.strands_no_newcomer() {
    @strands_no_newcomer() and @has_same_tokens(was) and @carries_on_from(was)
  })
    and (if was.strands_nothing() {
      @strands_nothing() and if was.is_staying() { @is_staying() }
    })
    and (if was.strands_nothing_and_links_fit() { @links_fit() and @balances_with(was) })
}
