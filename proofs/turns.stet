// The terms and lemmas that only the proofs in parts/turns.stet need. None of this is compiled.

part of ring

// Whether the same newcomers are waiting as then, unless a release has taken them in their order.
spec fn Peer.has_admitted_in_order(self, was: Peer<Request, Cargo>) -> Bool {
  if was.strands_no_newcomer() {
    if @phase is :packing(_) {
      @keeps_order_of(was) and @admits_oldest_of(was)
    } else {
      @admissions() == was.admissions()
    }
  }
}

// Each turn that leaves the link free makes this less, since a leave only goes back in line behind
// a newcomer, which is then closer to the front.
spec fn Line.backlog(self) -> (Int, Int) {
  (@items().size, @items().find_where(turn => turn is :admit(_)) else 0)
}

proof fn Peer.would_admit_all_in_line(self) {
  claim if @strands_no_newcomer() {
    @admissions().filter(turn => @would_admit(turn)) == @admissions()
  }

  if @strands_no_newcomer() { filter_all(@admissions(), turn => @would_admit(turn)) }
}
