// The terms and lemmas that only the proofs in parts/turns.stet need. None of this is compiled.

part of ring

// Whether the same newcomers are waiting as then, unless a release has taken them in their order.
spec fn Peer.has_admitted_in_order(self, was: Peer<Request, Cargo>) -> Bool {
  if was.strands_no_newcomer() {
    if @phase is :packing(_) {
      @keeps_order_of(was) and @admits_oldest_of(was)
    } else {
      @admissions() == was.admissions()
    }
  }
}

// Each turn that leaves the link free makes this less, since a leave only goes back in line behind
// a newcomer, which is then closer to the front.
spec fn Line.backlog(self) -> (Int, Int) {
  (@items().size, @items().find_where(turn => turn is :admit(_)) else 0)
}

proof fn Peer.would_admit_all_in_line(self) {
  claim if @strands_no_newcomer() {
    @admissions().filter(turn => @would_admit(turn)) == @admissions()
  }

  if @strands_no_newcomer() { filter_all(@admissions(), turn => @would_admit(turn)) }
}

// Whether the peer has every ticket that it had then, apart from those in these turns.
spec fn Peer.lacks_only_tickets_of(self, turns: [Turn], since: Peer<Request, Cargo>) -> Bool {
  every ticket: Ticket {
    @balance(ticket) + turns.sum(turn => turn.holds(ticket)) == since.balance(ticket)
  }
}

// What's known once a release has taken its turns out of the line, and done nothing with them yet.
proof fn Peer.has_split_line_of(self, was: Peer<Request, Cargo>, through: Key, removed: [Turn]) {
  spec line = was.turns.items()
  spec limit = rank_of(through, @me.id)

  require @me == was.me and identical(self, Peer { ..was, turns: @turns })
  require removed == line.filter(turn => turn.rank(@me.id) <= limit)
  require @turns.items() == line.filter(turn => turn.rank(@me.id) > limit)

  claim @lacks_only_tickets_of(removed, since: was)
  claim @turns_to_leave() + removed.count(turn => turn is :leave) == was.turns_to_leave()
  claim @has_kept_right_turns(through, since: was)
  claim if was.would_admit_just_beyond(through) {
    every turn in removed { not was.would_admit(turn) }
  }

  prove every ticket: Ticket {
    removed.sum(turn => turn.holds(ticket)) + @turns.items().sum(turn => turn.holds(ticket))
      == line.sum(turn => turn.holds(ticket))
  }

  prove if was.would_admit_just_beyond(through) {
    @admissions() == was.admissions().filter(turn => was.would_admit(turn))
  } by {
    filters_commute(line, turn => turn.rank(@me.id) > limit, turn => turn is :admit(_))
    filter_same(was.admissions(), turn => turn.rank(@me.id) > limit, turn => was.would_admit(turn))
  }
}
