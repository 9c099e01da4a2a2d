// Decides who may change the ring next. Each peer guards the link from its predecessor, and lets
// one change at a time reserve it. The others wait for their turns.
//
// A join splits one link, which the newcomer's successor guards. A leave merges two, the leaver's
// own and its successor's. If every leaver took its own first, a whole ring of them would wait for
// each other. So a leaver first takes the link whose guard has the lower identifier.

part of ring

// What a peer's incoming link is reserved for.
type Phase =
  | knocking                  // The peer is a newcomer that has no arc yet.
  | idle                      // The link isn't reserved.
  | reserved_for_self         // The peer wants to leave, and is waiting for its successor's link.
  | reserved_for_predecessor  // Its predecessor may leave, and will then hand over its arc.
  | packing(Handover)         // The peer has released an arc, and is waiting for its user's cargo.
  | forwarding(Handover)      // It has sent the arc, and its old route is draining.
  | settling                  // It has acquired an arc, and the route from the giver is draining.
  | gone

type Turn = admit(Node) | let_predecessor_leave | leave

// How far a peer has got with leaving.
type Departure =
  | staying
  | queued   // It's waiting for a turn.
  | asking   // It has asked for its successor's link.
  | granted  // It has its successor's link.

// The turns of the newcomers that are waiting here, oldest first.
spec fn Peer.admissions(self) -> [Turn] { @turns.items().filter(turn => turn is :admit(_)) }

spec fn Peer.would_admit(self, turn: Turn) -> Bool {
  turn is :admit(newcomer) and @owns(newcomer.id) and newcomer.id != @me.id
}

// Those that were waiting, and still belong in this peer's arc, are first in line, in their order.
spec fn Peer.keeps_order_of(self, was: Peer<Request, Cargo>) -> Bool {
  was.admissions().filter(turn => @would_admit(turn)).is_prefix_of(@admissions())
}

// If this peer has begun to admit a newcomer since then, it's the one that had waited longest.
spec fn Peer.admits_oldest_of(self, was: Peer<Request, Cargo>) -> Bool {
  if was.phase is not :packing(_) and @phase is :packing(handover) and handover.through != @me.id {
    was.admissions().is_empty() or was.admissions()[0] == :admit(handover.taker)
  }
}

fn Peer.answer_knock(edit self, take newcomer: Node) {
  // A member gives the newcomer a turn or passes its join on, unless it's a duplicate of this peer.
  spec asking = old newcomer
  claim if @is_in_ring() and not (asking.id == @me.id and @owns(asking.id)) {
    if @owns(asking.id) {
      @turns.items().last() == :admit(asking)
    } else {
      @events.items().last() is some(:send(_, message))
        and message.body is :route(:join(passed))
          | :straggler(:join(passed))
          | :shortcut(:join(passed))
        and passed == asking
    }
  }

  // A contact that's still joining could hold the knock, but then two newcomers that named each
  // other would wait forever.
  if not @is_in_ring() {
    return @send(newcomer.address, :refuse(:contact_not_in_ring))
  }

  @dispatch(:join(newcomer))
}

// This peer owns the newcomer's identifier, so it's the only member that could have the same one.
fn Peer.consider_newcomer(edit self, take newcomer: Node) {
  proved require @owns(newcomer.id)

  // Any other newcomer gets a turn, after all those that are waiting.
  claim if (old newcomer).id != @me.id {
    @turns.items() == (old @turns).items() + [:admit(old newcomer)]
      and identical(@events, old @events)
  }

  if newcomer.id == @me.id {
    @send(newcomer.address, :refuse(:duplicate_id))
  } else {
    @turns.push_back(:admit(newcomer))
  }
}

fn Peer.consider_leaver(edit self) {
  // A giver's old predecessor is about to be relinked, and will then ask its new successor.
  if @handover() is none { @turns.push_back(:let_predecessor_leave) }
}

// Ends the change that's under way if it's done, and then starts the next one if it can.
fn Peer.advance(edit self) {
  spec was = old self
  spec ends_leave = was.has_released_all() and was.handover_waits_for() == :nothing
  claim terminates
  claim @keeps_invariants_of(was)
  claim if was.strands_no_newcomer() { @keeps_order_of(was) and @admits_oldest_of(was) }
  claim @is_running() == (was.is_running() and not ends_leave)
  claim @is_in_ring() == (was.is_in_ring() and not ends_leave)

  if @handover_waits_for() == :nothing { @finish_handover() }
  if @phase is :idle { @take_turns() }
  proof @would_admit_all_in_line()
}

// Takes turns until one of them reserves the link.
fn Peer.take_turns(edit self) {
  proved require @phase is :idle
  claim terminates
  claim @is_in_ring() and not @is_draining()
  claim @keeps_invariants_of(old self) and @has_admitted_in_order(old self)

  while @phase is :idle and not @turns.is_empty() {
    decreases (if @phase is :idle { 1 } else { 0 }, @turns.backlog().0, @turns.backlog().1)

    @take_turn()
  }
}

// Starts the change that's first in line, if there is one.
fn Peer.take_turn(edit self) {
  spec was = old self
  proved require @phase is :idle
  claim @is_in_ring() and not @is_draining()
  claim @keeps_invariants_of(was)
  claim @has_admitted_in_order(was)
  claim if @phase is :idle and not was.turns.is_empty() { @turns.backlog() < was.turns.backlog() }

  turn = @turns.pop_front() else return
  prove every ticket: Ticket { @balance(ticket) + turn.holds(ticket) == was.balance(ticket) }
  prove if was.strands_nothing() and turn is :leave { @departure is :queued | :granted }
  prove if was.strands_no_newcomer() and turn is :admit(_) {
    @would_admit(turn) and was.admissions() == [turn] + @admissions()
  }

  prove if was.strands_no_newcomer() { @strands_no_newcomer() and @carries_on_from(was) }

  match take turn {
    :admit(newcomer) => @release(newcomer.id, newcomer)
    :let_predecessor_leave => {
      @phase = :reserved_for_predecessor
      @send(copy @incoming.node.address, :grant)
    }
    :leave => @try_to_leave()
  }
}

// It's this peer's own turn to use its incoming link.
fn Peer.try_to_leave(edit self) {
  // The leave is refused just when nobody else could take this peer's keys.
  spec was = old self
  spec is_last =
    was.outgoing.node == was.me and not was.turns.items().any(turn => turn is :admit(_))
  claim if was.departure is :queued {
    (@departure is :staying) == is_last
      and (@events.size > was.events.size and @events.items().last() is some(:leave_refused))
        == is_last
  }

  claim if was.phase is :idle and was.strands_no_newcomer() {
    @strands_no_newcomer()
      and @has_same_tokens(was)
      and if @phase is :packing(_) {
        @has_released_all()
      } else {
        @admissions() == was.admissions()
      }
  }

  claim if was.phase is :idle { @carries_on_from(was) }
  claim if was.phase is :idle and was.links_fit() and was.departure is :queued | :granted {
    @links_fit() and @balances_with(was)
  }

  if @departure is :granted {
    @release(@me.id, @outgoing.node)
  } else if @outgoing.node != @me {
    if @me.id < @outgoing.node.id { @phase = :reserved_for_self }
    @departure = :asking
    @send_clockwise(:reserve)
  } else if @turns.has_newcomer() {
    // The peer is alone, but a newcomer is waiting that can take its keys.
    @turns.push_back(:leave)
  } else {
    @departure = :staying
    @events.push_back(:leave_refused)
  }
}

// The peer's successor has answered, or has been replaced. Its leave has already waited for a turn,
// so it gets the next one.
fn Peer.resume_leave(edit self, departure: Departure) {
  @departure = departure
  if @phase is :reserved_for_self { @phase = :idle }
  @turns.push_front(:leave)
}

// Deals with the waiting turns that were about the arc that this peer has just released.
fn Peer.redirect_turns(edit self, through: Key) {
  spec was = old self
  claim @has_only_run_errands(was) and @has_same_tokens(was)
  claim if @is_in_ring() { @balances_with(was) }
  claim @has_kept_right_turns(through, since: was) and @turns_to_leave() == was.turns_to_leave()

  removed = @turns.remove_through(through)
  spec affected = removed
  proof @has_split_line_of(was, through, affected)
  for at, turn in take removed {
    invariant @has_only_run_errands(was)
    invariant @has_kept_right_turns(through, since: was)
    invariant @turns_to_leave() + affected[at..].count(it => it is :leave) == was.turns_to_leave()
    invariant if @is_in_ring() { @lacks_only_tickets_of(affected[at..], since: was) }

    match take turn {
      :admit(newcomer) => @dispatch(:join(newcomer))
      :let_predecessor_leave => {}  // It will ask again once it's relinked.

      // No public call gets here. Only a release of the whole arc removes a leave, and that has
      // just used the peer's only one. Putting it back means that no release can lose a leave.
      :leave => @turns.push_back(:leave)
    }
  }
}

// Whether the newcomers in line are just those of then that belong here after this release, in
// their order. A peer that has released its whole arc keeps no other peer's turn.
spec fn Peer.has_kept_right_turns(self, through: Key, since: Peer<Request, Cargo>) -> Bool {
  belong = since.admissions().filter(turn => since.would_admit(turn))
  (if since.would_admit_just_beyond(through) { @admissions() == belong and @strands_no_newcomer() })
    and (if through == @me.id and @arc() is none { @turns.items().size == @turns_to_leave() })
}

// Whether the waiting newcomers that belong in the peer's arc are just those beyond this key.
spec fn Peer.would_admit_just_beyond(self, key: Key) -> Bool {
  every turn in @admissions() {
    @would_admit(turn) == (turn.rank(@me.id) > rank_of(key, @me.id))
  }
}
