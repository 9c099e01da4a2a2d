// Decides who may change the ring next. Each peer guards the link from its predecessor, and lets
// one change at a time reserve it. The others wait for their turns.

part of ring

// What a peer's incoming link is reserved for.
type Phase =
  | knocking              // The peer is a newcomer that has no arc yet.
  | idle                  // The link isn't reserved.
  | packing(Transfer)     // The peer has released an arc, and is waiting for its user's cargo.
  | forwarding(Transfer)  // It has sent the arc, and its old route is draining.
  | settling              // It has acquired an arc, and the route from the giver is draining.
  | gone

type Turn = admit(Node)

fn Peer.answer_knock(edit self, take newcomer: Node) {
  // A contact that's still joining could hold the knock, but then two newcomers that named each
  // other would wait forever.
  if not @is_in_ring() {
    return @send(newcomer.address, :refuse(:contact_not_in_ring))
  }

  @dispatch(:join(newcomer))
}

// This peer owns the newcomer's identifier, so it's the only member that could have the same one.
fn Peer.consider_newcomer(edit self, take newcomer: Node) {
  if newcomer.id == @me.id {
    @send(newcomer.address, :refuse(:duplicate_id))
  } else {
    @turns.push_back(:admit(newcomer))
  }
}

// Ends the change that's under way if it's done, and then starts the next one if it can.
fn Peer.advance(edit self) {
  if @old_route.has_drained() { @finish_handover() }
  while @phase is :idle and @turns.pop_front() is some(turn) {
    match take turn {
      :admit(newcomer) => @release(newcomer.id, newcomer)
    }
  }
}

// The waiting turns were about an arc that this peer has just released some of.
fn Peer.redirect_turns(edit self) {
  for turn in take replace(edit @turns, Deque()).into_list() {
    match take turn {
      :admit(newcomer) => @dispatch(:join(newcomer))
    }
  }
}
