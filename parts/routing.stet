// Moves errands around the ring, and counts them. Messages can overtake each other, so comparing
// the counts at a link's two ends is the only way to know that it has drained.

part of ring

// Something that travels around the ring to the owner of a key.
type Errand<Request: Owned> =
  | request(Key, Request)
  | join(Node)
  | lookup(Key, Node)                // That peer's refresh wants to hear from this key's owner.
  | tagged(Key, Request, Tag, Text)  // The peer at that address wants a receipt for this request.

// One end of the link between two neighbors, with the number of messages that have passed it.
type Link { node: Node, count: Int = 0 }

fn Errand.key(self) -> Key {
  match self {
    :request(key, _) | :lookup(key, _) | :tagged(key, _, _, _) => key
    :join(newcomer) => newcomer.id
  }
}

// Whether the peer has gained just this request since then, and it has gone where `next_hop` said
// that it would. If that's here, neither it nor its receipt took a message.
spec fn Peer.has_submitted(
  self,
  key: Key,
  request: Request,
  tag: Tag?,
  since: Peer<Request, Cargo>,
) -> Bool {
  has_gained_it = every token: Token<Request> {
    added = if identical(token, :request(key, request)) { 1 } else { 0 }
    @count(token) == since.count(token) + added
  }

  receipts: [Event<Request, Cargo>] = if tag is some(it) { [:receipt(it, key, @me)] } else { [] }
  has_gained_it and match since.next_hop(key) {
    some(:here) =>
      identical(@events.items(), since.events.items() + [:deliver(key, request)] + receipts)
    some(:successor(node) | :handover(node) | :shortcut(node)) => @events.size
        == since.events.size + 1
      and @events.items().last() is some(:send(to, _))
      and to == node.address
    none => false
  }
}

spec fn Peer.turns_for(self, errand: Errand<Request>) -> [Turn] {
  if errand is :join(newcomer) and @would_admit(:admit(newcomer)) { [:admit(newcomer)] } else { [] }
}

spec fn Peer.has_told_duplicate(self, newcomer: Node, since: Peer<Request, Cargo>) -> Bool {
  @events.size > since.events.size
    and @events.items().last() is some(:send(to, message))
    and to == newcomer.address
    and message.body is :refuse(:duplicate_id)
}

// Whether the node is after this peer, going clockwise, and not past the key.
spec fn Peer.is_on_the_way(self, node: Node, key: Key) -> Bool {
  key != @me.id and Arc { after: @me.id, through: key }.has(node.id)
}

// If `other` is on the way to the key, then so is `node`, and at least as far along.
spec fn Peer.is_as_near(self, node: Node, other: Node, key: Key) -> Bool {
  if @is_on_the_way(other, key) { @is_on_the_way(node, key) and @is_on_the_way(other, node.id) }
}

// Carries out an errand, or passes it on.
fn Peer.dispatch(edit self, take errand: Errand<Request>) {
  claim if (old self).strands_no_newcomer() { @strands_no_newcomer() }
  claim every token: Token<Request> {
    @count(token) == (old self).count(token) + (old errand).count(token)
  }

  claim @has_only_run_errands(old self)
  claim @turns.items() == (old @turns).items() + (old self).turns_for(old errand)
  claim if @is_in_ring() {
    every ticket: Ticket {
      @balance(ticket) == (old self).balance(ticket) + (old errand).holds(ticket)
    }
  }

  // A newcomer hears that it's a duplicate just when its join reaches the peer with its identifier.
  claim if old errand is :join(newcomer) {
    @has_told_duplicate(newcomer, since: old self) == (newcomer.id == @me.id and @arc() is not none)
  }

  claim if old errand is :tagged(key, _, _, _) {
    @has_confirmed(old errand, since: old self) == @owns(key)
  }

  match @hop(errand.key()) {
    :here => match take errand {
      :request(key, request) => @deliver(key, request)
      :join(newcomer) => @consider_newcomer(newcomer)
      :lookup(_, asker) => @answer_lookup(asker)
      :tagged(key, request, tag, submitter) => {
        @deliver(key, request)
        @give_receipt(submitter, tag, key)
      }
    }
    :successor(_) => @send_clockwise(:route(errand))
    :shortcut(target) => @send_over_shortcut(target.address, errand)
    :handover(taker) => {
      @forwarded += 1
      @send(taker.address, :straggler(errand))
    }
  }
}

fn Peer.deliver(edit self, key: Key, take request: Request) {
  proved require @owns(key)

  @events.push_back(:deliver(key, request))
}

fn Peer.hop(self, key: Key) -> Hop {
  if @owns(key) { return :here }
  if @handover() is some(handover) and handover.arc().has(key) { return :handover(handover.taker) }
  successor = @outgoing.node
  at = @held.find_best(@me.id, successor.id, key) else return :successor(successor)
  :shortcut(@held.shortcuts[at].target)
}

fn Peer.send_clockwise(edit self, take body: Body<Request, Cargo>) {
  proved require body is :route(_) | :reserve

  @outgoing.count += 1
  @send(@outgoing.node.address, body)
}

// Until its old route has drained, a peer still hears from the predecessor that it had before.
fn Peer.has_link_from(self, sender: Node) -> Bool {
  @is_in_ring() and (sender == @incoming.node or @old_route.predecessor == sender)
}

fn Peer.count_arrival(edit self, sender: Node) {
  if sender == @incoming.node { @incoming.count += 1 } else { @old_route.arrived += 1 }
}

fn Peer.accept_straggler(edit self, take errand: Errand<Request>) {
  @old_route.arrived += 1
  if @awaits_arc() { @waiting.push(errand) } else { @dispatch(errand) }
}
