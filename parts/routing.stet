// Moves errands around the ring, and counts them. Messages can overtake each other, so comparing
// the counts at a link's two ends is the only way to know that it has drained.

part of ring

// Something that travels around the ring to the owner of a key.
type Errand<Request: Owned> = request(Key, Request) | join(Node)

// One end of the link between two neighbors, with the number of messages that have passed it.
type Link { node: Node, count: Int = 0 }

fn Errand.key(self) -> Key {
  match self {
    :request(key, _) => key
    :join(newcomer) => newcomer.id
  }
}

// Carries out an errand, or passes it on.
fn Peer.dispatch(edit self, take errand: Errand<Request>) {
  claim if (old self).is_valid() { @is_valid() }
  claim every token: Token<Request> {
    @count(token) == (old self).count(token) + (old errand).count(token)
  }

  match @hop(errand.key()) {
    :here => match take errand {
      :request(key, request) => @deliver(key, request)
      :join(newcomer) => @consider_newcomer(newcomer)
    }
    :successor(_) => @send_clockwise(:route(errand))
    :handover(taker) => {
      @forwarded += 1
      @send(taker.address, :straggler(errand))
    }
  }
}

fn Peer.deliver(edit self, key: Key, take request: Request) {
  proved require @owns(key)

  @events.push_back(:deliver(key, request))
}

fn Peer.hop(self, key: Key) -> Hop {
  if @owns(key) { return :here }
  if @transfer() is some(transfer) and transfer.arc().has(key) { return :handover(transfer.taker) }
  :successor(@outgoing.node)
}

fn Peer.send_clockwise(edit self, take body: Body<Request, Cargo>) {
  proved require body is :route(_) | :reserve

  @outgoing.count += 1
  @send(@outgoing.node.address, body)
}

// Until its old route has drained, a peer still hears from the predecessor that it had before.
fn Peer.has_link_from(self, sender: Node) -> Bool {
  @is_in_ring() and (sender == @incoming.node or @old_route.predecessor == sender)
}

fn Peer.count_arrival(edit self, sender: Node) {
  if sender == @incoming.node { @incoming.count += 1 } else { @old_route.arrived += 1 }
}

fn Peer.accept_straggler(edit self, take errand: Errand<Request>) {
  @old_route.arrived += 1
  if @awaits_arc() { @waiting.push(errand) } else { @dispatch(errand) }
}
