// Keeps track of each shortcut at both of its ends, so that neither exits while the other may still
// send it something. The peer that uses a shortcut is its holder, and it leads to its target.
//
// 1. The target makes an `offer`, in answer to the holder's refresh.
// 2. The holder ends it with one `drop`, which says how many errands it sent.
// 3. The target ends it with one `withdraw`.
//
// Either end may go first, and the other answers at once. If the two messages cross, each is the
// other's answer. Shortcuts between the same two addresses aren't told apart, but only counted.

part of ring

// The holder's ends of a peer's shortcuts.
type Held {
  links: List<Link> = [],
  // The targets that have been sent a `drop`, and haven't answered.
  dropped: Tally = Tally(),
}

// The target's ends of the shortcuts that lead to a peer.
type Offered { holders: Tally = Tally() }

fn Peer.offer_shortcut(edit self, holder: Str) {
  @offered.holders.add(holder)
  @send(holder, :offer)
}

// Drops the shortcuts to the peers whose identifiers are in this arc.
fn Peer.drop_shortcuts(edit self, arc: Arc) {
  while @held.links.find_where(link => arc.has(link.node.id)) is some(at) {
    @held.dropped.add(@held.links[at].node.address)
    @close_shortcut(at)
  }
}

fn Peer.close_shortcut(edit self, at: Size) {
  Link { node, count } = @held.links.remove(at)
  @send(node.address, :drop(count))
}

fn Peer.can_accept_drop(self, holder: Str, total: Int) -> Bool {
  @offered.holders.has(holder) and total >= 0
}

fn Peer.accept_drop(edit self, holder: Str) {
  @offered.holders.remove(holder)
  @send(holder, :withdraw)
}

fn Peer.can_accept_withdrawal(self, target: Node) -> Bool { @held.dropped.has(target.address) }

fn Peer.accept_withdrawal(edit self, target: Node) { @held.dropped.remove(target.address) }
