// Keeps track of each shortcut at both of its ends, so that neither exits while the other may still
// send it something. The peer that uses a shortcut is its holder, and it leads to its target.
//
// 1. The target makes an `offer`, in answer to the holder's refresh.
// 2. The holder ends it with one `drop`, which says how many errands it sent.
// 3. The target ends it with one `withdraw`.
//
// Either end may go first, and the other answers at once. If the two messages cross, each is the
// other's answer. Shortcuts between the same two addresses aren't told apart, but only counted.

part of ring

// The holder's end of a shortcut, with the number of errands that it has sent over it.
type Shortcut { target: Node, sent: Int = 0 }

// The holder's ends of a peer's shortcuts.
type Held {
  shortcuts: List<Shortcut> = [],
  // The targets that have been sent a `drop`, and haven't answered.
  dropped: Tally = Tally(),
}

// The target's ends of the shortcuts that lead to a peer.
type Offered {
  holders: Tally = Tally(),
  // The holders that have been sent a `withdraw`, and haven't answered.
  withdrawn: Tally = Tally(),
  // The errands that each `drop` has told of, less all that have arrived over shortcuts. Once every
  // shortcut has been dropped, it's the number that are still on their way.
  overdue: Int = 0,
}

fn Held.find(self, target: Str) -> Size? {
  @shortcuts.find_where(shortcut => shortcut.target.address == target)
}

// Finds the shortcut that goes furthest without passing the key, unless the successor does as well.
fn Held.find_best(self, origin: Key, successor: Key, key: Key) -> Size? {
  spec goal = distance(origin, key)
  spec to_beat = if distance(origin, successor) <= goal { distance(origin, successor) } else { 0 }
  claim if result is some(at) {
    at < @shortcuts.size and to_beat < distance(origin, @shortcuts[at].target.id) <= goal
  }

  claim every shortcut in @shortcuts {
    chosen = if result is some(at) { distance(origin, @shortcuts[at].target.id) } else { to_beat }
    not chosen < distance(origin, shortcut.target.id) <= goal
  }

  limit = distance(origin, key)
  var best: Size? = none
  var furthest = if distance(origin, successor) <= limit { distance(origin, successor) } else { 0 }
  for at, shortcut in @shortcuts {
    invariant match best {
      some(i) => i < at
        and furthest == distance(origin, @shortcuts[i].target.id)
        and to_beat < furthest <= limit
      none => furthest == to_beat
    }

    reach = distance(origin, shortcut.target.id)
    if furthest < reach <= limit {
      best = at
      furthest = reach
    }
  }

  best
}

fn Held.is_empty(self) -> Bool { @shortcuts.is_empty() and @dropped.is_empty() }

fn Offered.is_empty(self) -> Bool {
  @holders.is_empty() and @withdrawn.is_empty() and @overdue <= 0
}

// Whether nothing to do with a shortcut can still be sent to this peer.
fn Peer.is_done_with_shortcuts(self) -> Bool { @held.is_empty() and @offered.is_empty() }

fn Peer.offer_shortcut(edit self, holder: Str) {
  @offered.holders.add(holder)
  @send(holder, :offer)
}

fn Peer.send_over_shortcut(edit self, target: Str, take errand: Errand<Request>) {
  claim every ticket: Ticket {
    @balance(ticket) == (old self).balance(ticket) + (old errand).holds(ticket)
  }

  at = @held.find(target) else panic("a hop only names a shortcut that the peer holds")
  @held.shortcuts[at].sent += 1
  @send(target, :shortcut(errand))
}

// Drops the shortcuts to the peers whose identifiers are in this arc.
fn Peer.drop_shortcuts(edit self, arc: Arc) {
  claim terminates
  claim @has_only_changed_shortcuts(old self)
  claim if @is_in_ring() { @balances_with(old self) }
  claim every shortcut in @held.shortcuts { not arc.has(shortcut.target.id) }

  while @held.shortcuts.find_where(shortcut => arc.has(shortcut.target.id)) is some(at) {
    invariant @has_only_changed_shortcuts(old self)
    invariant if @is_in_ring() { @balances_with(old self) }
    decreases @held.shortcuts.size

    @held.dropped.add(@held.shortcuts[at].target.address)
    @close_shortcut(at)
  }
}

fn Peer.close_shortcut(edit self, at: Size) {
  Shortcut { target, sent } = @held.shortcuts.remove(at)
  @send(target.address, :drop(sent))
}

fn Peer.end_all_shortcuts(edit self) {
  claim terminates
  claim @has_only_changed_shortcuts(old self) and @has_ended_its_shortcuts()
  claim if @is_in_ring() { @balances_with(old self) }

  @drop_shortcuts(Arc { after: @me.id, through: @me.id })
  while @offered.holders.pop() is some(holder) {
    invariant @has_only_changed_shortcuts(old self) and @held.shortcuts.is_empty()
    invariant if @is_in_ring() { @balances_with(old self) }
    decreases @offered.holders.total()

    @offered.withdrawn.add(holder)
    @send(holder, :withdraw)
  }
}

fn Peer.can_accept_drop(self, holder: Str, total: Int) -> Bool {
  (@offered.withdrawn.has(holder) or @offered.holders.has(holder))
    and total >= 0
    and @offered.overdue.checked_add(total) is not none
}

fn Peer.accept_drop(edit self, holder: Str, total: Int) {
  proved require @is_in_ring()
  claim @has_only_changed_shortcuts(old self)
  claim every ticket: Ticket {
    brought = ticket.among(:route(@me.address)) - of_traffic(@me.address, total, ticket)
    @balance(ticket) == (old self).balance(ticket) + brought
  }

  @offered.overdue += total
  if @offered.withdrawn.has(holder) { return @offered.withdrawn.remove(holder) }
  @offered.holders.remove(holder)
  @send(holder, :withdraw)
}

fn Peer.can_accept_withdrawal(self, target: Str) -> Bool {
  @held.dropped.has(target) or @held.find(target) is not none or @refreshing?.is_withdrawn == false
}

fn Peer.accept_withdrawal(edit self, target: Str) {
  proved require @is_in_ring() and @can_accept_withdrawal(target)
  claim @has_only_changed_shortcuts(old self)
  claim every ticket: Ticket {
    @balance(ticket) == (old self).balance(ticket) + ticket.among(:reply(@me.address))
  }

  if @held.dropped.has(target) { return @held.dropped.remove(target) }
  if @held.find(target) is some(at) { return @close_shortcut(at) }
  edit refresh = @refreshing else panic("only a refresh's offer can be overtaken")
  refresh.is_withdrawn = true
}
