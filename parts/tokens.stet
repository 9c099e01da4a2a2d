// Terms for the claims that nothing is lost or doubled. None of this is compiled.

part of ring

// Something that only ever moves: the responsibility for a key, a request, or a refresh.
internal type Token<Request: Owned> = key(Key) | request(Key, Request) | refresh

// Counts a token in a peer, including in the events that its user hasn't taken yet.
internal spec fn Peer.count(self, token: Token<Request>) -> Int {
  claim result >= 0
  claim if token is :key(key) and @owns(key) { result >= 1 }

  owned = if token is :key(key) and @owns(key) { 1 } else { 0 }
  packing = if token is :key(key) and @is_packing(key) { 1 } else { 0 }
  owned
    + packing
    + count_refresh(@is_refreshing(), token)
    + @waiting.sum(errand => errand.count(token))
    + @events.items().sum(event => event.count(token))
}

internal spec fn Event.count(self, token: Token<Request>) -> Int {
  match self {
    :send(_, message) => message.count(token)
    :deliver(key, request) => if identical(token, :request(key, request)) { 1 } else { 0 }
    :refreshed => count_refresh(true, token)
    else => 0
  }
}

internal spec fn Message.count(self, token: Token<Request>) -> Int {
  claim if token is :refresh { result == 0 }  // A refresh stays at its own peer.

  @body.count(token)
}

spec fn Body.count(self, token: Token<Request>) -> Int {
  match self {
    :route(errand) | :straggler(errand) | :shortcut(errand) => errand.count(token)
    :handover(predecessor, through, _) => count_in_arc(predecessor.id, through, token)
    else => 0
  }
}

spec fn count_in_arc<Request: Owned>(after: Key, through: Key, token: Token<Request>) -> Int {
  if token is :key(key) and Arc { after, through }.has(key) { 1 } else { 0 }
}

spec fn count_refresh<Request: Owned>(is_there: Bool, token: Token<Request>) -> Int {
  if is_there and token is :refresh { 1 } else { 0 }
}

spec fn Errand.count(self, token: Token<Request>) -> Int {
  if self is :request(key, request) | :tagged(key, request, _, _)
      and identical(token, :request(key, request)) {
    1
  } else {
    0
  }
}

// Whether the peer has released this key, and not yet sent it.
internal spec fn Peer.is_packing(self, key: Key) -> Bool {
  @phase is :packing(handover) and handover.arc().has(key)
}

spec fn Peer.has_same_tokens(self, other: Peer<Request, Cargo>) -> Bool {
  every token: Token<Request> { @count(token) == other.count(token) }
}
