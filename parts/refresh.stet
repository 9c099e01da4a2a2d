// Finds a peer's shortcuts. A refresh works its way clockwise, with one lookup on its way at a
// time. A key's owner also owns every key from there up to its identifier, so those need no lookup.

part of ring

// A refresh that's under way.
type Refresh {
  // The shortcuts up to and including this identifier are new.
  reached: Key,
  // Whether a `withdraw` has overtaken the offer that answers its lookup.
  is_withdrawn: Bool = false,
}

// Returns the first of the keys 1, 2, 4, … 2^63 steps from `origin` that's further than `reached`.
fn key_beyond(origin: Key, reached: Key) -> Key? {
  power = distance(origin, reached).bit_width()
  if power < 64 { origin +% (Key(1) << power) } else { none }
}

internal fn Peer.is_refreshing(self) -> Bool { @refreshing is not none }

fn Peer.refresh_beyond(edit self, reached: Key) {
  @refreshing = Refresh { reached }
  key = key_beyond(@me.id, reached) else return @end_refresh(reached)
  @dispatch(:lookup(key, @me))
}

// Ends the refresh, and drops the shortcuts that are further than `reached`.
fn Peer.end_refresh(edit self, reached: Key) {
  @drop_shortcuts(Arc { after: reached, through: @me.id })
  @refreshing = none
  @events.push_back(:refreshed)
}

// This peer owns the key that a refresh is looking for. If that's its own refresh, it owns the
// later keys too. A refresh whose offer was withdrawn has no lookup left, and has to wait for that
// offer.
fn Peer.answer_lookup(edit self, asker: Node) {
  claim @has_only_changed_shortcuts(old self)
  claim if @is_in_ring() {
    every ticket: Ticket {
      @balance(ticket) == (old self).balance(ticket) + of_lookup(asker.address, ticket)
    }
  }

  if asker == @me and @refreshing is some(refresh) and not refresh.is_withdrawn {
    @end_refresh(refresh.reached)
  } else if @departure is :staying {
    @offer_shortcut(asker.address)
  } else {
    @send(asker.address, :decline)
  }
}

// A shortcut that's found again is replaced like any other, since its target has counted an offer.
fn Peer.accept_answer(edit self, take owner: Node, is_offer: Bool) {
  proved require @is_in_ring() and (is_offer or @refreshing?.is_withdrawn == false)
  claim @has_only_run_errands(old self) and @has_same_tokens(old self)
  claim @turns.items() == (old @turns).items()
  claim every ticket: Ticket {
    brought = if is_offer {
      of_offer(@me.address, (old owner).address, ticket)
    } else {
      of_lookup(@me.address, ticket)
    }

    @balance(ticket) == (old self).balance(ticket) + brought
  }

  refresh = @refreshing else panic("an answer is only expected during a refresh")
  @drop_shortcuts(Arc { after: refresh.reached, through: owner.id })
  if refresh.is_withdrawn {
    @send(owner.address, :drop(0))
  } else if is_offer {
    @held.shortcuts.push(Shortcut { target: owner })
  }

  // A leaver's refresh is cut short, and keeps nothing.
  if @departure is :staying { @refresh_beyond(owner.id) } else { @end_refresh(@me.id) }
}
