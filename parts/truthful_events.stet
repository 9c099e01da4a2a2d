// Terms for the claims that a peer's events tell its user the truth. None of this is compiled.
//
// A user doesn't ask `owns` before it serves a request. It goes by the events that it has read, and
// may be many calls behind. So each event has to make sense after the ones before it.

part of ring

internal spec type Standing = joining | member | outside

// What a user knows about its peer, and about one key.
internal spec data View { standing: Standing, has_key: Bool }

spec fn Message.turns_knock_away(self) -> Bool { @body is :refuse(:contact_not_in_ring) }

// What the user knows after one more event, or none if that contradicts what it knew.
internal spec fn View.after<Request: Owned, Cargo: Owned>(
  self,
  event: Event<Request, Cargo>,
  key: Key,
) -> View? {
  is_member = @standing is :member
  match event {
    // A user may stop reading once its peer is out, so the ring mustn't need a later message.
    :send(_, message) if @standing is not :outside or message.turns_knock_away() => self
    :deliver(other, _) if is_member and (other != key or @has_key) => self
    :released(arc, _) if is_member and (@has_key or not arc.has(key)) => View {
      ..self,
      has_key: @has_key and not arc.has(key),
    }
    :acquired(arc, _, _) if @standing is not :outside and not (@has_key and arc.has(key)) => View {
      ..self,
      has_key: @has_key or arc.has(key),
    }
    :joined if @standing is :joining => View { ..self, standing: :member }
    :join_refused(_) if @standing is :joining and not @has_key => View {
      ..self,
      standing: :outside,
    }
    :cleared if is_member and not @has_key => View { ..self, standing: :outside }
    :leave_refused | :refreshed | :receipt(_, _, _) if is_member => self
    else => none
  }
}

internal spec fn View.after_all<Request: Owned, Cargo: Owned>(
  self,
  events: [Event<Request, Cargo>],
  key: Key,
) -> View? {
  last = events.last() else return self
  before = try @after_all(events[..events.size - 1], key)
  before.after(last, key)
}

spec fn Peer.view(self, key: Key) -> View {
  standing: Standing = match @phase {
    :knocking => :joining
    :gone => :outside
    else => :member
  }

  View { standing, has_key: @owns(key) }
}

// Whether the unread events would take a user from this view to the truth, with no contradiction.
internal spec fn Peer.tells(self, view: View, key: Key) -> Bool {
  view.after_all(@events.items(), key) == @view(key)
}

// Whether the events since then say just what has happened since then.
spec fn Peer.carries_on_from(self, was: Peer<Request, Cargo>) -> Bool {
  opaque
  every key: Key {
    every view: View {
      if was.tells(view, key) { @tells(view, key) }
    }
  }
}

proof fn View.reads_the_oldest_first<Request: Owned, Cargo: Owned>(
  self,
  events: [Event<Request, Cargo>],
  key: Key,
) {
  require events.size > 0
  claim @after_all(events, key) == match @after(events[0], key) {
    some(next) => next.after_all(events[1..], key)
    none => none
  }

  if events.size > 1 { @reads_the_oldest_first(events[..events.size - 1], key) }
}
