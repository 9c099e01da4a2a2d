// What peers say to each other, and when they may say it.

part of ring

// A message from one peer to another. Its user only has to carry it.
pub type Message<Request: Owned, Cargo: Owned> {
  pub readonly from: Node,
  body: Body<Request, Cargo>,
}

// A message can be written in either format, if its Request and Cargo can.
pub Message<Request: Bytes<For> + Owned, Cargo: Bytes<For> + Owned> is Bytes
pub Message<Request: Json + Owned, Cargo: Json + Owned> is Json

type Body<Request: Owned, Cargo: Owned> =
  | knock  // A newcomer asks its contact to let it in.
  | refuse(Refusal)  // The newcomer can't come in.
  | route(Errand<Request>)  // An errand goes one step clockwise.
  | straggler(Errand<Request>)  // An errand follows an arc from its giver to its taker.
  | reserve  // I want to leave, so reserve the link from me to you.
  | grant  // It's reserved.
  | handover(Node, Key, Cargo)  // The arc after this peer and through this key is now yours.
  | relink  // I'm your successor now.
  | close(Int)  // I sent this many messages on the old route, and will send no more.
  | offer  // I own the key that you looked up, and you now have a shortcut to me.
  | decline  // I own the key that you looked up, but I'm leaving.
  | shortcut(Errand<Request>)  // An errand goes over a shortcut.
  | drop(Int)  // I sent this many errands over a shortcut to you, and will send no more.
  | withdraw  // One of your shortcuts to me is over, and I'll say no more about it.
  | receipt(Tag, Key)  // I have served your tagged request.

internal spec fn Message.is_knock(self) -> Bool { @body is :knock }

fn Peer.send(edit self, address: Str, take body: Body<Request, Cargo>) {
  // A peer that's in the ring never turns a newcomer away, however busy it is, unless it's the
  // owner of their shared identifier.
  proved require if body is :refuse(reason) {
    match reason {
      :contact_not_in_ring => not @is_in_ring()
      :duplicate_id => @owns(@me.id)
    }
  }

  proved require if body is :receipt(_, key) { @has_just_delivered(key) }

  @events.push_back(:send(address, Message { from: @me, body }))
}

// Whether the protocol could have sent this message to a peer in this state.
fn Peer.expects(self, message: Message<Request, Cargo>) -> Bool {
  match message.body {
    :knock => true
    :refuse(_) => @phase is :knocking
    :route(_) | :reserve => @has_link_from(message.from)
    :straggler(_) => @awaits_arc() or @phase is :settling
    :grant => @is_in_ring() and @departure is :asking and message.from == @outgoing.node
    :handover(predecessor, through, _) => @can_acquire(message.from, predecessor, through)
    :relink => @can_relink()
    :close(total) => @can_close_old_route(total)
    :offer => @is_in_ring() and @is_refreshing()
    :decline => @is_in_ring() and @refreshing?.is_withdrawn == false
    :shortcut(_) => @is_in_ring() and not @offered.is_empty()
    :drop(total) => @is_in_ring() and @can_accept_drop(message.from.address, total)
    :withdraw => @is_in_ring() and @can_accept_withdrawal(message.from.address)
    :receipt(_, _) => @is_in_ring() and @receipts_due > 0
  }
}

// Does what a message says. It's left to `advance` to start the next change.
fn Peer.handle(edit self, take message: Message<Request, Cargo>) {
  proved require @expects(message)
  claim if (old self).strands_no_newcomer() {
    @strands_no_newcomer() and every token: Token<Request> {
      @count(token) == (old self).count(token) + (old message).count(token)
    }
  }

  claim if (old self).strands_nothing() { @strands_nothing() }
  claim if (old self).strands_nothing() and (old self).is_staying() { @is_staying() }
  claim @carries_on_from(old self)
  claim (old self).admissions().is_prefix_of(@admissions())
  claim if @phase is :packing(_) { (old self).phase is :packing(_) }
  claim if @phase is :forwarding(_) or (old self).phase is :forwarding(_) {
    @phase == (old self).phase
  }

  // A receipt names the peer that sent it.
  claim if (old message).body is :receipt(tag, key) {
    identical(@events.items(), (old @events).items() + [:receipt(tag, key, (old message).from)])
  }

  claim every label: Label {
    if (old self).strands_nothing_and_links_fit() and (old self).is_due(old message, label) {
      @links_fit() and every ticket: Ticket {
        @balance(ticket) + (old self).label_of_answer(old message, label).balance(ticket)
          == (old self).balance(ticket)
            + (old message).holds(@me.address, ticket)
            + label.balance(ticket)
      }
    }
  }

  Message { from, body } = take message
  match take body {
    :knock => @answer_knock(from)
    :refuse(reason) => {
      @phase = :gone
      @events.push_back(:join_refused(reason))
    }
    :route(errand) => {
      @count_arrival(from)
      @dispatch(errand)
    }
    :straggler(errand) => @accept_straggler(errand)
    :reserve => {
      @count_arrival(from)
      @consider_leaver()
    }
    :grant => @resume_leave(:granted)
    :handover(predecessor, through, cargo) => @acquire(from, predecessor, through, cargo)
    :relink => @relink(from)
    :close(total) => @old_route.total = total
    :offer => @accept_answer(from, is_offer: true)
    :decline => @accept_answer(from, is_offer: false)
    :shortcut(errand) => {
      @offered.overdue -= 1
      @dispatch(errand)
    }
    :drop(total) => @accept_drop(from.address, total)
    :withdraw => @accept_withdrawal(from.address)
    :receipt(tag, key) => @accept_receipt(tag, key, from)
  }
}
