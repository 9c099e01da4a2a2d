// Tells a peer that its tagged request has been served. The request carries all that its receipt
// needs, so the submitter only counts the receipts that are due, and the server keeps nothing.

part of ring

// Whether this is a leaver that's waiting for receipts, and for nothing else. It calls none of the
// functions that the code decides that with, so that a slip in one of those can't change both.
spec fn Peer.is_kept_by_receipts_alone(self) -> Bool {
  has_sent_its_arc = @phase is :forwarding(handover) and handover.through == @me.id
  awaits_straggler = @old_route.total != @old_route.arrived or @offered.overdue > 0
  open_shortcuts = @held.shortcuts.size
    + @held.dropped.total()
    + @offered.holders.total()
    + @offered.withdrawn.total()
  @receipts_due > 0
    and has_sent_its_arc
    and not awaits_straggler
    and open_shortcuts == 0
    and @refreshing is none
}

spec fn Peer.has_just_delivered(self, key: Key) -> Bool {
  @events.items().last() is some(:deliver(other, _)) and other == key
}

// Whether the peer's only events since then deliver this request, and then give or send its
// receipt.
spec fn Peer.has_confirmed(self, errand: Errand<Request>, since: Peer<Request, Cargo>) -> Bool {
  :tagged(key, request, tag, submitter) = errand else return false
  receipt: Event<Request, Cargo> = if submitter == @me.address and since.receipts_due > 0 {
    :receipt(tag, key, @me)
  } else {
    :send(submitter, Message { from: @me, body: :receipt(tag, key) })
  }

  identical(@events.items(), since.events.items() + [:deliver(key, request), receipt])
}

// If a repeated request names this peer when no receipt is due, its receipt is sent like any other,
// so that `receive` reports it.
fn Peer.give_receipt(edit self, submitter: Str, tag: Tag, key: Key) {
  proved require @has_just_delivered(key)

  if submitter == @me.address and @receipts_due > 0 {
    @accept_receipt(tag, key, @me)
  } else {
    @send(submitter, :receipt(tag, key))
  }
}

fn Peer.accept_receipt(edit self, tag: Tag, key: Key, take server: Node) {
  @receipts_due -= 1
  @events.push_back(:receipt(tag, key, server))
}
