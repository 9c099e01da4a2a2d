// Tells a peer that its tagged request has been served. The request carries all that its receipt
// needs, so the submitter only counts the receipts that are due, and the server keeps nothing.

part of ring

// If a repeated request names this peer when no receipt is due, its receipt is sent like any other,
// so that `receive` reports it.
fn Peer.give_receipt(edit self, submitter: Str, tag: Tag, key: Key) {
  if submitter == @me.address and @receipts_due > 0 {
    @accept_receipt(tag, key, @me)
  } else {
    @send(submitter, :receipt(tag, key))
  }
}

fn Peer.accept_receipt(edit self, tag: Tag, key: Key, take server: Node) {
  @receipts_due -= 1
  @events.push_back(:receipt(tag, key, server))
}
