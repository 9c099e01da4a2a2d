# Notes

## Open questions about the spec
- May a peer that hundreds of others still have shortcuts to keep more than a few kilobytes of spare room (rule 11)? For now it may. Its table of them shrinks each time that a quarter have gone, so the spare room is in proportion to the shortcuts that are left, whatever the peak was. Shrinking after each one would make their ending quadratic.

## Rules that must always hold
1. Every key has exactly one owner, or is in exactly one handover.
2. Every request that was accepted is delivered once, to the peer that owns its key, however out of date the shortcuts are. During a handover it waits, and is delivered after the arc's data has arrived.
3. Once a peer is cleared to exit, it holds no arc, request, turn or shortcut, no shortcut leads to it, nothing is on its way to it, and the ring never sends it anything again. The one exception is a newcomer's first message, which its user aims.
4. No two members have the same identifier. A newcomer is refused as a duplicate only if a member has its identifier, and for its contact only if that isn't a member.
5. Every join and every leave gets an answer, even if all the peers leave at once. Anything that's routed around the ring (a join, a request or a refresh) may be put off for as long as newcomers keep landing just ahead of it, and has to finish once joins pause. The same goes for a leave, and whatever waits behind it. Neither endless refreshes nor endless requests put a leave off for ever.
6. When no message is on its way, each peer's neighbors are the next identifiers on either side, and it owns the keys after its predecessor's identifier, up to its own.
7. Each refresh that starts ends with exactly one `refreshed` event, before its peer is cleared.
8. A newcomer with a departed peer's address or identifier inherits no shortcuts, in either direction.
9. Each tagged request that's accepted gets exactly one receipt, at the peer that submitted it, after it has been served and before that peer is cleared. A request without a tag gets none.
10. A ring in which nobody tags a request gives the same messages and events as it did before there were receipts.
11. A peer's memory at rest, once its events have been read, depends on what it holds now, and not on the largest burst that it has seen.
12. The time for a burst of joins grows about as its messages do, whatever the order of the identifiers. Newcomers that wait at one peer are admitted, and sent on, oldest first.
13. A member refuses a tagged request, with `leaving`, just when it's a leaver that's waiting for receipts and nothing else.

## Other rules
- Each message must arrive exactly once, in any order.
- A join can't be called off.
- The last peer's leave is refused.
- `submit`, `submit_tagged`, `leave` and `refresh` fail with `not_in_ring` before a peer has joined, and after it's cleared or refused. A leaver takes requests without tags until it's cleared.
- A leave can't be called off. After `leave_refused`, the peer is an ordinary member, and may refresh or ask again.
- A lone peer's leave isn't refused while a newcomer is waiting at it. It admits the newcomer, and then leaves.
- A waiting newcomer whose identifier falls in an earlier newcomer's arc is sent on, and waits there afresh.
- A leaver's identifier is taken until it releases its arc. After that, a newcomer with the same one waits, and gets in once the leaver is cleared.
- Requests may be delivered in another order than they were submitted in.
- `receive` fails with `unexpected_message` if a message doesn't fit the peer's state.
- A refresh replaces shortcuts as it goes, nearest first. Like a request, it waits for a key that's being handed over.
- A refresh that skips a leaver puts no other peer in its place.
- A leaver gives up its shortcuts as soon as it asks to leave. Its refresh ends when the answer that it was waiting for arrives.
- Shortcuts and receipts don't delay the handover of a leaver's arc, only its `cleared` and whatever waits for that.
- A peer only counts the receipts that it's waiting for. It refuses one if it's waiting for none, and otherwise takes any tag and key.
