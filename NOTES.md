# Notes

## Rules that must always hold
1. Every key has exactly one owner, or is in exactly one handover.
2. Every request that was accepted is delivered once, to the peer that owns its key, however out of date the shortcuts are. During a handover it waits, and is delivered after the arc's data has arrived.
3. Once a peer is cleared to exit, it holds no arc, request, turn or shortcut, and its refresh has ended and its receipts have come. No shortcut leads to it, so a newcomer with its address or identifier inherits none. Nothing is on its way to it, and the ring never sends it anything again. The one exception is a newcomer's first message, which its user aims.
4. No two members have the same identifier. A newcomer is refused as a duplicate only if a member has its identifier, and for its contact only if that isn't a member.
5. Every join and every leave gets an answer, even if all the peers leave at once, and each refresh that starts ends with exactly one `refreshed` event. A join, a request, a refresh or a leave may be put off for as long as newcomers keep landing just ahead of it, and so may whatever waits behind it. Each has to finish once joins pause. Neither endless refreshes nor endless requests put a leave off for ever.
6. When no message is on its way, each peer's neighbors are the next identifiers on either side, and it owns the keys after its predecessor's identifier, up to its own.
7. Each tagged request that's accepted gets exactly one receipt, at the peer that submitted it, after it has been served. A request without a tag gets none. A member refuses a tagged request, with `leaving`, just when it's a leaver that's waiting for receipts and nothing else.
8. Newcomers that wait at one peer are admitted, and sent on, oldest first.
9. A peer's memory at rest, once its events have been read, depends on what it holds now, and not on the largest burst that it has seen. Its spare room may be in proportion to the shortcuts that lead to it now.
10. The time for a burst of joins grows about as its messages do, whatever the order of the identifiers.

## Other rules
- `submit`, `submit_tagged`, `leave` and `refresh` fail with `not_in_ring` before a peer has joined, and after it's cleared or refused. A leaver takes requests without tags until it's cleared.
- `receive` fails with `unexpected_message` if a message doesn't fit the peer's state.
- A leave can't be called off. After `leave_refused`, the peer is an ordinary member, and may refresh or ask again.
- A waiting newcomer whose identifier falls in an earlier newcomer's arc is sent on, and waits there afresh.
- A leaver's identifier is taken until it releases its arc. After that, a newcomer with the same one waits, and gets in once the leaver is cleared.
- A refresh replaces shortcuts as it goes, nearest first, and puts no other peer in the place of a leaver that it skips. Like a request, it waits for a key that's being handed over.
- A leaver's refresh ends when the answer that it was waiting for arrives.
- Shortcuts and receipts don't delay the handover of a leaver's arc, only its `cleared` and whatever waits for that.
- A peer only counts the receipts that it's waiting for. It refuses one if it's waiting for none, and otherwise takes any tag and key.
