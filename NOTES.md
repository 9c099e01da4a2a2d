# Notes

## Open questions about the spec
- **May the last peer leave?** Its keys would have no owner, so its leave is refused and it stays a member.
- **Does "reliably delivered" mean in order, or exactly once?** We assume exactly once, in any order. `receive` doesn't notice a repeated request. It's served twice, and the next handover on that link then either never ends, or clears a leaver while a request is on its way to it. The alternative is to number the messages, so that a transport may retry.
- **How does a newcomer find the ring?** Its user names a contact. The ring doesn't route that first message, so it's the one message that can be on its way to a peer that has been cleared to exit. The alternative is for a member to submit the join for the newcomer, which leaves that first contact wholly to the users.
- **Must a leave finish while joins keep coming?** Today it only has to once they pause. A leave starts again whenever the leaver's successor changes, so it's put off for as long as newcomers arrive just after it as fast as they can be admitted. The newcomers that wait behind that leave are put off with it. The alternative is to pass its place in line to the new successor, which changes the messages.
- **May a join be called off?** It can't be. A newcomer that's dropped after its first message arrived counts as a crash: its arc is lost, and its giver can never leave or admit another. The alternative is a message that withdraws it.

## Rules that must always hold
1. Every key has exactly one owner, or is in exactly one handover.
2. Every request that was accepted is delivered once, to the peer that owns its key. During a handover it waits, and is delivered after the arc's data has arrived.
3. Once a peer is cleared to exit, it holds no arc, request or turn, nothing is on its way to it, and the ring never sends it anything again.
4. No two members have the same identifier. A newcomer is refused as a duplicate only if a member has its identifier, and for its contact only if that isn't a member.
5. Every join and every leave gets an answer, at the latest once new ones stop coming, even if all the peers leave at once.
6. When no message is on its way, each peer's neighbors are the next identifiers on either side, and it owns the keys after its predecessor's identifier, up to its own.

## Other rules
- `submit` and `leave` fail with `not_in_ring` before a peer has joined, and after it's cleared or refused. A leaver takes requests until it's cleared.
- A leave can't be called off. After `leave_refused`, the peer is an ordinary member, and may ask again.
- A lone peer's leave isn't refused while a newcomer is waiting at it. It admits the newcomer, and then leaves.
- Newcomers that wait at one peer are admitted oldest first. One whose identifier falls in an earlier newcomer's arc is sent on, and waits there afresh.
- A leaver's identifier is taken until it releases its arc. After that, a newcomer with the same one waits, and gets in once the leaver is cleared.
- Requests may be delivered in another order than they were submitted in.
- `receive` fails with `unexpected_message` if a message doesn't fit the peer's state.
