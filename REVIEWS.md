# Reviews

## 2027-01-08, at 1ba927a (receipts)
**No bug found.**

### What I tried
All of it went through the public calls, from a separate program that added the package.
- README.md's example, and the demo.
- 100,000 random runs of up to 10 peers, with a checker that shares nothing with the tests: 105 million messages as bytes or JSON, and 2.4 million leaves. They mixed joins, leaves, refreshes and both kinds of request with clashing identifiers, the ends of the key space, reused addresses, long delays and events read late. Every request was served once by its owner. Every receipt came once, after its own request, and named its server. No message was refused, and every run came to rest linked in order.
- Empty and odd addresses, optional requests, requests that can't be copied, tag 2^64 − 1, and 100 MB of cargo.
- 100,000 peers that join, refresh and then leave at once. README.md's costs for a refreshed ring of that size hold. Also 20,000 newcomers with one identifier.

### For the owner to decide
These are limits that README.md or NOTES.md names. I saw each one, and each could hurt a user. Peers are those of TICKET.md's ring of eight.
1. **One repeated message can lose a request.** 30 submits two requests for key 35, the first is carried twice, and 40 leaves. 40 serves the first twice and is cleared, with no error. The second is never served. Likewise, a repeated receipt is given to the user twice, and the last real one is then refused. README.md forbids repeats, but a transport that retries makes them.
2. **Dropping a newcomer loses its arc for good.** 35 is dropped after its first message reaches 40. Key 33 has no owner, 40 can't leave, and 38 can't join.
3. **A leaver that's still in the ring can refuse a tagged request** (NOTES.md's open question). 40 has one receipt due, and has otherwise finished leaving. `is_in_ring()` is true and `submit` works, but `submit_tagged` fails with `leaving`. The ticket names no such refusal.
4. **Through a receipt, one slow handover holds up distant peers.** 70 holds back the data for newcomer 65. 20 submits a tagged request for key 63, and leaves. Until 70 hands over, 20 isn't cleared and 25 can't join.
5. **Joins can put off a leave without limit.** 70's leave waited through 1,000 joins, each just after it, and finished when they stopped.
6. **Writes can be reordered** even if each pair's messages keep their order. While 35 joins, 30's two writes to key 33 are served second first.
7. **An older peer can't decode a tagged request,** and `submit_tagged` can't tell that one is in the ring.

These costs only matter in a very large burst, so I don't call them bugs.

8. **A peer keeps the memory of its largest burst.** After 500,000 tagged requests waited for its arc, each newcomer kept about 125 MB at rest, or 60 MB if they had no tags. Four million receipts that didn't wait took under 15 MB in all. In one process, 4,000 newcomers that joined at once with falling identifiers took 1.2 GB, and a run with 20,000 was killed, apparently for lack of memory.
9. **Joins at once can take quadratic time even with few messages.** 100,000 newcomers with identifiers 1, 2, 3, … that all knock at peer 0 took 89 s. One after another they took 0.09 s, with the same number of messages.
10. **Requests lose their shortcuts when many peers leave.** 8,000 refreshed peers leave at once in 270,000 messages, or 10.5 million if each has just submitted one request. With 100,000 peers that was 7 s, or unfinished after 6 minutes.

### What's called proved
- README.md called it proved that a leaver refuses a tagged request just when it's only waiting for receipts. The claim and the code both take that from `only_awaits_receipts`. In a copy, I made a leaver refuse as soon as it had handed over with a receipt due. `submit_tagged`'s claims were still proved, and `stet test` still passed. The committed code does take such a request, but no test checks that.
- "A tagged request for a key that it owns" takes no message only if that peer submitted it.
- README.md didn't say that the proofs leave out calls that panic. I found no call that does.

## 2027-01-08, at 552eb1b (second review)
**No bug found.**

### What I tried
I looked where the review above didn't, from separate programs that added the package.
- 120,000 random runs of a key-value store on up to 40 peers, with 227 million messages and 1.7 million leaves. Each run made some links, kinds of message or handovers up to 300 times slower than the rest. Every write found its key's latest value, every `acquired` matched a `released`, and `shortcuts` never repeated a peer or named a departed one. A last refresh found just the right peers.
- In those runs, requests and refreshes kept coming after the last join or leave was asked for, and each still got its answer. The same check failed on a copy whose leavers always take tagged requests, which bears out NOTES.md's reason for refusing them.
- 20,000 runs without tags, on both this code and the code from before receipts (33ba13b). A hash of their events and 32 million messages, in both written forms, was the same.
- Requests and cargo that look like the ring's own messages, empty records, tuples, Maps, infinity, −0.0 and trees as deep as the formats allow. All read back from bytes and JSON.
- Releasing the demo as a user's own program, and `stet prove deps` there. Both pass.

### For the owner to decide
These are more limits that README.md or NOTES.md names, numbered on from the list above. I saw each one. Unless it says otherwise, the ring is TICKET.md's ring of eight.

11. **Joins can put off another join, with no leave involved.** Peer 0 is alone, and 1,000,000 and then 1 knock at it. 999,999, 999,998, … each knock at the newcomer before, just ahead of 1's forwarded join. 1 waited through 1,000 joins, and got in when they stopped. When messages kept their order, it got in second. NOTES.md says that such a newcomer "waits there afresh", but its rule 5 and README.md only ask joins to pause for a leave.
12. **One lost request silently stops later joins and leaves.** 30's request for key 35 is lost. The next one is served, and 35 joins. After that, 15, 33 and 38 can't join, and 20, 30 and 40 can't leave. No call fails.
13. **A peer can't restart.** If 0 restarts by `Peer.start`, as it first did, both it and 40 serve key 35, and neither of those requests gives an error. If 40 restarts by `Peer.join` with its old identifier and address, its join is routed to itself and fails with `unexpected_message`. It gets no answer, and a request for its keys is lost.
14. **One dead peer holds up distant ones, through its shortcuts.** 0 stops, and 40 leaves. 40 hands over but is never cleared, and 45 can't join.
15. **A newcomer with a wrong address loses an arc.** 35 knocks, but gives 60's address as its own. It isn't refused. 40 sends the data for (30, 35] to 60, which rejects it, and key 33 has no owner.
16. **Anyone who can send a peer a message can take keys.** One made-up `knock` has 40 send the data for (30, 39] to a stranger. One made-up `relink` has 30 send its requests there. README.md says that peers trust each other, but not that the transport has to keep strangers out.
17. **A newcomer whose contact has exited gets no answer.** 40 leaves and exits, and 45 knocks at it. README.md forbids dropping 45 on a timeout, so its user has to find out some other way that the knock was never read.
18. **A peer from before shortcuts (64f3eb2) can't decode a refresh's lookup.** If 0's lookup is then discarded, its refresh never ends, `refresh` silently does nothing, and 0 is never cleared when it leaves.

These two only cost messages.

19. **README.md's advice on when to refresh assumes random identifiers.** I grew a ring to 8,191 peers. Each refreshed as it joined, and all did at each doubling. A request then averaged 6 messages with random identifiers, and 835 with rising ones.
20. **A ring's first refresh is quadratic if peers take turns in ring order,** as they might after an upgrade. 16,000 peers took 96 million messages going clockwise, and 30 million going the other way. In a random order they took 3.7 million, and all at once 1.7 million.
