# ring
A Stet package for a ring of peers that divide a circular key space between them, and that may join and leave at the same time. Keys and identifiers are 64-bit numbers. Each peer owns the keys after its predecessor's identifier, up to and including its own.

A `Peer` does no input or output. You pass it your requests and the messages that arrive for it, and act on the events that it gives back. Add it to a program with `stet add DIR peers/ring`, where DIR is this folder.

```stet
import peers/ring { Node, Peer }

// This ring's requests are Texts, and so is the data that moves with an arc.
type MyPeer = Peer<Text, Text>

// Acts on one peer's next event. An address here is a position in the list.
fn step(edit peers: List<MyPeer>, at: Int) -> Bool {
  event = peers[at].next_event() else return false
  match take event {
    :send(address, message) => peers[address.to_int() else panic("no such peer")].receive(message)
    :deliver(key, request) => Console.print("peer {at} serves {request} for key {key}")
    :released(arc, _) => peers[at].hand_over("the data for {arc}")
    :acquired(_, _, cargo) => Console.print("peer {at} gets {cargo}")
    :joined => peers[at].submit(150, "hello")
    :join_refused(reason) => Console.print("peer {at} is refused: {reason}")
    :cleared => Console.print("peer {at} may exit")
    :leave_refused => Console.print("peer {at} is the last one")
    :refreshed => Console.print("peer {at} has new shortcuts")
    :receipt(tag, _, _) => Console.print("peer {at} knows that request {tag} was served")
  }

  true
}

fn main() {
  var peers: List<MyPeer> = [
    Peer.start(Node { id: 100, address: "0" }),
    Peer.join(Node { id: 200, address: "1" }, contact: "0"),
  ]

  while step(edit peers, 0) or step(edit peers, 1) {}
  peers[0].leave()
  while step(edit peers, 0) or step(edit peers, 1) {}
}
```
```
peer 1 gets the data for (100, 200]
peer 1 serves hello for key 150
peer 1 gets the data for (200, 100]
peer 0 may exit
```
demo/main.stet is a small key-value store that sends its messages as bytes, uses shortcuts, confirms a write, and moves its values with their arcs.

| Call | What it does |
|-|-|
| `Peer.start(me)` | Starts a ring. The peer owns every key, with no event to say so. |
| `Peer.join(me, contact)` | Asks to join through any member. The answer is `joined` or `join_refused`. |
| `leave()` | Asks to leave. Keep running the peer until `cleared` or `leave_refused`. |
| `submit(key, request)` | Routes a request to the key's owner, which gets a `deliver` event. |
| `submit_tagged(key, request, tag)` | Does the same, and gives `receipt(tag, key, server)` once the request has been served. |
| `refresh()` | Starts to find new shortcuts, and gives `refreshed` when it has ended. Asking again before then does nothing. A leaver fails with `leaving`. |
| `shortcuts()` | Lists the peer's shortcuts, each once, nearest first going clockwise. |
| `hand_over(cargo)` | Answers a `released` event with the arc's data, now or later. The new owner gets it in an `acquired` event, before any of the arc's requests. |
| `receive(message)` | Takes in a message from another peer's `send` event. |
| `next_event()` | Returns the oldest event. Take them all, in order, after each of the calls above. |
| `next_hop(key)` | Says where a request goes from this peer: `here`, to its `successor`, over a `shortcut`, or after a `handover`. |
| `arc()`, `owns(key)`, `predecessor()`, `successor()`, `is_in_ring()` | Describe the peer as it is after all of its events. |

## Receipts
**Requests can be served out of order,** even two from one peer for one key. Messages may overtake each other, and even if yours never do, a handover can reorder requests. To keep your writes in order, use `submit_tagged`, and submit each one only when you have the receipt for the one before.

A tag is any 64-bit number. Tags aren't checked, so two requests with the same one get a receipt each, and receipts may come in any order. A request from `submit` gets none.

The owner's user sees an ordinary `deliver`, and makes no further call. The next event sends the receipt straight to the submitter, or is the receipt itself if the owner submitted the request. So finish serving a request before you act on the next event, or its receipt will come too soon.

A leaver isn't cleared until it has had all of its receipts. Once they're all that it's waiting for, `submit_tagged` fails with `leaving`, so that more can't put its leave off for ever. Finish a run of ordered writes before you call `leave`.

A peer from before this package had receipts can't read their messages, so upgrade the whole ring before any peer tags a request.

## Shortcuts
Without shortcuts, requests go from successor to successor, so one may pass every peer. So do joins, and n of them at once can take about n²/2 messages.

A refresh finds the owners of the 64 keys that lie 1, 2, 4, … 2^63 steps clockwise from a peer. They replace its shortcuts, apart from the peer itself and any that has asked to leave. Requests keep flowing meanwhile. A request or a join then goes to whichever of the successor and the shortcuts is furthest without passing its key, or else to the successor.

| Peers with random identifiers | Messages for a request, if none has refreshed | If all have | For one more refresh |
|-:|-:|-:|-:|
| 1,000 | 500 | 6 | 78 |
| 100,000 | 50,000 | 9 | 175 |

**A peer never refreshes by itself,** and older peers don't learn of newcomers. Call `refresh` when a peer has `joined`, and then:
- **Refresh every peer, including the first, after each batch of joins or leaves.** If they never stop, do it on a timer. Don't wait for the ring to double. Among 1,000 peers that were added in rising order, that left a request taking over 100 messages, and one more refresh of every peer brought it to 6.
- **Start those refreshes all at once,** and don't have peers take turns around the ring. The first refresh of 1,000 evenly spaced peers takes 60,000 messages at once, and 400,000 in ring order.

Shortcuts that are missing or out of date only cost extra hops, and so does a change to the ring during a refresh.

A leave needs no call from anyone else. The leaver gives up its shortcuts, the others drop theirs to it, and it's cleared once all that was sent to it has arrived. So a leave waits to hear from those peers, as well as from its neighbors.

A peer from before this package had shortcuts can't read their messages, so upgrade the whole ring before any peer refreshes.

## Bursts
Once a peer is at rest and you've read its events, it has given back the memory of any burst. It keeps a few kilobytes, and room in proportion to the shortcuts that lead to it now.

Many joins at once take time about in proportion to their messages, whatever the order of their identifiers. 100,000 newcomers that knock at one peer in rising order take 500,000 messages, and under a second.

## What it needs from you
- **Deliver each message exactly once,** in any order. A message can be written with `bytes.encode` or `json.encode`, if your request and cargo types can. Peers trust each other, and nothing recovers from a crash, or from a lost or repeated message. If your transport retries, it has to discard the repeats. A repeated request is served twice, and may then hang a handover or clear a leaver too soon.
- **Give each running peer its own address.**
- **Send requests through `submit`.** The ring can't wait for traffic that you send yourself by `next_hop` before it clears a peer.
- **Choose a contact that's still running.** You aim a newcomer's first message, so it's the only one that can be on its way to a peer that has been cleared. If the contact is running but isn't in the ring, the newcomer is refused with `contact_not_in_ring`.
- **Only drop a newcomer if its first message can never arrive,** as when the contact has exited without reading it. You can then make another. A timeout isn't enough: if the message did arrive, an arc is handed to nobody, and its giver can never leave or admit another. A join can't be called off.
- **Let joins pause now and then.** Anything that's routed around the ring, whether a request, a refresh or another join, can be put off for as long as newcomers keep landing just ahead of it. So can a leave while they keep arriving just after the leaver, and whatever waits behind it. Each finishes once joins pause. Requests and refreshes don't have to pause.
- **Expect the last peer to stay.** Its keys would have no owner, so its leave is refused.

## How it works
Each peer guards the link from its predecessor. A join reserves the link that it splits, and a leave reserves the two that it merges, the one guarded by the lower identifier first, so leavers can't wait for each other in a circle. The giver then releases the arc and forwards its requests to the taker, which holds them until the arc arrives. The peer before the arc relinks to the taker, and tells the giver how many messages it sent on the old route. When they have all arrived, the giver tells the taker the same, and a leaver is cleared.

Both ends of a shortcut know of it. To end it, each sends the other one last message, and the holder's says how many it sent before. A leaver waits for all of those, and for the answer to its own refresh.

## What's proved
The proofs use Ints as requests and cargo, and leave two things to the tests. They don't say that a join, leave, request or refresh ever finishes, so a ring whose peers refused most messages would meet them. Nor do they rule out a panic, or cover a call that ends in one.

These hold for any number of peers, and any order of calls and deliveries, so long as no message is lost, repeated or made up (proved.stet).
- Every key has exactly one owner, or is in exactly one handover.
- Every request that was accepted, tagged or not, has been delivered once or is still on its way. None is lost or doubled.
- From the moment that a peer gives `cleared`, it has no arc, shortcut or refresh, no request or newcomer waits at it, and it's waiting for no receipt.
- Every refresh that started has given one `refreshed` event, or is still under way.

These also need each message to go to the address in its `send` event, and no two running peers to share an address (proofs/network.stet). An address may be used again once its peer is cleared or refused.
- Nothing is on its way to a peer that has been cleared or refused, apart from a newcomer's first message. That includes every message about a shortcut or a refresh, and every receipt. No peer has it as its successor or a shortcut, or names it in `next_hop`, and that stays so until another peer takes its address.
- Each tagged request that was accepted has had one receipt with its tag and key, at the address that submitted it, or else the request or its receipt is still on its way. There are no other receipts.
- No two members have the same identifier. A leaver counts as a member until it's cleared.

For one peer's events and requests:
- It only delivers a request while it owns the key.
- Its events are safe to act on in order, however late you read them. A `deliver` only comes when the events before it say that the peer is a member and has that key. Once you've read them all, they add up to just what `owns` and `is_in_ring` say.
- After `cleared` or `join_refused`, its only events are `send`s of the answer `contact_not_in_ring`.
- `next_hop` says `here` for just the keys that it owns. It says `handover`, and names the taker, for just the keys that it gave up in the handover that's under way. For any other key it names `successor()`, or a shortcut that doesn't pass the key, and none of those peers gets nearer without passing it. `submit` and `submit_tagged` send a request where `next_hop` says.
- When it serves a tagged request, its next event gives that request's receipt, or sends it to the submitter. It only ever sends a receipt just after it has delivered a request for that key. A receipt that arrives in a message names that message's sender.
- If it submits a tagged request for a key that it owns, it gets the `deliver` and then the receipt at once, with no message.
- It refuses a tagged request if it isn't in the ring. A member refuses one, with `leaving`, just when it's a leaver that's waiting for receipts and nothing else: its data is sent, its stragglers have come, and its shortcuts and refresh have ended. Its last receipt then clears it.

For one peer's joins and leaves:
- `hand_over` succeeds just when a released arc is waiting for its data, and sends that data to the taker.
- It always takes a newcomer's first message, and never answers `contact_not_in_ring` while it's in the ring. A member puts the newcomer in line, passes its join on, or answers `duplicate_id`.
- It answers a join with `duplicate_id` just if the newcomer has the same identifier as itself, and it still owns that key.
- Of the newcomers that wait at it, it admits the oldest first, and those that stay keep their order.
- It never gives up its whole arc, or gives `cleared`, unless its user has called `leave`.
- When its turn to leave comes, the leave is refused just if it's its own successor and no newcomer is waiting at it.
- While it's leaving, it has no shortcuts and refuses to refresh.

For calls and messages:
- `leave`, `submit`, `submit_tagged`, `refresh` and `receive` never loop forever.
- A call that's refused changes nothing.
- A message reads back unchanged from bytes and from JSON.

## What's only tested
- Once no new ones are made, every join, leave, request and refresh finishes, every receipt arrives, and the ring ends up linked in order. No message is refused on the way.
- A receipt only comes after its own request has been served, and names the peer that served it. It takes no message if the request came back to its submitter.
- A `released` event names the arc's taker. An `acquired` event names its giver, and has the data that the giver passed to `hand_over`.
- Requests follow a released arc at least until its taker owns it.
- A newcomer's `join_refused` event gives the reason that it was sent.
- `shortcuts` lists each peer once, nearest first.

Those are tested in every possible order of events for some scenarios of up to five peers, and in long random runs. One more run has 400 peers join at once and then leave at once. Smaller tests check that a leave waits behind the newcomers that came before it, that a join or a request which 1,000 joins put off finishes when they stop, that messages which are out of place are refused, that random calls and messages cause no panic, and that each kind of message keeps its form in bytes and JSON.

Other tests check that a refresh of a ring at rest finds just the right peers, and that one skips a leaver, leaves nothing behind in memory, and keeps old shortcuts until they're replaced. They also check the costs among 1,000 peers with random or rising identifiers, that endless refreshes and requests don't put off a leave, and that a ring in which nobody refreshes says what it did before there were shortcuts.

For receipts, tests check that writes which wait for them keep their order through a join and a leave, that they leave nothing behind in memory, that endless tagged requests don't put off a leave, and that a ring in which nobody tags a request says what it did before there were receipts. They also check that a leaver with a receipt due takes tagged requests until a straggler, the end of a shortcut or its own refresh has come, and then refuses them.

Memory and time are only tested. Tests weigh each peer at rest after drawn bursts of joins, leaves, requests and refreshes, and count the steps for each message in drawn orders of joins. The scripts in test/ try bursts of 500,000 requests and 100,000 joins. That waiting newcomers are sent on oldest first is only tested too.

The counts of messages and receipts are checked for overflow at run time.
