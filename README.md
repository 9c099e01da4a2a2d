# ring
This Stet package lets a group of peers divide keys between them, as the servers of a distributed store or cache do. It routes each request to the peer that owns its key. Peers may join and leave at the same time, and the keys and their data move between them without a request being lost or served twice. It doesn't recover from crashes.

A `Peer` does no input or output. You pass it your requests and the messages that arrive for it, and act on the events that it gives back. Your own transport carries the messages.

## The words that it uses
- Keys are 64-bit numbers that run clockwise around a circle, and each peer's *identifier* is one of them. The peers just before and after a peer are its *predecessor* and its *successor*.
- A peer owns an *arc*, which is the keys after its predecessor's identifier, up to and including its own. An arc is written as (100, 200].
- A *newcomer* asks to join through its *contact*, which is any *member* of the ring. A *leaver* is a member that has asked to leave. It's *cleared* when nothing more can be routed to it, and may then exit.
- In a *handover*, a *giver* passes an arc and its data, or *cargo*, to a *taker*. A newcomer takes from its successor, and a leaver gives to its successor.
- A *straggler* is a request, or anything else that's routed, that's still on its way to a giver after it has given up the arc. The giver passes it on.
- A *shortcut* leads straight to a peer further around the ring, and a *refresh* finds a peer's shortcuts.
- A request may have a *tag*, which asks for a *receipt* that says that it was served.

## An example
In your program's folder, run `stet add DIR peers/ring`, where DIR is this folder. Save this as src/main.stet, and run it with `stet run src/main.stet`. A second peer joins a ring and submits a request, and then the first one leaves.

```stet
import peers/ring { Node, Peer }

// This ring's requests are Texts, and so is the data that moves with an arc.
type MyPeer = Peer<Text, Text>

// Acts on one peer's next event. An address here is a position in the list.
fn step(edit peers: List<MyPeer>, at: Int) -> Bool {
  event = peers[at].next_event() else return false
  match take event {
    :send(address, message) => peers[address.to_int() else panic("no such peer")].receive(message)
    :deliver(key, request) => Console.print("peer {at} serves {request} for key {key}")
    :released(arc, _) => peers[at].hand_over("the data for {arc}")
    :acquired(_, _, cargo) => Console.print("peer {at} gets {cargo}")
    :joined => peers[at].submit(150, "hello")
    :join_refused(reason) => Console.print("peer {at} is refused: {reason}")
    :cleared => Console.print("peer {at} may exit")
    :leave_refused => Console.print("peer {at} is the last one")
    :refreshed => Console.print("peer {at} has new shortcuts")
    :receipt(tag, _, _) => Console.print("peer {at} knows that request {tag} was served")
  }

  true
}

fn main() {
  var peers: List<MyPeer> = [
    Peer.start(Node { id: 100, address: "0" }),
    Peer.join(Node { id: 200, address: "1" }, contact: "0"),
  ]

  while step(edit peers, 0) or step(edit peers, 1) {}
  peers[0].leave()
  while step(edit peers, 0) or step(edit peers, 1) {}
}
```
It prints this:
```
peer 1 gets the data for (100, 200]
peer 1 serves hello for key 150
peer 1 gets the data for (200, 100]
peer 0 may exit
```

For a larger example, run `stet run demo/main.stet` in this folder. It's a small key-value store that sends its messages as bytes, uses shortcuts, confirms a write, and moves its values with their arcs.

## What you have to do
- **Act on all of a peer's events, in order,** after each call that changes it. Answer each `released` event with `hand_over`, and keep a leaver running until it gives `cleared` or `leave_refused`.
- **Deliver each message exactly once,** in any order. A message can be written with `bytes.encode` or `json.encode`, if your request and cargo types can. If your transport retries, it has to discard the repeats.
- **Keep strangers out of your transport.** Peers trust each other, so anyone who can send one a message can take keys and their data.
- **Give each running peer its own address, and make sure that it's right.** A newcomer that gives a wrong address for itself isn't refused. Its arc is sent to that address, and is lost.
- **Send requests through `submit` or `submit_tagged`.** The ring can't wait for traffic that you send yourself by `next_hop` before it clears a peer.
- **Choose a contact that's still running.** You aim a newcomer's first message, so it's the only one that can be on its way to a peer that has been cleared. If the contact is running but isn't in the ring, the newcomer is refused with `contact_not_in_ring`.
- **Only drop a newcomer if its first message can never arrive,** as when the contact has exited without reading it. You can then make another. A timeout isn't enough: if the message did arrive, an arc is handed to nobody, and its giver can never leave or admit another. A join can't be called off.
- **Let joins pause now and then.** Anything that's routed around the ring, whether a request, a refresh or another join, can be put off for as long as newcomers keep landing just ahead of it. So can a leave while they keep arriving just after the leaver, and whatever waits behind it. Each finishes once joins pause. Requests and refreshes don't have to pause.
- **Use receipts if the order of your requests matters, and refresh the peers if the ring is large.** Each has a section below.

## Limits
- **Nothing recovers from a crash, or from a lost or repeated message.** A lost message can stop later joins and leaves, with no error. A repeated request is served twice, and may then hang a handover or clear a leaver too soon.
- **A peer can't restart.** Calling `Peer.start` again makes a second ring, and then two peers serve the same keys.
- **The last peer has to stay.** Its keys would have no owner, so its leave is refused.
- **A leave can wait for distant peers.** A leaver has to hear from its neighbors, and from each peer that it shares a shortcut with. A receipt that's due can also make it wait for a distant handover, if its request is waiting there. Any newcomer that's behind that leave waits too.
- **Requests lose their shortcuts when nearly all peers leave at once.** 8,000 refreshed peers leave in 270,000 messages, but that becomes 10.5 million if each has just submitted a request.
- **Older versions can't read newer messages.** If any peer is from before this package had shortcuts or receipts, upgrade the whole ring before a peer refreshes or tags a request.

## The calls
| Call | What it does |
|-|-|
| `Peer.start(me)` | Starts a ring. The peer owns every key, with no event to say so. |
| `Peer.join(me, contact)` | Asks to join through any member. The answer is `joined` or `join_refused`. |
| `leave()` | Asks to leave. Keep running the peer until `cleared` or `leave_refused`. |
| `submit(key, request)` | Routes a request to the key's owner, which gets a `deliver` event. |
| `submit_tagged(key, request, tag)` | Does the same, and gives `receipt(tag, key, server)` once the request has been served. |
| `refresh()` | Starts to find new shortcuts, and gives `refreshed` when it has ended. Asking again before then does nothing. A leaver fails with `leaving`. |
| `shortcuts()` | Lists the peer's shortcuts, each once, nearest first going clockwise. |
| `hand_over(cargo)` | Answers a `released` event with the arc's data, now or later. The taker gets it in an `acquired` event, before any of the arc's requests. |
| `receive(message)` | Takes in a message from another peer's `send` event. |
| `next_event()` | Returns the oldest event. Take them all, in order, after each of the calls above. |
| `next_hop(key)` | Says where a request goes from this peer: `here`, to its `successor`, over a `shortcut`, or after a `handover`. |
| `arc()`, `owns(key)`, `predecessor()`, `successor()`, `is_in_ring()` | Describe the peer as it is after all of its events. |

## Receipts
**Requests can be served out of order,** even two from one peer for one key. Messages may overtake each other, and even if yours never do, a handover can reorder requests. To keep your writes in order, use `submit_tagged`, and submit each one only when you have the receipt for the one before.

A tag is any 64-bit number. Tags aren't checked, so two requests with the same one get a receipt each, and receipts may come in any order. A request from `submit` gets none.

The owner's user sees an ordinary `deliver`, and makes no further call. The next event sends the receipt straight to the submitter, or is the receipt itself if the owner submitted the request. So finish serving a request before you act on the next event, or its receipt will come too soon.

A leaver isn't cleared until it has had all of its receipts. Once they're all that it's waiting for, `submit_tagged` fails with `leaving`, so that more can't put its leave off for ever. Finish a run of ordered writes before you call `leave`.

## Shortcuts
Without shortcuts, requests go from successor to successor, so one may pass every peer. So do joins, and n of them at once can take about n²/2 messages.

A refresh finds the owners of the 64 keys that lie 1, 2, 4, … 2^63 steps clockwise from a peer. They replace its shortcuts, apart from the peer itself and any that has asked to leave. Requests keep flowing meanwhile. A request or a join then goes to whichever of the successor and the shortcuts is furthest without passing its key, or else to the successor.

| Peers with random identifiers | Messages for a request, if none has refreshed | If all have | For one more refresh |
|-:|-:|-:|-:|
| 1,000 | 500 | 6 | 78 |
| 100,000 | 50,000 | 9 | 175 |

**A peer never refreshes by itself,** and older peers don't learn of newcomers. Call `refresh` when a peer has `joined`, and then:
- **Refresh every peer, including the first, after each batch of joins or leaves.** If they never stop, do it on a timer. Don't wait for the ring to double. Among 1,000 peers that were added in rising order, that left a request taking over 100 messages, and one more refresh of every peer brought it to 6.
- **Start those refreshes all at once,** and don't have peers take turns around the ring. The first refresh of 1,000 evenly spaced peers takes 60,000 messages at once, and 400,000 in ring order.

Shortcuts that are missing or out of date only cost extra hops, and so does a change to the ring during a refresh.

A leaver gives up its shortcuts as soon as it asks to leave, and the other peers drop theirs to it with no call from you.

## Bursts
Once a peer is at rest and you've read its events, it has given back the memory of any burst. It keeps a few kilobytes, and room in proportion to the shortcuts that lead to it now.

Many joins at once take time about in proportion to their messages, whatever the order of their identifiers. 100,000 newcomers that knock at one peer in rising order take 500,000 messages, and under a second.

## How it works
Each peer guards the link from its predecessor, and changes wait in line for their turns to reserve it. A join reserves the link that it splits. A leave reserves the two that it merges, starting with the one whose guard has the lower identifier, so that leavers can't wait for each other in a circle.

The giver then releases the arc and forwards its requests to the taker, which holds them until the arc arrives. The peer before the arc relinks to the taker, and tells the giver how many messages it sent on the old route. When they have all arrived, the giver tells the taker the same. A leaver first waits for its shortcuts and its refresh to end, and for its receipts, and is then cleared.

Both ends of a shortcut know of it. To end it, each sends the other one last message, and the peer that used it says how many it sent before.

## What's proved
The proofs use Ints as requests and cargo, and leave two things to the tests. They don't say that a join, leave, request or refresh ever finishes, so a ring whose peers refused most messages would meet them. Nor do they rule out a panic, or cover a call that ends in one.

These hold for any number of peers, and any order of calls and deliveries, so long as no message is lost, repeated or made up (proved.stet).
- Every key has exactly one owner, or is in exactly one handover.
- Every request that was accepted, tagged or not, has been delivered once or is still on its way. None is lost or doubled.
- From the moment that a peer gives `cleared`, it has no arc, shortcut or refresh, no request or newcomer waits at it, and it's waiting for no receipt.
- Every refresh that started has given one `refreshed` event, or is still under way.

These also need each message to go to the address in its `send` event, and no two running peers to share an address (proofs/addressed_world.stet). An address may be used again once its peer is cleared or refused.
- Nothing is on its way to a peer that has been cleared or refused, apart from a newcomer's first message. That includes every message about a shortcut or a refresh, and every receipt. No peer has it as its successor or a shortcut, or names it in `next_hop`, and that stays so until another peer takes its address.
- Each tagged request that was accepted has had one receipt with its tag and key, at the address that submitted it, or else the request or its receipt is still on its way. There are no other receipts.
- No two members have the same identifier. A leaver counts as a member until it's cleared.

For one peer's events and requests:
- It only delivers a request while it owns the key.
- Its events are safe to act on in order, however late you read them. A `deliver` only comes when the events before it say that the peer is a member and has that key. Once you've read them all, they add up to just what `owns` and `is_in_ring` say.
- After `cleared` or `join_refused`, its only events are `send`s of the answer `contact_not_in_ring`.
- `next_hop` says `here` for just the keys that it owns. It says `handover`, and names the taker, for just the keys that it gave up in the handover that's under way. For any other key it names `successor()`, or a shortcut that doesn't pass the key, and none of those peers gets nearer without passing it. `submit` and `submit_tagged` send a request where `next_hop` says.
- When it serves a tagged request, its next event gives that request's receipt, or sends it to the submitter. It only ever sends a receipt just after it has delivered a request for that key. A receipt that arrives in a message names that message's sender.
- If it submits a tagged request for a key that it owns, it gets the `deliver` and then the receipt at once, with no message.
- It refuses a tagged request if it isn't in the ring. A member refuses one, with `leaving`, just when it's a leaver that's waiting for receipts and nothing else: its data is sent, its stragglers have come, and its shortcuts and refresh have ended. Its last receipt then clears it.

For one peer's joins and leaves:
- `hand_over` succeeds just when a released arc is waiting for its data, and sends that data to the taker.
- It always takes a newcomer's first message, and never answers `contact_not_in_ring` while it's in the ring. A member puts the newcomer in line, passes its join on, or answers `duplicate_id`.
- It answers a join with `duplicate_id` just if the newcomer has the same identifier as itself, and it still owns that key.
- Of the newcomers that wait at it, it admits the oldest first, and those that stay keep their order.
- It never gives up its whole arc, or gives `cleared`, unless its user has called `leave`.
- When its turn to leave comes, the leave is refused just if it's its own successor and no newcomer is waiting at it.
- While it's leaving, it has no shortcuts and refuses to refresh.

For calls and messages:
- `leave`, `submit`, `submit_tagged`, `refresh` and `receive` never loop forever.
- A call that's refused changes nothing.
- A message reads back unchanged from bytes and from JSON.

## What's only tested
- Once no new ones are made, every join, leave, request and refresh finishes, every receipt arrives, and the ring ends up linked in order. No message is refused on the way.
- A receipt only comes after its own request has been served, and names the peer that served it. It takes no message if the request came back to its submitter.
- A `released` event names the arc's taker. An `acquired` event names its giver, and has the data that the giver passed to `hand_over`.
- Requests follow a released arc at least until its taker owns it.
- A newcomer's `join_refused` event gives the reason that it was sent.
- Waiting newcomers are sent on oldest first, and a leave waits behind those that came before it.
- Endless refreshes and requests don't put off a leave.
- A refresh of a ring at rest finds just the right peers, and `shortcuts` lists each once, nearest first.
- Messages that are out of place are refused, and random calls and messages cause no panic.
- Messages keep their written forms, and a ring that uses no newer feature gives the messages and events that older versions did.
- The costs in messages, memory and time are tested on rings of 1,000 peers, and on bursts of 500,000 requests and 100,000 joins. The other figures above were measured by hand.

The tests try every possible order of events for some scenarios of up to five peers, as well as long random runs and worked examples. The counts of messages and receipts are checked for overflow at run time.

To check all of this yourself, run `stet prove --thorough` and `stet test --thorough --scripts`.
