// A ring in which nobody refreshes says just what it did before there were shortcuts.

import codec
import json
import random
import ring { Key, Message, Node, Peer }
import sha256
import ./network { position }

type Transcript {
  peers: List<Peer<Int, Int>>,
  wire: List<(Size, Message<Int, Int>)> = [],
  text: Text = "",
}

fn Transcript.record_events(edit self, at: Size) {
  while @peers[at].next_event() is some(event) {
    line = match event {
      :send(address, message) => "send {address} {json.encode(message)}"
      :deliver(key, request) => "deliver {key} {request}"
      :released(arc, taker) => "released {arc} {taker.address}"
      :acquired(arc, giver, cargo) => "acquired {arc} {giver.address} {cargo}"
      :joined => "joined"
      :join_refused(reason) => "join_refused {reason}"
      :cleared => "cleared"
      :leave_refused => "leave_refused"
      :refreshed => "refreshed"
    }

    @text.add("{at}: {line}\n")
    if event is :send(address, message) { @wire.push((position(address), message)) }
    if event is :released(_, _) { @peers[at].hand_over(at) }
  }
}

test "a long run without a refresh gives the messages and events that it always has" {
  var rng = random.new(1)
  var run = Transcript { peers: [Peer.start(Node { id: 0, address: "0" })] }
  for step in 0..20_000 {
    var at = rng.below(run.peers.size)
    key = Key(rng.below(32)) << 59
    if not run.wire.is_empty() and rng.below(4) > 0 {
      (to, message) = run.wire.swap_remove(rng.below(run.wire.size))
      at = to
      run.peers[at].receive(message)
    } else if run.peers[at].is_in_ring() {
      match rng.below(6) {
        0 => run.peers[at].leave()
        1 | 2 => {
          run.peers.push(Peer.join(Node { id: key, address: "{run.peers.size}" }, "{at}"))
          at = run.peers.size - 1
        }
        else => run.peers[at].submit(key, step)
      }
    }

    run.record_events(at)
  }

  // The digest was taken from the last version that had no shortcuts.
  expect run.text.count("cleared") > 50 and run.text.count("deliver") > 200
  expect codec.hex(sha256.sha256(run.text))
    == "ec808a0f13a5a1841ae803a7ed9e4d8314417be60b95ea3a0bfa17a06847757b"
}
