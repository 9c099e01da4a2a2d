// A ring says just what it did in earlier versions, so long as it uses nothing that they lacked.

import codec
import json
import random
import ring { Key }
import sha256
import ../test/swarm { Swarm }

fn transcript(swarm: Swarm) -> Text {
  var text = ""
  for (at, event) in swarm.log {
    line = match event {
      :send(address, message) => "send {address} {json.encode(message)}"
      :deliver(key, request) => "deliver {key} {request}"
      :released(arc, taker) => "released {arc} {taker.address}"
      :acquired(arc, giver, cargo) => "acquired {arc} {giver.address} {cargo}"
      :joined => "joined"
      :join_refused(reason) => "join_refused {reason}"
      :cleared => "cleared"
      :leave_refused => "leave_refused"
      :refreshed => "refreshed"
      :receipt(_, _, _) => panic("no request had a tag")
    }

    text.add("{at}: {line}\n")
  }

  text
}

fn long_run(has_refreshes: Bool) -> Text {
  var rng = random.new(1), swarm = Swarm(keeps_log: true)
  for step in 0..20_000 {
    at = rng.below(swarm.peers.size)
    key = Key(rng.below(32)) << 59
    if not swarm.wire.is_empty() and rng.below(4) > 0 {
      swarm.carry_any(edit rng)
    } else if swarm.peers[at].is_in_ring() {
      match rng.below(6) {
        0 => swarm.leave(at)
        1 | 2 => swarm.knock(key, contact: at)
        3 if has_refreshes => swarm.refresh(at) catch :leaving {}
        else => swarm.submit(at, key, step)
      }
    }
  }

  transcript(swarm)
}

test "a long run without a refresh gives the messages and events that it always has" {
  text = long_run(has_refreshes: false)

  // The digest was taken from the last version that had no shortcuts.
  expect text.count("cleared") > 50 and text.count("deliver") > 200
  expect codec.hex(sha256.sha256(text))
    == "ec808a0f13a5a1841ae803a7ed9e4d8314417be60b95ea3a0bfa17a06847757b"
}

test "a long run with refreshes and no tags gives the messages and events that it always has" {
  text = long_run(has_refreshes: true)

  // The digest was taken from the last version that had no receipts.
  expect ["cleared", "deliver", "refreshed", "shortcut"].all(word => text.count(word) > 50)
  expect codec.hex(sha256.sha256(text))
    == "33c145636e068f7f406f5de4dcc437df25be0a1c3897229ecdd59557959a24f3"
}

// Newcomers come in crowds, so that long lines form, with leaves among them.
fn crowded_run() -> Text {
  var rng = random.new(1), swarm = Swarm(1 << 63, keeps_log: true)
  for _ in 0..60_000 {
    contact = rng.below(swarm.peers.size)
    if not swarm.wire.is_empty() {
      at = swarm.carry_any(edit rng)
      if swarm.peers[at].is_in_ring() and rng.below(4) == 0 { swarm.leave(at) }
    } else if swarm.peers[contact].is_in_ring() {
      for _ in 0..100 { swarm.knock(Key(rng.below(256)) << 56, contact) }
    }
  }

  transcript(swarm)
}

test "a long run with crowds of newcomers gives the messages and events that it always has" {
  text = crowded_run()

  // The digest was taken from the last version whose turns waited in a plain queue.
  expect ["joined", "cleared", "duplicate_id", "straggler"].all(word => text.count(word) > 200)
  expect codec.hex(sha256.sha256(text))
    == "cb7fccb9188f5fd1e7e8e821581a7d5ce30270b4082d9432380e7d831bac3830"
}
