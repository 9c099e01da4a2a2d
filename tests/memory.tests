// What a peer weighs at rest, after bursts of every kind.

import random
import ring { Key }
import tasks
import ../test/swarm { Swarm }
import ./network { position }

// The most that a peer may hold for itself, and for each shortcut that leads from it or to it.
const bytes_for_peer = 3072
const bytes_for_shortcut = 160

type Burst = joins | slow_join | unread_requests | refreshes | leaves
type Bursts = List<(Burst, u8)> where it.size <= 6

fn leave(edit swarm: Swarm, leavers: [Int]) {
  for at in leavers { swarm.leave(at) }
  swarm.settle()
}

// Identifiers are small, so every refresh finds the founder, which owns most of the keys.
fn go_through(edit swarm: Swarm, burst: Burst, size: Int, edit rng: random.Rng) {
  match burst {
    :joins => swarm.join_at_once(List.filled_by(size, _ => Key(rng.below(1000))))
    :slow_join => swarm.join_slowly(Key(1000 + swarm.peers.size), requests: size)
    :unread_requests => {
      for _ in 0..size {
        swarm.peers[0].submit_tagged(Key(rng.below(1000)), 0, tag: 1)
      }

      swarm.read_events(0)
    }
    :refreshes => swarm.refresh_all()
    :leaves => leave(edit swarm, swarm.members()[1..].first_items(size))
  }

  swarm.settle()
}

fn expect_light_peers(take swarm: Swarm) {
  var shortcuts = swarm.peers.map(peer => peer.shortcuts().size)
  for peer in swarm.peers {
    for target in peer.shortcuts() { shortcuts[position(target.address)] += 1 }
  }

  for at, weight in swarm.weigh_peers() {
    expect 0 < weight <= bytes_for_peer + bytes_for_shortcut * shortcuts[at]
  }
}

// If all the peers then leave, one of them is refused, and stays.
fn check_after(bursts: [(Burst, u8)], do_all_leave: Bool, seed: u64) {
  tasks.isolated(limits: tasks.Limits { memory: 1 << 30 }, () => {
    var swarm = Swarm(), rng = random.new(seed)
    for (burst, size) in bursts { go_through(edit swarm, burst, size, edit rng) }
    if do_all_leave { leave(edit swarm, swarm.members()) }
    expect_light_peers(swarm)
  })
}

test "a peer's memory at rest depends on its shortcuts alone" (bursts: Bursts, seed: u64) {
  set_time_limit(120s)
  check_after(bursts, do_all_leave: each(false, true), seed)
}

test "a peer that hundreds had shortcuts to only keeps room for those that are left" {
  leavers: u8 = each(0, 128, 200, 215, 255)
  check_after([(:joins, 255), (:refreshes, 0), (:leaves, leavers)], each(false, true), seed: 1)
}
