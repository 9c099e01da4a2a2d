// A large ring, whose messages arrive in a random order.

import random
import ring { Arc, Key }
import ../test/swarm { Swarm }
import ./network { fresh_shortcuts }

const peer_count = 400

// The first peer starts the ring, and the others all knock at it at once.
fn ring_of(ids: [Key], edit rng: random.Rng) -> Swarm {
  var swarm = Swarm(ids[0])
  for id in ids[1..] { swarm.knock(id) }
  swarm.settle_at_random(edit rng)
  swarm
}

// A request is its key's position in the list. Each has to be served once, with no receipt.
fn expect_served(swarm: Swarm, keys: [Key]) {
  var served = List<(Int, Key)>()
  for (_, event) in swarm.log {
    if event is :deliver(key, request) { served.push((request, key)) }
  }

  expect served.sorted() == List<(Int, Key)>.filled_by(keys.size, i => (i, keys[i]))
  expect swarm.served == keys.size and swarm.receipts == 0
}

fn expect_cheap_requests(edit swarm: Swarm, edit rng: random.Rng) {
  swarm.carried = 0
  swarm.keeps_log = true
  var keys = List<Key>()
  for request in 0..2000 {
    keys.push(rng.next())
    swarm.submit(rng.below(swarm.peers.size), keys[request], request)
  }

  swarm.settle_at_random(edit rng)
  swarm.keeps_log = false
  expect_served(swarm, keys)
  expect swarm.carried <= 14_000
}

test "hundreds of peers join at once, and then leave at once" {
  var rng = random.new(1)
  var ids = List<Key>.filled_by(peer_count, i => Key(i) << 40)
  rng.shuffle(edit ids)
  var swarm = ring_of(ids, edit rng)
  for peer in swarm.peers {
    after = if peer.me.id == 0 { Key(peer_count - 1) << 40 } else { peer.me.id - (1 << 40) }
    expect peer.arc() == Arc { after, through: peer.me.id }
  }

  swarm.keeps_log = true
  keys = List.filled_by(peer_count, _ => ids[rng.below(ids.size)])
  for at, key in keys {
    swarm.leave(at)
    swarm.submit(at, key, request: at)
  }

  swarm.settle_at_random(edit rng)
  expect swarm.members().size == 1
  expect_served(swarm, keys)
}

test "among 1,000 peers, a request averages at most 7 messages, and a refresh 120" {
  set_time_limit(120s)
  var rng = random.new(each(1, 2, 3))
  ids = List.filled_by(1000, _ => rng.next())
  var swarm = ring_of(ids, edit rng)
  swarm.refresh_all()
  swarm.settle_at_random(edit rng)
  members = swarm.peers.map(peer => peer.me).sorted_by(member => member.id)
  expected = swarm.peers.map(peer => fresh_shortcuts(peer.me, members))
  expect swarm.peers.map(peer => peer.shortcuts()) == expected
  expect_cheap_requests(edit swarm, edit rng)

  swarm.carried = 0
  for at in 0..1000 {
    swarm.refresh(at)
    swarm.settle_at_random(edit rng)
  }

  expect swarm.carried <= 120_000 and swarm.served == 2000 and swarm.receipts == 0
  expect swarm.peers.map(peer => peer.shortcuts()) == expected
}

test "README.md's advice on refreshing works for peers that are added in rising order" {
  set_time_limit(120s)
  var rng = random.new(1), swarm = Swarm()
  is_first_refresh = each(false, true)
  for at in 0..1000 {
    if at > 0 { swarm.knock(Key(at) * (Key.max_value() / 1000)) }
    swarm.settle_at_random(edit rng)
    if not is_first_refresh { swarm.refresh(at) }
    swarm.settle_at_random(edit rng)
  }

  swarm.carried = 0
  swarm.refresh_all()
  swarm.settle_at_random(edit rng)
  expect swarm.carried <= 80_000
  expect_cheap_requests(edit swarm, edit rng)
}
