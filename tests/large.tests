// A large ring, whose messages arrive in a random order.

import random
import ring { Arc, Key, Message, Node, Peer }
import ./network { fresh_shortcuts }

const peer_count = 400

// A peer's address is its position.
type Crowd {
  peers: List<Peer<Key, Int>> = [],
  wire: List<(Int, Message<Key, Int>)> = [],
  served: Int = 0,
  carried: Int = 0,
}

fn Crowd.handle_events(edit self, at: Int) {
  edit peer = @peers[at]
  while peer.next_event() is some(event) {
    match take event {
      :send(address, message) => @wire.push((address.to_int() else panic("no such peer"), message))
      :released(_, _) => peer.hand_over(0)
      :deliver(key, request) => {
        expect key == request
        @served += 1
      }
      :receipt(_, _, _) => panic("no request had a tag")
      :acquired(_, _, _) | :joined | :join_refused(_) | :cleared | :leave_refused | :refreshed => {}
    }
  }
}

fn Crowd.settle(edit self, edit rng: random.Rng) {
  for at in 0..@peers.size { @handle_events(at) }
  while not @wire.is_empty() {
    (to, message) = @wire.swap_remove(rng.below(@wire.size))
    @peers[to].receive(message)
    @carried += 1
    @handle_events(to)
  }
}

test "hundreds of peers join at once, and then leave at once" {
  var rng = random.new(1), crowd = Crowd {}
  var ids = List<Key>.filled_by(peer_count, i => Key(i) << 40)
  rng.shuffle(edit ids)
  for at, id in ids {
    me = Node { id, address: "{at}" }
    crowd.peers.push(if at == 0 { Peer.start(me) } else { Peer.join(me, "0") })
  }

  crowd.settle(edit rng)
  for peer in crowd.peers {
    after = if peer.me.id == 0 { Key(peer_count - 1) << 40 } else { peer.me.id - (1 << 40) }
    expect peer.arc() == Arc { after, through: peer.me.id }
  }

  for edit peer in crowd.peers {
    key = ids[rng.below(ids.size)]
    peer.leave()
    peer.submit(key, key)
  }

  crowd.settle(edit rng)
  expect crowd.peers.count(peer => peer.is_in_ring()) == 1 and crowd.served == peer_count
}

test "among 1,000 peers, a request averages at most 7 messages, and a refresh 120" {
  set_time_limit(120s)
  var rng = random.new(each(1, 2, 3)), crowd = Crowd {}
  for at in 0..1000 {
    me = Node { id: rng.next(), address: "{at}" }
    crowd.peers.push(if at == 0 { Peer.start(me) } else { Peer.join(me, "0") })
  }

  crowd.settle(edit rng)
  for edit peer in crowd.peers { peer.refresh() }
  crowd.settle(edit rng)
  members = crowd.peers.map(peer => peer.me).sorted_by(member => member.id)
  expected = crowd.peers.map(peer => fresh_shortcuts(peer.me, members))
  expect crowd.peers.map(peer => peer.shortcuts()) == expected

  crowd.carried = 0
  for _ in 0..2000 {
    key = rng.next()
    crowd.peers[rng.below(1000)].submit(key, key)
  }

  crowd.settle(edit rng)
  expect crowd.served == 2000 and crowd.carried <= 14_000

  crowd.carried = 0
  for at in 0..1000 {
    crowd.peers[at].refresh()
    crowd.settle(edit rng)
  }

  expect crowd.carried <= 120_000
  expect crowd.peers.map(peer => peer.shortcuts()) == expected
}

test "README.md's advice on refreshing works for peers that are added in rising order" {
  set_time_limit(120s)
  var rng = random.new(1), crowd = Crowd {}
  is_first_refresh = each(false, true)
  for at in 0..1000 {
    me = Node { id: Key(at) * (Key.max_value() / 1000), address: "{at}" }
    crowd.peers.push(if at == 0 { Peer.start(me) } else { Peer.join(me, "0") })
    crowd.settle(edit rng)
    if not is_first_refresh { crowd.peers[at].refresh() }
    crowd.settle(edit rng)
  }

  crowd.carried = 0
  for edit peer in crowd.peers { peer.refresh() }
  crowd.settle(edit rng)
  expect crowd.carried <= 80_000

  crowd.carried = 0
  for _ in 0..2000 {
    key = rng.next()
    crowd.peers[rng.below(1000)].submit(key, key)
  }

  crowd.settle(edit rng)
  expect crowd.served == 2000 and crowd.carried <= 14_000
}
