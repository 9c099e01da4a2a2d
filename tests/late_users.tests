// Random runs with users that are less tidy than those in network.tests. They read one event at a
// time, however many calls they've made since, and really exit. An address that's free is given to
// a newcomer with any identifier, and every message travels as bytes.

import bytes
import random
import ring { Key, Message, Node, Peer, Tag }
import ./network { position }

const top = u64.max_value()
const keys: List<Key> = [0, 1, 2, 40, 41, 1 << 63, top - 1, top]
const address_count = 7

// A request adds its amount to its key's total.
type Totals = List<(Key, Int)>

type User {
  peer: Peer<Int, Totals>,
  totals: Totals = [],
  parcel: Totals? = none,
  is_member: Bool = false,
  is_leaving: Bool = false,
  may_exit: Bool = false,
  is_refreshing: Bool = false,
  // A tagged request's tag is its amount.
  unconfirmed: List<(Tag, Key)> = [],
}

// An address is a position in `users`.
type Town {
  users: List<User?>,
  wire: List<(Size, List<u8>)> = [],
  expected: Totals,
  served: Set<(Tag, Key, Node)> = Set(),
  rng: random.Rng,
}

fn add(edit totals: Totals, key: Key, amount: Int) {
  edit entry = totals.first_where(entry => entry.0 == key) else panic("this key isn't here")
  entry.1 += amount
}

fn Town.new(seed: u64) -> Town {
  totals: Totals = keys.map(key => (key, 0))
  var users = List<User?>.filled(address_count, none)
  users[0] = User { peer: Peer.start(Node { id: 40, address: "0" }), totals, is_member: true }
  Town { users, expected: totals, rng: random.new(seed) }
}

// The user acts on one event, or else exits if it may. Returns whether it did either.
fn Town.read(edit self, at: Size) -> Bool {
  edit user = @users[at] else return false
  event = user.peer.next_event() else {
    if not user.may_exit { return false }
    expect user.totals.is_empty() and user.parcel is none
    @users[at] = none
    return true
  }

  match take event {
    :send(address, message) => @wire.push((position(address), bytes.encode(message)))
    :deliver(key, amount) => {
      add(edit user.totals, key, amount)
      @served.add((Tag(amount), key, user.peer.me))
    }
    :released(arc, _) => {
      expect user.parcel is none
      user.parcel = user.totals.filter(entry => arc.has(entry.0))
      user.totals.retain(entry => not arc.has(entry.0))
    }
    :acquired(_, _, totals) => user.totals.append(totals)
    :joined => user.is_member = true
    :join_refused(_) | :cleared => {
      expect not user.is_refreshing and user.unconfirmed.is_empty()
      user.may_exit = true
    }
    :leave_refused => user.is_leaving = false
    :refreshed => {
      expect user.is_refreshing
      user.is_refreshing = false
    }
    :receipt(tag, key, server) => {
      expect @served.has((tag, key, server))
      due = user.unconfirmed.find((tag, key)) else panic("this receipt isn't due")
      _ = user.unconfirmed.remove(due)
    }
  }

  true
}

fn Town.pack(edit self, at: Size) -> Bool {
  edit user = @users[at] else return false
  parcel = user.parcel.take() else return false
  user.peer.hand_over(parcel)
  true
}

fn Town.carry(edit self) -> Bool {
  if @wire.is_empty() { return false }
  (to, packet) = @wire.swap_remove(@rng.below(@wire.size))
  message = bytes.try_decode<Message<Int, Totals>>(packet) else panic("a packet is damaged")
  if edit @users[to] is some(user) {
    user.peer.receive(message)
    return true
  }

  // Only a newcomer can find that nobody is there, and it's then dropped, as README.md says.
  edit sender = @users[position(message.from.address)] else panic("its sender has exited too")
  expect not sender.peer.is_in_ring() and not sender.is_member and not sender.may_exit
  sender.may_exit = true
  true
}

// It's usually a member, but may be any address.
fn Town.some_contact(edit self) -> Size {
  loop {
    at = @rng.below(address_count)
    if @users[at]?.is_member == true or @rng.below(16) == 0 { return at }
  }
}

fn Town.add_work(edit self, at: Size) {
  key = keys[@rng.below(keys.size)]
  edit user = @users[at] else {
    contact = @some_contact()
    @users[at] = User { peer: Peer.join(Node { id: key, address: "{at}" }, "{contact}") }
    return
  }

  if not user.peer.is_in_ring() { return }
  if @rng.below(4) == 0 {
    user.peer.leave()
    user.is_leaving = true
  } else {
    amount = 1 + @rng.below(1 << 30)
    user.peer.submit(key, amount)
    add(edit @expected, key, amount)
  }
}

fn Town.submit_tagged(edit self, at: Size) {
  key = keys[@rng.below(keys.size)]
  amount = 1 + @rng.below(1 << 30)
  edit user = @users[at] else return
  if not user.peer.is_in_ring() { return }
  user.peer.submit_tagged(key, amount, Tag(amount)) catch :leaving {
    expect user.is_leaving and not user.unconfirmed.is_empty()
    return
  }

  user.unconfirmed.push((Tag(amount), key))
  add(edit @expected, key, amount)
}

fn Town.refresh(edit self, at: Size) {
  edit user = @users[at] else return
  if not user.peer.is_in_ring() or user.is_refreshing { return }
  user.peer.refresh() catch :leaving { return }
  user.is_refreshing = true
}

fn Town.settle(edit self) {
  loop {
    for at in 0..address_count {
      while @read(at) or @pack(at) {}
    }

    if not @carry() { return }
  }
}

test "users that read their events late lose nothing, and get every answer" (seed: u64) {
  var town = Town(seed)
  has_refreshes = each(false, true)
  has_tags = each(false, true)
  pace = 20 + town.rng.below(100)
  for _ in 0..20_000 {
    at = town.rng.below(address_count)
    if town.rng.below(pace) == 0 { town.add_work(at) }
    if has_refreshes and town.rng.below(pace) == 0 { town.refresh(at) }
    if has_tags and town.rng.below(pace) == 0 { town.submit_tagged(at) }
    match town.rng.below(6) {
      0 => _ = town.pack(at)
      1 => _ = town.carry()
      else => _ = town.read(at)
    }
  }

  town.settle()

  var totals = Totals()
  for user in town.users.filter_map(user => user) {
    expect user.is_member and not user.is_leaving and not user.is_refreshing
    expect user.unconfirmed.is_empty()
    expect user.totals.all(entry => user.peer.owns(entry.0))
    totals.extend(user.totals)
  }

  expect totals.sorted() == town.expected
}
