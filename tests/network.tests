// A simulated network of the package's users, which checks the rules in NOTES.md from the outside.
// Any message, and any of a user's actions, may be the next to happen.
//
// Each watched key has one record, which the users keep and move as the events tell them to. A
// request is a serial number, and serving it writes that in the key's record.

import ring { Arc, Hop, Key, Message, Node, Peer, Refusal, Tag }

type Serial = Int

pub data Record { key: Key, served: List<Serial> = [] }

// What the submitter of a tagged request has to be told.
pub data Receipt { serial: Serial, tag: Tag, key: Key, server: Node }

pub type Action = pack | submit(Key, Serial) | submit_tagged(Key, Serial, Tag) | leave | refresh
pub type Status = joining | member | refused(Refusal) | cleared

pub data Envelope {
  to: Size,
  message: Message<Serial, List<Record>>,
  is_knock: Bool = false,
  // The keys whose records are inside.
  keys: List<Key> = [],
  // The only reason that its sender could have had to refuse a newcomer, when it sent this.
  fair_refusal: Refusal? = none,
  receipt: Receipt? = none,
}

// A peer and its user. Its address is its position in the network.
pub data Host {
  peer: Peer<Serial, List<Record>>,
  status: Status,
  records: List<Record> = [],
  // The records of a released arc, until they're handed over.
  parcel: List<Record> = [],
  // The arc that it released last, and who to, for as long as its requests follow it there.
  released: (Arc, Node)? = none,
  to_do: List<Action> = [],
  is_leaving: Bool = false,
  is_refreshing: Bool = false,
  // Its tagged requests that have had no receipt yet.
  unconfirmed: List<(Serial, Tag)> = [],
  receipts: List<Receipt> = [],
}

pub data Network {
  watched: List<Key>,
  hosts: List<Host>,
  wire: List<Envelope> = [],
  accepted: List<(Key, Serial)> = [],
  next_serial: Int = 0,
}

// Both kinds name things by their positions: an envelope, or a host and one of its actions.
pub type Move = carry(Size) | act(Size, Size)

// Makes a ring that has settled, with a host for each identifier.
pub fn Network.new(ids: [Key], watched: [Key]) -> Network {
  founder = Host {
    peer: Peer.start(Node { id: ids[0], address: "0" }),
    status: :member,
    records: watched.map(key => Record { key }),
  }

  var network = Network { watched, hosts: [founder] }
  for id in ids[1..] {
    network.join(id, contact: 0)
    network.settle()
  }

  network
}

// A newcomer gets a new address, unless it's `replacing` a host that has exited.
pub fn Network.join(edit self, id: Key, contact: Size, replacing: Size? = none) {
  address = "{replacing else @hosts.size}"
  var peer = Peer<Serial, List<Record>>.join(Node { id, address }, "{contact}")
  some(:send(to, message)) = peer.next_event() else panic("a newcomer has to knock")
  @wire.push(Envelope { to: position(to), message, is_knock: true })

  host = Host { peer, status: :joining }
  if replacing is some(at) { @hosts[at] = host } else { @hosts.push(host) }
}

// The host will submit a request at some time while it's in the ring.
pub fn Network.plan_request(edit self, at: Size, key: Key, tag: Tag? = none) {
  request = @new_request(key, tag)
  @hosts[at].to_do.push(request)
}

pub fn Network.new_request(edit self, key: Key, tag: Tag?) -> Action {
  serial = @next_serial
  @next_serial += 1
  if tag is some(number) { :submit_tagged(key, serial, number) } else { :submit(key, serial) }
}

// The host will ask to leave at some time while it's in the ring.
pub fn Network.plan_leave(edit self, at: Size) { @hosts[at].to_do.push(:leave) }

// The host will ask to refresh at some time while it's in the ring.
pub fn Network.plan_refresh(edit self, at: Size) { @hosts[at].to_do.push(:refresh) }

// Has every member of a ring at rest refresh, and checks what they find.
pub fn Network.refresh_all(edit self) {
  for member in @members() { @act(position(member.address), :refresh) }
  @settle()
  @check_shortcuts_are_fresh()
}

// Returns all that could happen next.
pub fn Network.moves(self) -> List<Move> {
  var moves = List<Move>.filled_by(@wire.size, i => :carry(i))
  for at, host in @hosts {
    if host.status is :member {
      for i in 0..host.to_do.size { moves.push(:act(at, i)) }
    }
  }

  moves
}

// Makes a move, and returns the position of the host that it changed.
pub fn Network.make(edit self, move: Move) -> Size {
  match move {
    :carry(i) => {
      envelope = @wire.remove(i)
      @hosts[envelope.to].peer.receive(envelope.message)
      if envelope.receipt is some(receipt) { @hosts[envelope.to].expect_receipt(receipt) }
      @handle_events(envelope.to, cause: envelope.message.from, envelope.fair_refusal)
      envelope.to
    }
    :act(at, i) => {
      @act(at, @hosts[at].to_do.remove(i))
      at
    }
  }
}

// Lets everything that's under way finish, oldest first.
pub fn Network.settle(edit self) {
  while @moves().first() is some(move) {
    _ = @make(move)
    @check()
  }

  @check_at_rest()
}

// The host does this now.
pub fn Network.act(edit self, at: Size, action: Action) {
  edit host = @hosts[at]
  match action {
    :pack => {
      keys = host.parcel.map(record => record.key)
      host.peer.hand_over(replace(edit host.parcel, []))
      some(:send(address, message)) = host.peer.next_event() else panic("no handover was sent")
      @wire.push(Envelope { to: position(address), message, keys })
    }
    :submit(key, serial) => {
      hop = host.peer.next_hop(key)
      host.peer.submit(key, serial)
      @accepted.push((key, serial))
      if host.expect_hop(hop) is some(envelope) { @wire.push(envelope) }
    }
    :submit_tagged(key, serial, tag) => {
      hop = host.peer.next_hop(key)
      host.peer.submit_tagged(key, serial, tag) catch :leaving {
        expect host.is_leaving and not host.unconfirmed.is_empty()
        expect host.peer.arc() is none and not host.to_do.has(:pack)
        return
      }

      @accepted.push((key, serial))
      host.unconfirmed.push((serial, tag))
      if host.expect_hop(hop) is some(envelope) { @wire.push(envelope) }
    }
    :leave => {
      host.peer.leave()
      host.is_leaving = true
    }
    :refresh if host.is_leaving => expect host.peer.refresh() fails :leaving
    :refresh => {
      host.peer.refresh()
      host.is_refreshing = true
    }
  }

  @handle_events(at, cause: copy host.peer.me)
}

// Takes the message of a request that was just submitted, unless it stays here.
fn Host.expect_hop(edit self, hop: Hop?) -> Envelope? {
  some(:successor(node) | :handover(node) | :shortcut(node)) = hop else return none
  @expect_message(to: position(node.address))
}

fn Host.expect_message(edit self, to: Size) -> Envelope {
  some(:send(address, message)) = @peer.next_event() else panic("no message was sent")
  expect address == "{to}" and address != @peer.me.address
  Envelope { to, message }
}

fn Host.expect_receipt(edit self, receipt: Receipt) {
  expect @peer.next_event() == :receipt(receipt.tag, receipt.key, receipt.server)
  at = @unconfirmed.find((receipt.serial, receipt.tag)) else panic("this receipt isn't due")
  _ = @unconfirmed.remove(at)
  @receipts.push(receipt)
}

// The host has just served a request. If that had a tag, its next event has to confirm it.
fn Network.expect_confirmation(edit self, at: Size, key: Key, serial: Serial) {
  for submitter in 0..@hosts.size {
    (_, tag) = @hosts[submitter].unconfirmed.first_where(entry => entry.0 == serial) else continue
    edit host = @hosts[at]
    receipt = Receipt { serial, tag, key, server: host.peer.me }
    if submitter == at {
      host.expect_receipt(receipt)
    } else {
      @wire.push(Envelope { ..host.expect_message(to: submitter), receipt })
    }
  }
}

// `cause` is the peer whose message or action led to the events.
fn Network.handle_events(edit self, at: Size, cause: Node, fair_refusal: Refusal? = none) {
  var was_refused_leave = false
  while @hosts[at].peer.next_event() is some(event) {
    edit host = @hosts[at]
    match take event {
      :send(address, message) => {
        expect position(address) != at or host.status is :joining  // It may be its own contact.
        @wire.push(Envelope { to: position(address), message, fair_refusal: host.fair_refusal() })
      }
      :deliver(key, serial) => {
        edit record = host.records.first_where(record => record.key == key) else {
          panic("a request was delivered to a host without its key's record")
        }

        record.served.push(serial)
        @expect_confirmation(at, key, serial)
      }
      :receipt(_, _, _) => panic("no request that was served called for this receipt")
      :released(arc, taker) => {
        expect not host.to_do.has(:pack)
        host.released = (arc, taker)
        host.parcel = host.records.filter(record => covers(arc, record.key))
        host.records.retain(record => not covers(arc, record.key))
        host.to_do.push(:pack)
      }
      :acquired(arc, giver, records) => {
        expect giver == cause
        expect records.map(record => record.key) == @watched.filter(key => covers(arc, key))
        host.records.append(records)
        host.records.sort_by(record => record.key)
      }
      :joined => {
        expect host.status is :joining
        host.status = :member
      }
      :join_refused(reason) => {
        expect host.status is :joining and reason == fair_refusal
        expect reason is :contact_not_in_ring or cause.id == host.peer.me.id
        host.status = :refused(reason)
      }
      :cleared => {
        expect host.is_leaving and host.records.is_empty() and not host.to_do.has(:pack)
        expect not host.is_refreshing and host.unconfirmed.is_empty()
        host.is_leaving = false
        host.status = :cleared
      }
      :leave_refused => {
        expect host.is_leaving
        host.is_leaving = false
        was_refused_leave = true
      }
      :refreshed => {
        expect host.is_refreshing and host.status is :member
        host.is_refreshing = false
      }
    }
  }

  // No event says when requests stop following an arc, but it can't be before the taker has it.
  if @hosts[at].released is some((arc, taker))
      and @hosts[at].peer.next_hop(arc.through) is not some(:handover(_)) {
    expect @hosts[position(taker.address)].peer.owns(arc.through)
    @hosts[at].released = none
  }

  @hosts[at].check_peer(@watched)
  if was_refused_leave { expect @members().size == 1 }
}

fn Host.fair_refusal(self) -> Refusal? {
  if @status is not :member { return :contact_not_in_ring }
  if @released is some((arc, _)) and arc.through == @peer.me.id { none } else { :duplicate_id }
}

// Checks that the peer says the same as its events did.
fn Host.check_peer(self, watched: [Key]) {
  expect @peer.is_in_ring() == (@status is :member)

  distances = @peer.shortcuts().map(target => target.id -% @peer.me.id)
  for i, distance in distances { expect distance > (distances.get(i - 1) else 0) }
  expect distances.is_empty() or (@status is :member and not @is_leaving)

  for key in watched {
    has_record = @records.any(record => record.key == key)
    expect @peer.owns(key) == has_record
    expect @peer.next_hop(key)
      == if has_record {
        :here
      } else if @released is some((arc, taker)) and covers(arc, key) {
        :handover(taker)
      } else {
        @clockwise_hop(key)
      }
  }
}

// A plain model of where a request goes if its key isn't here, or being handed over from here.
fn Host.clockwise_hop(self, key: Key) -> Hop? {
  successor = try @peer.successor()
  on_the_way = Arc { after: @peer.me.id, through: key }
  choices = (@peer.shortcuts() + [successor]).filter(node => covers(on_the_way, node.id))
  nearest = choices.min_by(node => key -% node.id) else successor
  if nearest == successor { :successor(successor) } else { :shortcut(nearest) }
}

// Checks the rules that hold at every moment.
pub fn Network.check(self) {
  for key in @watched {
    owners = @hosts.count(host => host.peer.owns(key))
    packing = @hosts.count(host => host.parcel.any(record => record.key == key))
    expect owners + packing + @wire.count(envelope => envelope.keys.has(key)) == 1
  }

  expect @wire.all(
    envelope => envelope.is_knock or @hosts[envelope.to].status is :joining | :member
  )

  members = @members()
  for i in 1..members.size { expect members[i - 1].id != members[i].id }
  for host in @hosts {
    expect host.peer.shortcuts().all(target => members.has(target))
  }
}

// Checks the rules that hold when nothing more can happen.
pub fn Network.check_at_rest(self) {
  members = @members()
  for i, member in members {
    before = members[(i + members.size - 1) % members.size]
    peer = @hosts[position(member.address)].peer
    expect peer.predecessor() == before and peer.successor() == members[(i + 1) % members.size]
    expect peer.arc() == Arc { after: before.id, through: member.id }
    expect @hosts[position(member.address)].released is none
  }

  var served = List<(Key, Serial)>()
  for host in @hosts {
    expect host.status is not :joining and not host.is_leaving and not host.is_refreshing
    expect host.unconfirmed.is_empty()
    for record in host.records {
      for serial in record.served { served.push((record.key, serial)) }
    }
  }

  expect served.sorted() == @accepted.sorted()
}

pub fn Network.check_shortcuts_are_fresh(self) {
  members = @members()
  for member in members {
    expect @hosts[position(member.address)].peer.shortcuts() == fresh_shortcuts(member, members)
  }
}

// A plain model of a refresh, which finds the owner of each of the 64 keys. The members are sorted.
pub fn fresh_shortcuts(me: Node, members: [Node]) -> List<Node> {
  var owners = List<Node>()
  for power in 0..64 {
    key = me.id +% (Key(1) << power)
    owner = members.first_where(member => member.id >= key) else members[0]
    if owner != me { owners.push_unique(owner) }
  }

  owners
}

// Returns the ring's members in the order of their identifiers.
pub fn Network.members(self) -> List<Node> {
  var members = List<Node>()
  for host in @hosts {
    if host.status is :member { members.push(host.peer.me) }
  }

  members.sort_by(member => member.id)
  members
}

pub fn position(address: Str) -> Size {
  Size(address.to_int() else panic("no host has this address"))
}

// This measures distances, so that it shares nothing with Arc.has.
fn covers(arc: Arc, key: Key) -> Bool { key -% arc.after -% 1 <= arc.through -% arc.after -% 1 }
