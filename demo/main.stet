// A key-value store that's spread over a ring. Its servers are all in this process, and a queue of
// bytes stands in for the network.

import bytes { Bytes }
import ring { Key, Message, Node, Peer }

data Put { value: Text }
data Entries { values: Map<Key, Text> = Map() }

Put is Bytes
Entries is Bytes

type Server { peer: Peer<Put, Entries>, values: Map<Key, Text> = Map() }
type Packet { to: Text, body: List<u8> }
type Cluster { servers: Map<Text, Server> = Map(), network: Deque<Packet> = Deque() }

// Does what the peer's events say, and returns false if the server is done.
fn Server.handle_events(edit self, edit network: Deque<Packet>) -> Bool {
  name = copy @peer.me.address
  while @peer.next_event() is some(event) {
    match take event {
      :send(to, message) => network.push_back(Packet { to, body: bytes.encode(message) })
      :deliver(key, put) => @values[key] = put.value
      :released(arc, _) => {
        @peer.hand_over(Entries { values: @values.filter((key, _) => arc.has(key)) })
        @values.retain((key, _) => not arc.has(key))
      }
      :acquired(arc, giver, entries) => {
        Console.print("  {name} takes {arc} from {giver.address}")
        for key, value in entries.values { @values[key] = value }
      }
      :receipt(tag, key, owner) =>
        Console.print("  {name} confirms write {tag}: {owner.address} has stored key {key}")
      :joined => {}
      :refreshed =>
        Console.print("  {name} has shortcuts to {@peer.shortcuts().map(it => it.address)}")
      :leave_refused => Console.print("  {name} is the last one, and stays")
      :join_refused(reason) => {
        Console.print("  {name} is refused: {reason}")
        return false
      }
      :cleared => {
        Console.print("  {name} exits")
        return false
      }
    }
  }

  true
}

fn Cluster.peer(self, name: Str) -> edit Peer<Put, Entries> {
  edit server = @servers.get(name) else panic("a server is only called while it's running")
  server.peer
}

fn Cluster.add(edit self, take peer: Peer<Put, Entries>) {
  @servers[copy peer.me.address] = Server { peer }
}

// Carries packets until there are none, and then prints who has what.
fn Cluster.run(edit self) {
  loop {
    for name in @servers.keys() {
      if not @servers[name].handle_events(edit @network) { _ = @servers.swap_remove(name) }
    }

    packet = @network.pop_front() else break
    message = bytes.try_decode<Message<Put, Entries>>(packet.body) else panic("a packet is damaged")
    @peer(packet.to).receive(message)
  }

  for name in @servers.keys().sorted() {
    Console.print("  {name} has {@servers[name].values.values().sorted()}")
  }
}

fn main() {
  var cluster = Cluster {}

  Console.print("Three servers join ash at once, and one has a duplicate identifier.")
  cluster.add(Peer.start(Node { id: 100, address: "ash" }))
  cluster.peer("ash").submit(50, Put { value: "apple" })
  cluster.peer("ash").submit(150, Put { value: "fig" })
  cluster.add(Peer.join(Node { id: 200, address: "birch" }, contact: "ash"))
  cluster.add(Peer.join(Node { id: 300, address: "cedar" }, contact: "ash"))
  cluster.add(Peer.join(Node { id: 200, address: "beech" }, contact: "ash"))
  cluster.run()

  Console.print("Now that the ring has settled, each server refreshes its shortcuts.")
  for name in cluster.servers.keys() { cluster.peer(name).refresh() }
  cluster.run()

  if cluster.peer("ash").next_hop(300) is some(:shortcut(target)) {
    Console.print("A value goes from ash straight to {target.address}, and a receipt comes back.")
  }

  cluster.peer("ash").submit_tagged(300, Put { value: "pear" }, tag: 1)
  cluster.run()

  Console.print("They all ask to leave, while a value is on its way.")
  for name in cluster.servers.keys() { cluster.peer(name).leave() }
  cluster.peer("ash").submit(250, Put { value: "plum" })
  cluster.run()
}
