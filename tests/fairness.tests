// Newcomers that wait at one peer get their turns in the order that they came.

import ring { Key, Node }
import ./network { Move, Network }

// Newcomers have lower identifiers, and all knock at the founder.
const founder_id: Key = 1000

// The line is a plain model of the newcomers that are waiting at the founder.
type Door { network: Network, line: List<Node> = [] }

fn Door.new() -> Door { Door { network: Network.new([founder_id], []) } }

fn Door.knock(edit self, id: Key) {
  @network.join(id, contact: 0)
  newcomer = copy @network.hosts[@network.hosts.size - 1].peer.me
  if @network.hosts[0].peer.owns(id) { @line.push(newcomer) }
  @make(:carry(@network.wire.size - 1))
}

// The founder has admitted someone if the move gives it a new predecessor.
fn Door.make(edit self, move: Move) {
  before = @network.hosts[0].peer.predecessor()
  _ = @network.make(move)
  founder = @network.hosts[0].peer
  if founder.predecessor() == before { return }

  expect founder.predecessor() == @line.first()
  @line.retain(newcomer => founder.owns(newcomer.id))
}

fn Door.finish(edit self) {
  while @network.moves().first() is some(move) { @make(move) }
  @network.check_at_rest()
  expect @line.is_empty()
}

test "the newcomer that has waited longest gets in next, while others keep coming" {
  var door = Door()
  for id in 1..20 {
    door.knock(Key(id))
    for _ in 0..2 { door.make(door.network.moves()[0]) }
  }

  door.finish()
}

// Some are sent on to an earlier newcomer's arc, and the rest have to keep their order.
test "newcomers with any identifiers keep their order" (knocks: List<(u8, Bool)>) {
  var door = Door()
  for (id, is_late) in knocks {
    if is_late and door.network.moves().first() is some(move) { door.make(move) }
    door.knock(id)
  }

  door.finish()
}
