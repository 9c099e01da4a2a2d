// A user's own requests and cargo may hold the values that this package gives it.

import bytes { Bytes }
import json { Json }
import ring { Arc, Hop, Key, Message, Node, Peer, Problem, Refusal }

data Snapshot { arc: Arc, file: Text }

Snapshot is Bytes
Snapshot is Json

test "cargo that names its arc travels as bytes or JSON" {
  var giver = Peer<Int, Snapshot>.start(Node { id: 50, address: "a" })
  var taker = Peer<Int, Snapshot>.join(Node { id: 20, address: "b" }, contact: "a")
  some(:send(_, knock)) = taker.next_event() else panic("a newcomer has to knock")
  giver.receive(knock)

  some(:released(arc, _)) = giver.next_event() else panic("no arc was released")
  snapshot = Snapshot { arc, file: "part-1" }
  giver.hand_over(snapshot)

  some(:send(_, handover)) = giver.next_event() else panic("no handover was sent")
  carried = each(
    bytes.try_decode<Message<Int, Snapshot>>(bytes.encode(handover)),
    json.try_decode<Message<Int, Snapshot>>(json.encode(handover)),
  )

  taker.receive(carried else panic("the handover is damaged"))
  expect taker.next_event() == :acquired(arc, giver.me, snapshot)
}

// This has each of the package's public types that's plain data.
data Report { key: Key, arc: Arc, node: Node, hop: Hop, refusal: Refusal, problem: Problem }

Report is Bytes
Report is Json

test "each of the package's values reads back inside a user's record" (report: Report) {
  expect bytes.try_decode<Report>(bytes.encode(report)) == report
  expect json.try_decode<Report>(json.encode(report)) == report
}
