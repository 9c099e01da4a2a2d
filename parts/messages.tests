// The messages' written forms.

import codec

test "a message reads back from bytes and from JSON" (message: TestMessage) {
  expect bytes.try_decode<TestMessage>(bytes.encode(message)) == message
  expect json.try_decode<TestMessage>(json.encode(message)) == message
}

// Peers of two releases meet while a ring is being upgraded. The formats are made from private
// names, so renaming one would change them.
test "each kind of message is still written as it was" {
  other = Node { id: 9, address: "b" }
  samples: List<(Body<Text, Text>, Text, Text)> = [
    (:knock, `"knock"`, "c01902"),
    (:refuse(:duplicate_id), `{"refuse":"duplicate_id"}`, "c1a235c07e76"),
    (:refuse(:contact_not_in_ring), `{"refuse":"contact_not_in_ring"}`, "c1a235c03ce6"),
    (:route(:request(7, "get")), `{"route":{"request":[7,"get"]}}`, "c1048dc218370743676574"),
    (
      :straggler(:join(other)),
      `{"straggler":{"join":{"id":9,"address":"b"}}}`,
      "c18440c15b75823905d85d416209",
    ),
    (:reserve, `"reserve"`, "c0623c"),
    (:grant, `"grant"`, "c038d6"),
    (
      :handover(other, u64.max_value(), "data"),
      `{"handover":[{"id":9,"address":"b"},18446744073709551615,"data"]}`,
      "c397c7823905d85d4162091fffffffffffffffff4464617461",
    ),
    (:relink, `"relink"`, "c0b2f5"),
    (:close(3), `{"close":3}`, "c1e81c03"),
    (:offer, `"offer"`, "c00408"),
    (:decline, `"decline"`, "c0d3c8"),
    (
      :shortcut(:lookup(7, other)),
      `{"shortcut":{"lookup":[7,{"id":9,"address":"b"}]}}`,
      "c178eec2d37207823905d85d416209",
    ),
    (:drop(3), `{"drop":3}`, "c1292403"),
    (:withdraw, `"withdraw"`, "c0399c"),
    (
      :route(:tagged(7, "put", 3, "b")),
      `{"route":{"tagged":[7,"put",3,"b"]}}`,
      "c1048dc411300743707574034162",
    ),
    (
      :receipt(u64.max_value(), 7),
      `{"receipt":[18446744073709551615,7]}`,
      "c2a5581fffffffffffffffff07",
    ),
  ]

  for (body, as_json, as_hex) in samples {
    message = Message { from: Node { id: 5, address: "a" }, body }
    expect json.encode(message) == `{"from":{"id":5,"address":"a"},"body":` + as_json + "}"
    expect codec.hex(bytes.encode(message)) == "82b815dfa2823905d85d416105" + as_hex
  }
}
