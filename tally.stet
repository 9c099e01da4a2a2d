// Addresses that may each be there several times. Every peer in a ring may have a shortcut to the
// same one, so this is a Map, and not a List that would have to be searched.

type Count = Int where it >= 1

// Room for this many addresses isn't worth freeing.
const least_room = 4

internal type Tally {
  counts: Map<Text, Count>,
  // The most addresses that the Map has had to find room for, since it last gave any back.
  room: Size = least_room,
}

internal fn Tally.new() -> Tally {
  claim result.total() == 0 and every address: Text { result.count(address) == 0 }

  Tally { counts: Map() }
}

internal spec fn Tally.total(self) -> Int {
  opaque

  claim result >= 0

  @counts.values().sum()
}

internal spec fn Tally.count(self, address: Text) -> Int {
  opaque

  claim result >= 0

  @counts.get(address) else 0
}

internal fn Tally.is_empty(self) -> Bool {
  claim result == (@total() == 0)

  @counts.is_empty()
}

internal fn Tally.has(self, address: Str) -> Bool {
  claim if result { @total() > 0 }

  @counts.has(address)
}

internal fn Tally.add(edit self, address: Str) {
  claim @total() == (old self).total() + 1
  claim every other: Text {
    @count(other) == (old self).count(other) + if other == address { 1 } else { 0 }
  }

  @counts[address] = (@counts.get(address) else 0) + 1
  @room = max(@room, @counts.size)
}

// Removes the address once.
internal fn Tally.remove(edit self, address: Str) {
  require @has(address)
  claim @total() == (old self).total() - 1
  claim every other: Text {
    @count(other) == (old self).count(other) - if other == address { 1 } else { 0 }
  }

  count = @counts[address]
  if count == 1 { @counts.swap_remove(address) } else { @counts[address] = count - 1 }

  // Shrinking visits every address, so it waits until a quarter of them have gone.
  needed = max(@counts.size, least_room)
  if needed * 4 <= @room * 3 {
    @counts.shrink_to_fit()
    @room = needed
  }
}

// Removes any one address once, and returns it.
internal fn Tally.pop(edit self) -> Text? {
  claim (result is none) == (old self).is_empty()
  claim @total() == (old self).total() - if result is none { 0 } else { 1 }
  claim every other: Text {
    @count(other) == (old self).count(other) - if result == other { 1 } else { 0 }
  }

  if @is_empty() { return none }
  address = copy @counts.key_at(0)
  @remove(address)
  address
}
