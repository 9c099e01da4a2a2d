// The circular key space, and stretches of it.

import bytes { Bytes }
import json { Json }

// Keys run clockwise from 0 to 2^64 - 1, and then start again. A peer's identifier is a key too.
pub type Key = u64

// The keys that come after `after`, going clockwise, up to and including `through`. An arc is never
// empty, so if its ends are equal, it's the whole ring.
pub data Arc { after: Key, through: Key }

pub fn Arc.has(self, key: Key) -> Bool {
  claim result == (steps(@after, key) <= steps(@after, @through))

  if @after < @through { @after < key <= @through } else { key > @after or key <= @through }
}

// Whether a cut just after this key leaves an arc on each side.
internal fn Arc.can_split_at(self, key: Key) -> Bool {
  // The two parts have each of the arc's keys once, and no others.
  claim if result {
    every other: Key {
      in_first = Arc { after: @after, through: key }.has(other)
      in_second = Arc { after: key, through: @through }.has(other)
      @has(other) == (in_first or in_second) and not (in_first and in_second)
    }
  }

  @has(key) and key != @through
}

// The number of clockwise steps from one key to another, which is 0 from a key to itself.
internal fn distance(from: Key, to: Key) -> u64 {
  claim result == if from == to { 0 } else { steps(from, to) }

  to -% from
}

pub Arc is Bytes
pub Arc is Json

Arc is Shown {
  fn text(self) -> Text { "({@after}, {@through}]" }
}

// The number of clockwise steps from one key to another. From a key to itself is a whole lap.
spec fn steps(from: Key, to: Key) -> Int {
  if to > from { to - from } else { to - from + (1 << 64) }
}
