// Many newcomers that knock at one peer at once.

import random
import ring { Key }
import runtime
import ../test/swarm { Swarm }

// The identifiers rise in several laps of the ring, and each may come some places late. That
// runs from rising order to a random one. Newcomers may share identifiers, and the order may be
// reversed.
data Order { laps: Int, lateness: u16, copies: Int, is_reversed: Bool }
  where 1 <= laps <= 8 and 1 <= copies <= 3

fn Order.ids(self, count: Int, founder: Key, seed: u64) -> List<Key> {
  var rng = random.new(seed)
  arrivals = List.filled_by(count, i => {
    place = i % @laps * count + i + rng.below(Int(@lateness) + 1)
    (place, founder +% Key(1 + i / @copies))
  })

  ids = arrivals.sorted().map(((_, id)) => id)
  if @is_reversed { ids.reversed() } else { ids }
}

// Unlike time, this count is the same in every run.
fn steps_so_far() -> Int { runtime.read(:test_steps) else panic("steps aren't counted") }

test "joins take few steps for each message, in any order" (order: Order, founder: Key, seed: u64) {
  set_time_limit(120s)

  // Falling identifiers take about n²/2 messages, so fewer of them make a long enough run.
  ids = order.ids(if order.is_reversed { 200 } else { 2000 }, founder, seed)
  var swarm = Swarm(founder)
  before = steps_so_far()
  swarm.join_at_once(ids)
  expect (steps_so_far() - before) / swarm.carried <= 2000
  expect swarm.joined == Set.of(ids).size
}
