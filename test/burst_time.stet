// The time that 100,000 joins take, when all the newcomers knock at one peer at once.

import ring { Key }
import runtime
import ./swarm { Swarm }

const newcomers = 100_000

// Other work on the machine doesn't add to this.
fn cpu_time() -> Duration {
  1us * (runtime.read(:cpu_micros) else panic("CPU time isn't counted"))
}

fn expect_quick_joins(messages: Int, id_of: fn(Int) -> Int) {
  var swarm = Swarm()
  started = cpu_time()
  swarm.join_at_once(List.filled_by(newcomers, i => Key(id_of(i))))
  took = cpu_time() - started
  if swarm.joined != newcomers or swarm.carried != messages or took >= 5s {
    panic("{swarm.joined} newcomers joined, in {swarm.carried} messages and {took}")
  }
}

fn main() {
  expect_quick_joins(499_999, i => i + 1)
  expect_quick_joins(549_999, i => (i ^ 1) + 1)  // 2, 1, 4, 3, …
}
