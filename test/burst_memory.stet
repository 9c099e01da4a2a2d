// The memory that very large bursts take, and leave behind.

import ring { Key }
import tasks
import ./swarm { Swarm }

fn weights_after_slow_joins(rounds: Int, requests: Int) -> List<Int> {
  var swarm = Swarm()
  for id in 1..=rounds { swarm.join_slowly(Key(id), requests) }
  if swarm.served != rounds * requests or swarm.receipts != swarm.served {
    panic("{swarm.served} requests were served, with {swarm.receipts} receipts")
  }

  swarm.weigh_peers()
}

// Weighing the peers ends them, so each number of rounds has a run of its own.
fn requests_that_waited_leave_nothing_behind() {
  for rounds in 1..=8 {
    quiet = weights_after_slow_joins(rounds, requests: 0)
    for at, weight in weights_after_slow_joins(rounds, requests: 500_000) {
      if weight - quiet[at] > 2048 { panic("peer {at} keeps {weight} bytes after round {rounds}") }
    }
  }
}

fn newcomers_with_falling_ids_all_join() {
  var swarm = Swarm()
  swarm.join_at_once(List.filled_by(4000, i => Key(4000 - i)))
  if swarm.joined != 4000 or swarm.carried != 8_017_999 {
    panic("{swarm.joined} newcomers joined, in {swarm.carried} messages")
  }
}

fn main() {
  tasks.isolated(
    limits: tasks.Limits { memory: 1 << 30 },
    () => requests_that_waited_leave_nothing_behind(),
  )

  // The work may briefly take three times its limit, and has to fit in 100 MB.
  tasks.isolated(
    limits: tasks.Limits { memory: 30 << 20 },
    () => newcomers_with_falling_ids_all_join(),
  )
}
