// The turns that are waiting at a peer, in order.
//
// Each release takes out the turns that were about its arc. Those may be anywhere in a long line,
// and are often few, so looking at every turn would make a burst of joins quadratic. The line is a
// tree instead, and a release skips each stretch whose turns are all beyond its arc.

part of ring

// `owner` is the identifier of the peer.
type Line { owner: Key, all: Stretch = :empty }
  claim @all.is_valid(@owner)

// Some turns that are next to each other in a line.
type Stretch = empty | one(Rank, Turn) | fork(Fork)

type Fork { front: Stretch, back: Stretch, least_rank: Rank, height: Int }

// A key's place in the order in which the owner would release its keys. Its identifier comes last.
type Rank = u64

fn rank_of(key: Key, owner: Key) -> Rank { distance(owner +% 1, key) }

fn Turn.rank(self, owner: Key) -> Rank {
  match self {
    :admit(newcomer) => rank_of(newcomer.id, owner)
    :let_predecessor_leave => 0  // Any release gives the owner another predecessor.
    :leave => rank_of(owner, owner)
  }
}

spec fn Line.items(self) -> [Turn] { @all.items() }

fn Line.is_empty(self) -> Bool { @all is :empty }

fn Line.has_newcomer(self) -> Bool { @all.has_newcomer() }

fn Line.push_back(edit self, take turn: Turn) {
  claim @items() == (old self).items() + [old turn] and @owner == old @owner

  rank = turn.rank(@owner)
  @all.push_back(rank, turn)
}

fn Line.push_front(edit self, take turn: Turn) {
  claim @items() == [old turn] + (old self).items() and @owner == old @owner

  rank = turn.rank(@owner)
  @all.push_front(rank, turn)
}

fn Line.pop_front(edit self) -> Turn? {
  claim @owner == old @owner and (result is none) == (old self).is_empty()
  claim if result is some(turn) { [turn] + @items() == (old self).items() }
  claim if result is none { (old self).items().is_empty() and identical(self, old self) }

  @all.pop_front()
}

// Removes the turns that a release through this key affects, and returns them in their order.
fn Line.remove_through(edit self, key: Key) -> List<Turn> {
  spec limit = rank_of(key, old @owner)
  claim @owner == old @owner
  claim result == (old self).items().filter(turn => turn.rank(@owner) <= limit)
  claim @items() == (old self).items().filter(turn => turn.rank(@owner) > limit)

  var removed = List<Turn>()
  @all.remove_through(rank_of(key, @owner), edit removed)
  removed
}

spec fn Stretch.items(self) -> [Turn] {
  match self {
    :empty => []
    :one(_, turn) => [turn]
    :fork(fork) => fork.front.items() + fork.back.items()
  }
}

spec fn Stretch.is_valid(self, owner: Key) -> Bool {
  claim if result {
    every turn in @items() { turn.rank(owner) >= @least_rank() }
  }

  match self {
    :empty => true
    :one(rank, turn) => rank == turn.rank(owner)
    :fork(fork) => fork.front is not :empty
      and fork.front.is_valid(owner)
      and fork.back.is_valid(owner)
      and fork.least_rank == min(fork.front.least_rank(), fork.back.least_rank())
  }
}

fn Stretch.least_rank(self) -> Rank {
  match self {
    :empty => Rank.max_value()
    :one(rank, _) => rank
    :fork(fork) => fork.least_rank
  }
}

fn Stretch.height(self) -> Int {
  if self is :fork(fork) { fork.height } else { 0 }
}

fn Stretch.joined(take front: Stretch, take back: Stretch) -> Stretch {
  claim result.items() == (old front).items() + (old back).items()
  claim every owner: Key {
    if (old front).is_valid(owner) and (old back).is_valid(owner) { result.is_valid(owner) }
  }

  if front is :empty { return back }
  if back is :empty { return front }
  least_rank = min(front.least_rank(), back.least_rank())
  height = max(front.height(), back.height()) + 1
  :fork(Fork { front, back, least_rank, height })
}

fn Stretch.has_newcomer(self) -> Bool {
  claim terminates
  claim result == @items().any(turn => turn is :admit(_))

  match self {
    :empty => false
    :one(_, turn) => turn is :admit(_)
    :fork(fork) => fork.front.has_newcomer() or fork.back.has_newcomer()
  }
}

// A fork's back only grows until it's as high as its front. So the turns that it takes to reach
// each height grow as the Fibonacci numbers do, and no recursion here goes deep.
fn Stretch.push_back(edit self, rank: Rank, take turn: Turn) {
  claim terminates
  claim @items() == (old self).items() + [old turn]
  claim @least_rank() == min((old self).least_rank(), rank)
  claim every owner: Key {
    if (old self).is_valid(owner) and rank == (old turn).rank(owner) { @is_valid(owner) }
  }

  if edit self is :fork(fork) and fork.back.height() < fork.front.height() {
    fork.least_rank = min(fork.least_rank, rank)
    return fork.back.push_back(rank, turn)
  }

  self = Stretch.joined(replace(edit self, :empty), :one(rank, turn))
}

// Only the owner's leave is put in front, and it's the next to be taken out. It goes beside the
// first turn, so that the tree then has its old shape again.
fn Stretch.push_front(edit self, rank: Rank, take turn: Turn) {
  claim terminates
  claim @items() == [old turn] + (old self).items()
  claim @least_rank() == min((old self).least_rank(), rank)
  claim every owner: Key {
    if (old self).is_valid(owner) and rank == (old turn).rank(owner) { @is_valid(owner) }
  }

  if edit self is :fork(fork) {
    fork.least_rank = min(fork.least_rank, rank)
    return fork.front.push_front(rank, turn)
  }

  self = Stretch.joined(:one(rank, turn), replace(edit self, :empty))
}

fn Stretch.pop_front(edit self) -> Turn? {
  claim terminates
  claim if result is some(turn) { [turn] + @items() == (old self).items() }
  claim if old self is :empty { self is :empty }
  claim every owner: Key {
    if (old self).is_valid(owner) {
      @is_valid(owner) and (result is none) == (old self is :empty)
    }
  }

  match take replace(edit self, :empty) {
    :empty => none
    :one(_, turn) => turn
    :fork(fork) => {
      var front = take fork.front
      turn = front.pop_front()
      self = Stretch.joined(front, take fork.back)
      turn
    }
  }
}

fn Stretch.remove_through(edit self, limit: Rank, edit removed: List<Turn>) {
  claim terminates
  claim every owner: Key {
    if (old self).is_valid(owner) {
      @is_valid(owner)
        and removed == old removed + (old self).items().filter(turn => turn.rank(owner) <= limit)
        and @items() == (old self).items().filter(turn => turn.rank(owner) > limit)
    }
  }

  if @least_rank() > limit { return }
  match take replace(edit self, :empty) {
    :empty => {}
    :one(_, turn) => removed.push(turn)
    :fork(fork) => {
      var front = take fork.front, back = take fork.back
      front.remove_through(limit, edit removed)
      back.remove_through(limit, edit removed)
      self = Stretch.joined(front, back)
    }
  }
}
