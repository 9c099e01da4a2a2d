// The shape of the line's tree.

type LineStep = knock(u16) | start_turn | resume_leave | release(u8)

fn Stretch.depth(self) -> Int {
  if self is :fork(fork) { 1 + max(fork.front.depth(), fork.back.depth()) } else { 0 }
}

// A deep tree would be slow, and could overflow the stack.
test "a line stays shallow, however often some steps are repeated" (steps: [LineStep; 6]) {
  var line = Line { owner: 0 }, has_leave = false
  for id in 1..1000 { line.push_back(:admit(node(Key(id)))) }
  for _ in 0..200 {
    for step in steps {
      match step {
        :knock(id) => line.push_back(:admit(node(id)))
        :start_turn => if line.pop_front() == :leave { has_leave = false }
        :resume_leave => if not replace(edit has_leave, true) { line.push_front(:leave) }
        :release(id) => _ = line.remove_through(Key(id) + 1)
      }
    }
  }

  expect line.all.depth() <= 20
}
