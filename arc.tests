const top = u64.max_value()

test "an arc has its last key, and not the one that it starts after" {
  arc = Arc { after: 10, through: 20 }
  expect arc.has(each(11, 20))
  expect not arc.has(each(0, 10, 21, top))
}

test "an arc can wrap past the highest key" {
  arc = Arc { after: top - 1, through: 1 }
  expect arc.has(each(top, 0, 1))
  expect not arc.has(each(top - 1, 2))
}

test "an arc with equal ends is the whole ring" (end: Key, key: Key) {
  expect Arc { after: end, through: end }.has(key)
}

test "an arc can't be split at either end" {
  arc = Arc { after: 10, through: 20 }
  expect arc.can_split_at(each(11, 19))
  expect not arc.can_split_at(each(10, 20, 21))
}

expect "{Arc { after: 10, through: 20 }}" == "(10, 20]"
