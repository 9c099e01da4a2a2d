type Place = ash | birch | cedar

test "a tally has the same addresses as a plain list" (steps: List<(Place, Bool)>) {
  var tally = Tally(), list = List<Text>()
  for (place, is_added) in steps {
    expect tally.has(place.name) == list.has(place.name) and tally.is_empty() == list.is_empty()
    if is_added {
      tally.add(place.name)
      list.push(place.name)
    } else if list.find(place.name) is some(at) {
      tally.remove(place.name)
      _ = list.remove(at)
    }
  }

  var popped = List<Text>()
  while tally.pop() is some(address) { popped.push(address) }
  expect popped.sorted() == list.sorted() and tally == Tally()
}
