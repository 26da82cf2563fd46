test "a process that was never mentioned is at 0" {
  var counters = Counters.of([("a", 2), ("b", 0), ("c", 1)])
  expect counters.get("a") == 2 and counters.get("b") == 0 and counters.get("z") == 0
  counters.set("c", 0)
  expect counters == Counters.of([("a", 2)])
}

expect Counters.of([("a", 2), ("b", 1), ("a", 1), ("b", 0)]) == Counters.of([("a", 1)])

test "a merge keeps the higher of each pair" {
  var counters = Counters.of([("a", 2), ("b", 1)])
  counters.merge(Counters.of([("b", 3), ("a", 1), ("c", 4)]))
  expect counters == Counters.of([("a", 2), ("b", 3), ("c", 4)])
}

test "counters are ordered only if every pair agrees" {
  middle = Counters.of([("a", 2), ("b", 1)])
  expect middle.compare(Counters.of([("b", 1), ("a", 2)])) == :same
  expect middle.compare(Counters.of([("a", 2), ("b", 1), ("c", 1)])) == :before
  expect middle.compare(Counters.of([("a", 2)])) == :after
  expect middle.compare(Counters.of([("a", 1), ("b", 2)])) == :concurrent
  expect middle.compare(Counters.of([("c", 1)])) == :concurrent
  expect Counters.zero().compare(Counters.zero()) == :same
}

test "counters compare as the same exactly when they're equal" (a: Counters, b: Counters) {
  expect (a.compare(b) == :same) == (a == b)
  var left = copy a, right = copy b
  left.merge(b)
  right.merge(a)
  expect left == right and left.compare(right) == :same
}

expect "{Counters.of([("bob", 1), ("alice", 2)])}" == `{alice: 2, bob: 1}`
expect "{Counters.zero()}" == `{}`
