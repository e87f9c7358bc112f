import ./samples { listed }

// These span several words, and are few enough that two lists often overlap.
type Position = Size where it < 200

test "a set agrees with a plain one" (a: [Position], b: [Position]) {
  set = ResultSet.of(a)
  expect set.count() == Set.of(a).size
  expect set.list() == Set.of(a).keys().sorted()
  expect set.count_shared(ResultSet.of(b)) == Set.of(a).intersection(Set.of(b)).size
  expect listed(set.union(ResultSet.of(b))) == Set.of(a + b).keys().sorted()
}

test "positions at the edges of a word are told apart" {
  edges = ResultSet.of([0, 63, 64, 127, 128])
  expect edges.count() == 5
  expect edges.count_shared(ResultSet.of([1, 63, 64, 65])) == 2
}
