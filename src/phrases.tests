import ./samples { corpus_of, phrases_in, shared_in, spelled }

// Lists the phrases in order, each with its score.
fn scored(texts: [Str]) -> List<Text> {
  corpus = corpus_of(texts)
  shared_in(corpus).map(phrase => {
    "{spelled(corpus, phrase.words).join(" ")}: {phrase.score()}"
  })
}

test "a longer phrase scores more, up to three content words" {
  expect scored(["w x y z", "w x y z"]) == ["w x y z: 12", "x y z: 12", "y z: 8", "z: 4"]
}

test "a phrase scores once for each result, however often that repeats it" {
  expect scored(["x. x. x. y", "x. y", "y"]) == ["y: 6", "x: 4"]
}

test "a query word counts half, and filler counts nothing" {
  expect scored(["paper crane", "paper crane"]) == ["paper crane: 6"]
  expect scored(["bird of prey", "bird of prey"]) == ["bird of prey: 8", "prey: 4"]
}

test "filler and query words alone make no phrase" {
  expect scored(["the crane of a crane", "the crane of a crane"]) == []
}

test "filler is cut from the end of a phrase" {
  expect scored(["nest of the x", "nest of the y"]) == ["nest: 4"]
}

test "cutting filler off doesn't leave a second copy of a phrase, with fewer results" {
  expect scored(["nest of x", "nest of y", "nest"]) == ["nest: 6"]
}

test "a tie goes to the longer phrase, and then to the earlier one" {
  expect scored(["z. y. w x", "y. z. w x", "y. z", "y. z"]) == ["w x: 8", "z: 8", "y: 8", "x: 4"]
}

test "phrases are gathered by their results, best first, up to a limit" {
  shared = phrases_in([[2, 3], [0, 1], [4, 5], [0, 1], [2, 3]])
  expect by_results(shared, _ => true, 5) == [[0, 4], [1, 3], [2]]
  expect by_results(shared, _ => true, 2) == [[0, 4], [1, 3]]
  expect by_results(shared, phrase => not phrase.owners.has(2), 2) == [[1, 3], [2]]
}
