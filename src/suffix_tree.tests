import ./samples { corpus_of, spelled }

// Describes each node as "words above its edge/words on its edge [results]".
fn outline(texts: [Str], max_words: Size = 5, min_results: Size = 2) -> List<Text> {
  corpus = corpus_of(texts)
  build(corpus, Limits { max_words, min_results }).map(node => {
    keys = spelled(corpus, corpus.suffix(node.places[0])[..node.depth])
    above = keys[..node.parent_depth].join(" ")
    "{above}/{keys[node.parent_depth..].join(" ")} {owners(node.places)}"
  })
}

test "finds the shared phrases in Zamir and Etzioni's example" {
  expect outline(["cat ate cheese", "mouse ate cheese too", "cat ate mouse too"]) == [
    "/cat ate [0, 2]",
    "/ate [0, 1, 2]",
    "/cheese [0, 1]",
    "/mouse [1, 2]",
    "/too [1, 2]",
    "ate/cheese [0, 1]",
  ]
}

test "a phrase stops at the end of a sentence, and of a result" {
  expect outline(["red. barn", "red barn"]) == ["/red [0, 1]", "/barn [0, 1]"]
  expect outline(["red", "barn", "red", "barn"]) == ["/red [0, 2]", "/barn [1, 3]"]
}

test "a phrase that one result repeats isn't shared" {
  expect outline(["red barn red barn. red barn", "silo"]) == []
}

test "a phrase may go on through filler, but not begin with it" {
  expect outline(["the bird of prey", "the bird of prey"])
    == ["/bird of prey [0, 1]", "/prey [0, 1]"]
}

test "the tree is cut off at the longest label" {
  expect outline(["x x x x", "x x x x"], max_words: 2) == ["/x [0, 1]", "x/x [0, 1]"]
  expect outline(["x y z", "x y z"], max_words: 2) == ["/x y [0, 1]", "/y z [0, 1]", "/z [0, 1]"]
}

test "branches that too few results share are left out" {
  expect outline(["x y", "x y", "x z"], min_results: 3) == ["/x [0, 1, 2]"]
}

test "there may be no words at all" { expect outline([]) == [] and outline(["", ". ."]) == [] }
