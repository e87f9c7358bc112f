import ./samples { corpus_of, results_of, shared_in, words }

// Makes one folder of all the phrases that these results share.
fn folder_of(texts: [Str]) -> Folder {
  corpus = corpus_of(texts)
  shared = shared_in(corpus)
  [cluster] = clusters.merge(clusters.candidates(shared, 100), 0, proof_only(shared))
    else panic("these results should form one cluster")

  from_cluster(cluster, shared, corpus, results_of(texts)).folder
}

test "a phrase isn't listed again in parts" {
  expect folder_of(["sandhill crane migration", "sandhill crane migration"])
    == Folder { phrases: [words("sandhill crane migration")], members: [0, 1], score: 10 }
}

test "part of a phrase is listed if a member depends on it, and scores for just that member" {
  expect folder_of(["paper folding", "paper folding", "paper"])
    == Folder { phrases: [words("paper folding"), words("paper")], members: [0, 1, 2], score: 10 }
}

test "a phrase with other content words is listed, though it adds no member and no score" {
  expect folder_of(["paper crane. origami crane", "origami crane. paper crane"])
    == Folder { phrases: [words("paper crane"), words("origami crane")], members: [0, 1], score: 6 }
}

test "the label is the best phrase, as it's most often written" {
  expect folder_of(["NEW YORK", "New York", "new york", "New York"]).label() == "New York"
}

test "of two spellings that are as common, the earlier is used" {
  expect folder_of(["Origami", "origami"]).label() == "Origami"
}

test "the usual spelling may first turn up late in the results" {
  expect folder_of(List.filled(200, "ORIGAMI") + List.filled(201, "Origami")).label() == "Origami"
}
