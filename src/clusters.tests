import random

import ./samples { listed, phrases_in }

fn outline(clusters: [Cluster]) -> List<Text> {
  clusters.map(cluster => "phrases {cluster.ranks()} in {listed(cluster.members)}")
}

fn merged(owner_lists: [List<Size>], percent: OverlapPercent = 50) -> List<Text> {
  shared = phrases_in(owner_lists)
  outline(merge(candidates(shared, 100), percent, proof_only(shared)).map(cluster => cluster.value))
}

test "phrases with the same results count once toward the limit" {
  shared = phrases_in([[0, 1], [0, 1], [2, 3], [4, 5], [0, 1]])
  expect outline(candidates(shared, 2).map(candidate => Cluster(candidate)))
    == ["phrases [0, 1, 4] in [0, 1]", "phrases [2] in [2, 3]"]
}

test "phrases that share more than half of their results merge" {
  expect merged([[0, 1, 2], [1, 2, 3]]) == ["phrases [0, 1] in [0, 1, 2, 3]"]
}

test "exactly half isn't enough, even if that is all of the smaller one" {
  expect merged([[0, 1, 2, 3], [2, 3]]) == ["phrases [0] in [0, 1, 2, 3]", "phrases [1] in [2, 3]"]
}

test "the caller chooses the share" {
  expect merged([[0, 1, 2], [1, 2, 3]], 66).size == 1
  expect merged([[0, 1, 2], [1, 2, 3]], 67).size == 2
  expect merged([[0, 1], [1, 2], [3, 4]], 0).size == 2
}

test "a chain of similar phrases doesn't join its two ends" {
  expect merged([[0, 1, 2], [1, 2, 3], [2, 3, 4], [3, 4, 5]])
    == ["phrases [0, 1] in [0, 1, 2, 3]", "phrases [2, 3] in [2, 3, 4, 5]"]
}

test "a cluster that grows to be like another merges with it, and keeps the better place" {
  expect merged([[0, 1, 2, 3], [8, 9], [0, 1, 2, 4, 5], [1, 2, 3, 6], [0, 1, 2, 3, 6]])
    == ["phrases [0, 2, 3, 4] in [0, 1, 2, 3, 4, 5, 6]", "phrases [1] in [8, 9]"]
}

test "a phrase is left out if it would make two clusters alike that can't merge" {
  expect merged([[0, 1, 2, 3], [8, 9], [2, 3, 4], [1, 2, 4]])
    == ["phrases [0] in [0, 1, 2, 3]", "phrases [1] in [8, 9]", "phrases [2] in [2, 3, 4]"]
}

test "a phrase is left out if it's like a cluster, but not like its label" {
  expect merged([[0, 1, 2], [0, 1, 2, 3, 4], [2, 3, 4]]) == ["phrases [0, 1] in [0, 1, 2, 3, 4]"]
}

test "a phrase is left out if it would leave the label in only half of the members" {
  expect merged([[0, 1], [0, 1, 2], [0, 1, 3]]) == ["phrases [0, 1] in [0, 1, 2]"]
}

test "a phrase that couldn't join a cluster gets its own, if that grows unlike it" {
  expect merged([[0, 1, 2, 3], [0, 1, 2, 3, 4], [2, 3, 4], [8, 9], [0, 1, 2, 3, 5]]) == [
    "phrases [0, 1, 4] in [0, 1, 2, 3, 4, 5]",
    "phrases [3] in [8, 9]",
    "phrases [2] in [2, 3, 4]",
  ]
}

test "a phrase that is like two clusters joins the better one" {
  expect merged([[0, 1, 2], [2, 3, 4], [1, 2, 3]])
    == ["phrases [0, 2] in [0, 1, 2, 3]", "phrases [1] in [2, 3, 4]"]
}

test "a phrase is in one cluster, or else it's like one" (seed: u32, percent: OverlapPercent) {
  var rng = random.new(seed)
  shared = phrases_in(List.filled_by(rng.below(40), _ => {
    Set.of(List.filled_by(1 + rng.below(12), _ => Size(rng.below(12)))).keys().sorted()
  }))

  kept = merge(candidates(shared, 100), percent, proof_only(shared))
  for rank in 0..shared.size {
    alone = Cluster(Candidate([rank], shared))
    homes = kept.count(cluster => cluster.ranks().has(rank))
    expect homes == 1 or (homes == 0 and is_like_any(alone, kept, percent))
  }
}
