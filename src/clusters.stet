// Merges phrases that cover mostly the same results.
//
// The usual method links similar phrases in pairs and takes each connected group, so a chain of
// small steps can join two topics that have no result in common. Here a cluster, and each of its
// phrases, has to stay like its best phrase, which will be its label.

import ./phrases { Phrase, by_results, have_same_owners, is_owner }
import ./result_set { ResultSet }
import ./rules { is_ascending, lists, share_most }

// At 100, not even two clusters with the very same members would merge.
pub type OverlapPercent = Int where 0 <= it < 100

// Phrases that are in exactly the same results, and so are merged as one.
pub data Candidate {
  // Positions in the list of phrases, best first.
  ranks: List<Size>,

  owners: ResultSet,
}

pub data Cluster {
  // The candidate with the best phrase, which is the label.
  label: Frozen<Candidate>,

  // Every candidate that has been merged into the cluster, including that one.
  candidates: List<Frozen<Candidate>>,

  // The results that any of those is in.
  members: ResultSet,
}

pub fn Candidate.new(take ranks: List<Size>, phrases: [Phrase]) -> Candidate {
  proved require have_same_owners(ranks, phrases)
  proved require every phrase in phrases { phrase.owners.size > 0 and is_ascending(phrase.owners) }
  claim result.ranks == old ranks and result.is_made_of(phrases)

  listed = phrases[ranks[0]].owners
  owners = ResultSet.of(listed)
  proof same_members_sorted(owners.items(), listed, (a, b) => a < b)
  Candidate { ranks, owners }
}

// Returns a cluster of just this candidate.
pub fn Cluster.new(take candidate: Candidate) -> Cluster {
  claim every percent: OverlapPercent {
    if result.members.items().size > 0 { result.is_like_its_label(percent) }
  }

  label = Frozen.of(candidate)
  Cluster { label, candidates: [label], members: label.owners }
}

// Returns the ranks of all of the cluster's phrases, best first.
pub fn Cluster.ranks(self) -> List<Size> {
  claim @has_ranks(result)

  @candidates.flat_map(candidate => candidate.ranks).sorted()
}

// Returns the best candidates, up to `limit` of them. The phrases have to be best first. Those with
// the same results count as one, so that the many phrases of a copied page can't use up the limit.
pub fn candidates(phrases: [Phrase], limit: Size) -> List<Candidate> {
  proved require every phrase in phrases { phrase.owners.size > 0 and is_ascending(phrase.owners) }
  claim every candidate in result { candidate.is_made_of(phrases) }
  claim if phrases.size > 0 and limit > 0 { result.size > 0 }

  by_results(phrases, _ => true, limit).map(ranks => Candidate(ranks, phrases))
}

// Merges candidates that have mostly the same results. One that can't join a cluster gets its own,
// or is left out if it's like one that's returned. They have to come best first.
pub fn merge(
  take candidates: List<Candidate>,
  percent: OverlapPercent,
  phrases: ProofOnly<List<Phrase>>,
) -> List<Frozen<Cluster>> {
  proved require every candidate in candidates { candidate.is_made_of(phrases) }
  claim are_well_merged(result, phrases, percent)
  claim if (old candidates).size > 0 { result.size > 0 }

  var merged = List<Frozen<Cluster>>(), refused = List<Cluster>()
  for candidate in take candidates {
    invariant every other in refused {
      other.is_made_of(phrases) and other.is_like_its_label(percent)
    }

    cluster = Cluster(candidate)
    if not is_like_any(cluster, merged, percent) {
      merged.push(Frozen.of(cluster))
    } else if merged_into(copy merged, cluster, percent, phrases) is some(grown) {
      merged = grown
    } else {
      refused.push(cluster)
    }
  }

  // The cluster that one of these was like may since have grown to be unlike it.
  for cluster in refused {
    if not is_like_any(cluster, merged, percent) { merged.push(Frozen.of(cluster)) }
  }

  merged
}

// Has a cluster join the first of the others that it can. That may make it like another, which it
// then has to join too. Returns none if it's left like one that it can't join. The others are
// frozen so that it's cheap to try this on a copy.
fn merged_into(
  take others: List<Frozen<Cluster>>,
  take cluster: Cluster,
  percent: OverlapPercent,
  phrases: ProofOnly<List<Phrase>>,
) -> List<Frozen<Cluster>>? {
  proved require cluster.is_made_of(phrases) and cluster.is_like_its_label(percent)
  proved require are_well_merged(others, phrases, percent)
  claim if result is some(merged) {
    are_well_merged(merged, phrases, percent) and merged.size > 0
  }

  // The grown cluster goes where the earliest of those that it joined was, since it has that one's
  // label. That keeps the list in order of labels, so a later candidate tries the best ones first.
  var earliest_joined = others.size
  while is_like_any(cluster, others, percent) {
    decreases others.size
    invariant cluster.is_made_of(phrases) and cluster.is_like_its_label(percent)
    invariant are_well_merged(others, phrases, percent)

    (at, both) = try first_join(others, cluster, percent, phrases)
    others.remove(at)
    cluster = both
    earliest_joined = min(earliest_joined, at)
  }

  others.insert(earliest_joined, Frozen.of(cluster))
  others
}

// Returns the position of the first of the others that a cluster can join, and what they'd make.
fn first_join(
  others: [Frozen<Cluster>],
  cluster: Cluster,
  percent: OverlapPercent,
  phrases: ProofOnly<List<Phrase>>,
) -> (Size, Cluster)? {
  proved require cluster.is_made_of(phrases) and cluster.is_like_its_label(percent)
  proved require are_well_merged(others, phrases, percent)
  claim if result is some((at, both)) {
    at < others.size and both.is_made_of(phrases) and both.is_like_its_label(percent)
  }

  for at, other in others {
    // The one with the better label keeps it.
    joined = if other.label.ranks[0] < cluster.label.ranks[0] {
      other.absorbing(cluster, percent, phrases)
    } else {
      cluster.absorbing(other, percent, phrases)
    }

    if take joined is some(both) { return (at, both) }
  }

  none
}

// Returns the two as one cluster with this one's label. Returns none if they aren't alike, or if
// that label wouldn't be like each of the other's phrases, and like the whole that they'd make.
fn Cluster.absorbing(
  self,
  other: Cluster,
  percent: OverlapPercent,
  phrases: ProofOnly<List<Phrase>>,
) -> Cluster? {
  proved require @is_made_of(phrases) and @is_like_its_label(percent)
  proved require other.is_made_of(phrases) and @label.ranks[0] <= other.label.ranks[0]
  claim if result is some(both) { both.is_made_of(phrases) and both.is_like_its_label(percent) }

  if not is_mostly_same(@members, other.members, percent) { return none }
  if not other.candidates.all(added => is_mostly_same(added.owners, @label.owners, percent)) {
    return none
  }

  members = @members.union(other.members)
  if not is_mostly_same(members, @label.owners, percent) { return none }

  Cluster { label: @label, candidates: copy @candidates + copy other.candidates, members }
}

fn is_like_any(cluster: Cluster, others: [Frozen<Cluster>], percent: OverlapPercent) -> Bool {
  others.any(other => is_mostly_same(other.members, cluster.members, percent))
}

// Whether the results that two sets share are more than `percent` of each.
fn is_mostly_same(a: ResultSet, b: ResultSet, percent: OverlapPercent) -> Bool {
  claim result == share_most(a.items(), b.items(), percent)
  claim result == share_most(b.items(), a.items(), percent)

  // Most pairs fail the first test, which saves counting the second set.
  shared = a.count_shared(b)
  shared * 100 > a.count() * percent and shared * 100 > b.count() * percent
}

// Whether each of the candidate's phrases is in all of its owners, and in no other result.
pub spec fn Candidate.is_made_of(self, phrases: [Phrase]) -> Bool {
  have_same_owners(@ranks, phrases)
    and @owners.items() == phrases[@ranks[0]].owners
    and @owners.items().size > 0
}

// Whether the cluster's fields are what their comments say. This is so however it was merged.
pub spec fn Cluster.is_made_of(self, phrases: [Phrase]) -> Bool {
  @label.is_made_of(phrases)
    and (any candidate in @candidates { candidate.ranks.has(@label.ranks[0]) })
    and (every candidate in @candidates {
      candidate.is_made_of(phrases) and @label.ranks[0] <= candidate.ranks[0]
    })
    and every position: Int {
      @members.has(position) == any candidate in @candidates { candidate.owners.has(position) }
    }
}

// Whether the cluster, and each of its candidates, covers mostly the same results as its label.
// This is the rule that merging has to keep.
pub spec fn Cluster.is_like_its_label(self, percent: Int) -> Bool {
  labeled = @label.owners.items()
  share_most(@members.items(), labeled, percent)
    and every candidate in @candidates { share_most(candidate.owners.items(), labeled, percent) }
}

// Whether these are the ranks of all of the cluster's phrases, and the best comes first.
pub spec fn Cluster.has_ranks(self, ranks: [Size]) -> Bool {
  (every rank in ranks { ranks[0] <= rank }) and every rank: Size {
    ranks.has(rank) == any candidate in @candidates { candidate.ranks.has(rank) }
  }
}

// Whether each cluster is made of the phrases and like its label, and no two have mostly the same
// members.
pub spec fn are_well_merged(clusters: [Frozen<Cluster>], phrases: [Phrase], percent: Int) -> Bool {
  every i, a in clusters {
    a.is_made_of(phrases) and a.is_like_its_label(percent) and every j, b in clusters {
      i == j or not share_most(a.members.items(), b.members.items(), percent)
    }
  }
}

// Restates a cluster's conditions in terms of its phrases, which is how a folder sees it.
pub proof fn ranks_describe_cluster(cluster: Cluster, ranks: [Size], phrases: [Phrase]) {
  require cluster.is_made_of(phrases), cluster.has_ranks(ranks)
  claim ranks.size > 0 and every rank in ranks { rank < phrases.size }
  claim phrases[ranks[0]].owners == cluster.label.owners.items()
  claim every position: Int {
    cluster.members.has(position) == is_owner(position, ranks, phrases)
  }

  claim every percent: Int {
    if cluster.is_like_its_label(percent) {
      every rank in ranks {
        share_most(phrases[rank].owners, phrases[ranks[0]].owners, percent)
      }
    }
  }

  prove ranks[0] == cluster.label.ranks[0]
  prove every rank in ranks {
    rank < phrases.size
      and any candidate in cluster.candidates { candidate.owners.items() == phrases[rank].owners }
  }

  prove every candidate in cluster.candidates { ranks.has(candidate.ranks[0]) }
  prove every candidate in cluster.candidates {
    every position: Int {
      candidate.owners.has(position) == lists(phrases[candidate.ranks[0]].owners, position)
    }
  }
}
