// Merges phrases that cover mostly the same results.
//
// The usual method links similar phrases in pairs and takes each connected group, so a chain of
// small steps can join two topics that have no result in common. Here a cluster, and each of its
// phrases, has to stay like its best phrase, which will be its label.

import ./phrases { Phrase, by_results }
import ./result_set { ResultSet }
import ./rules { is_ascending, lists, share_most }

// At 100, not even two clusters with the very same members would merge.
pub type OverlapPercent = Int where 0 <= it < 100

pub data Cluster {
  // Positions in the list of phrases. The first is the label's.
  ranks: List<Size>,

  // The results that contain any of those phrases.
  members: ResultSet,

  // Each set of results that one of those phrases covers. The first is the label's.
  parts: List<Frozen<ResultSet>>,
}

// Returns a cluster of phrases that are each in exactly these results.
pub fn Cluster.new(take ranks: List<Size>, owners: [Size]) -> Cluster {
  proved require is_ascending(owners)
  claim result.ranks == old ranks and result.members.items() == owners
  claim result.parts.size == 1 and result.parts[0].items() == owners

  members = ResultSet.of(owners)
  proof same_members_sorted(members.items(), owners, (a, b) => a < b)
  Cluster { ranks, members, parts: [Frozen.of(members)] }
}

// Returns a cluster for each set of results that some phrase covers exactly, up to `limit` of them.
// The phrases have to be best first. Those with the same results count as one, so that the many
// phrases of a copied page can't use up the limit.
pub fn candidates(phrases: [Phrase], limit: Size) -> List<Cluster> {
  proved require every phrase in phrases { phrase.owners.size > 0 and is_ascending(phrase.owners) }
  claim every cluster in result { cluster.is_unmerged(phrases) }
  claim if phrases.size > 0 and limit > 0 { result.size > 0 }

  by_results(phrases, _ => true, limit).map(ranks => Cluster(ranks, phrases[ranks[0]].owners))
}

// Merges clusters that have mostly the same members. One that can't join another stays as it is, or
// is left out if it's like one that's returned. They have to come in order of their labels.
pub fn merge(
  clusters: [Cluster],
  percent: OverlapPercent,
  phrases: ProofOnly<List<Phrase>>,
) -> List<Frozen<Cluster>> {
  proved require every cluster in clusters { cluster.is_unmerged(phrases) }
  claim every cluster in result { cluster.is_valid(phrases, percent) }
  claim are_apart(result, percent)
  claim if clusters.size > 0 { result.size > 0 }

  prove every cluster in clusters { cluster.is_valid(phrases, percent) } by {
    unmerged_is_valid(cluster, phrases, percent)
  }

  var merged = List<Frozen<Cluster>>(), refused = List<Cluster>()
  for cluster in clusters {
    invariant every other in refused { clusters.has(other) }

    if not is_like_any(cluster, merged, percent) {
      merged.push(Frozen.of(cluster))
    } else if merged_into(copy merged, cluster, percent, phrases) is some(grown) {
      merged = grown
    } else {
      refused.push(cluster)
    }
  }

  // The cluster that one of these was like may since have grown to be unlike it.
  for cluster in refused {
    if not is_like_any(cluster, merged, percent) { merged.push(Frozen.of(cluster)) }
  }

  merged
}

// Has a cluster join the first of the others that it can. That may make it like another, which it
// then has to join too. Returns none if it's left like one that it can't join. The others are
// frozen so that it's cheap to try this on a copy.
fn merged_into(
  take others: List<Frozen<Cluster>>,
  take cluster: Cluster,
  percent: OverlapPercent,
  phrases: ProofOnly<List<Phrase>>,
) -> List<Frozen<Cluster>>? {
  proved require cluster.is_valid(phrases, percent)
    and every other in others { other.is_valid(phrases, percent) }
  proved require are_apart(others, percent)
  claim if result is some(merged) {
    are_apart(merged, percent)
      and merged.size > 0
      and every other in merged { other.is_valid(phrases, percent) }
  }

  var position = others.size
  while is_like_any(cluster, others, percent) {
    decreases others.size
    invariant cluster.is_valid(phrases, percent)
      and every other in others { other.is_valid(phrases, percent) }
    invariant are_apart(others, percent)

    at = try others.find_where(other => can_join(other, cluster, percent))
    proof joined_is_valid(others[at], cluster, phrases, percent)
    cluster = joined(others.remove(at), cluster)
    position = min(position, at)
  }

  others.insert(position, Frozen.of(cluster))
  others
}

fn is_like_any(cluster: Cluster, others: [Frozen<Cluster>], percent: OverlapPercent) -> Bool {
  others.any(other => is_mostly_same(other.members, cluster.members, percent))
}

fn can_join(a: Cluster, b: Cluster, percent: OverlapPercent) -> Bool {
  proved require a.has_label() and b.has_label()

  if a.ranks[0] < b.ranks[0] { a.can_absorb(b, percent) } else { b.can_absorb(a, percent) }
}

fn joined(a: Cluster, b: Cluster) -> Cluster {
  proved require a.has_label() and b.has_label()

  if a.ranks[0] < b.ranks[0] { a.absorbing(b) } else { b.absorbing(a) }
}

// Whether the two are alike, and this one's label is like each of the other's phrases, and like
// the whole that they'd make.
fn Cluster.can_absorb(self, other: Cluster, percent: OverlapPercent) -> Bool {
  proved require @has_label()

  label = @parts[0]
  is_mostly_same(@members, other.members, percent)
    and other.parts.all(part => is_mostly_same(part, label, percent))
    and is_mostly_same(@members.union(other.members), label, percent)
}

fn Cluster.absorbing(self, other: Cluster) -> Cluster {
  Cluster {
    ranks: copy @ranks + copy other.ranks,
    members: @members.union(other.members),
    parts: copy @parts + copy other.parts,
  }
}

// Whether the results that two sets share are more than `percent` of each.
fn is_mostly_same(a: ResultSet, b: ResultSet, percent: OverlapPercent) -> Bool {
  claim result == share_most(a.items(), b.items(), percent)
  claim result == share_most(b.items(), a.items(), percent)

  a.count_shared(b) * 100 > max(a.count(), b.count()) * percent
}

spec fn Cluster.has_label(self) -> Bool { @ranks.size > 0 and @parts.size > 0 }

// Whether the cluster has a phrase, and its members are just the results that have its phrases.
pub spec fn Cluster.is_sound(self, phrases: [Phrase]) -> Bool {
  @has_label()
    and (every rank in @ranks { @ranks[0] <= rank < phrases.size })
    and every position: Int {
      @members.has(position) == any rank in @ranks { lists(phrases[rank].owners, position) }
    }
}

// Whether each of the cluster's phrases is in all of its members, and no other result.
pub spec fn Cluster.is_unmerged(self, phrases: [Phrase]) -> Bool {
  owners = @members.items()
  @has_label()
    and owners.size > 0
    and @parts[0].items() == owners
    and all_cover(@ranks, owners, phrases)
}

// Whether each of these phrases is in exactly these results, and the best of them comes first.
pub spec fn all_cover(ranks: [Size], owners: [Int], phrases: [Phrase]) -> Bool {
  ranks.size > 0 and every rank in ranks {
    ranks[0] <= rank < phrases.size and phrases[rank].owners == owners
  }
}

// Whether the cluster is sound, has a part for each phrase, and is like its label throughout.
pub spec fn Cluster.is_valid(self, phrases: [Phrase], percent: Int) -> Bool {
  @is_sound(phrases)
    and @parts[0].items() == phrases[@ranks[0]].owners
    and (every rank in @ranks {
      any part in @parts { part.items() == phrases[rank].owners }
    })
    and are_like_first(@ranks, @members.items(), phrases, percent)
}

// Whether the members, and the results of each of these phrases, are mostly those of the first.
pub spec fn are_like_first(ranks: [Size], members: [Int], phrases: [Phrase], percent: Int) -> Bool {
  if ranks.is_empty() or ranks[0] >= phrases.size { return false }

  labeled = phrases[ranks[0]].owners
  share_most(members, labeled, percent) and every rank in ranks {
    rank < phrases.size and share_most(phrases[rank].owners, labeled, percent)
  }
}

pub spec fn are_apart(clusters: [Frozen<Cluster>], percent: Int) -> Bool {
  every i, a in clusters {
    every j, b in clusters {
      i == j or not share_most(a.members.items(), b.members.items(), percent)
    }
  }
}

pub proof fn unmerged_is_valid(cluster: Cluster, phrases: [Phrase], percent: OverlapPercent) {
  require cluster.is_unmerged(phrases)
  claim cluster.is_valid(phrases, percent)

  prove every position: Int {
    cluster.members.has(position) == lists(phrases[cluster.ranks[0]].owners, position)
  }
}

proof fn joined_is_valid(a: Cluster, b: Cluster, phrases: [Phrase], percent: OverlapPercent) {
  require a.is_valid(phrases, percent), b.is_valid(phrases, percent), can_join(a, b, percent)
  claim if joined(a, b) returns both { both.is_valid(phrases, percent) }

  // The one with the better label absorbs the other.
  if joined(a, b) returns both {
    if a.ranks[0] < b.ranks[0] {
      union_is_valid(a, b, both, phrases, percent)
    } else {
      union_is_valid(b, a, both, phrases, percent)
    }
  }
}

proof fn union_is_valid(
  better: Cluster,
  worse: Cluster,
  both: Cluster,
  phrases: [Phrase],
  percent: OverlapPercent,
) {
  require better.is_valid(phrases, percent), worse.is_valid(phrases, percent)
  require better.ranks[0] <= worse.ranks[0]
  require both.ranks == better.ranks + worse.ranks,
    identical(both.parts, better.parts + worse.parts)
  require every position: Int {
    both.members.has(position) == (better.members.has(position) or worse.members.has(position))
  }

  require every part in worse.parts { share_most(part.items(), better.parts[0].items(), percent) }
  require share_most(both.members.items(), better.parts[0].items(), percent)
  claim both.is_valid(phrases, percent)
}
