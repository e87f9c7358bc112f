// Merges phrases that cover mostly the same results.
//
// The usual method links similar phrases in pairs and takes each connected group, so a chain of
// small steps can join two topics that have no result in common. Here a phrase is compared with all
// that a cluster has gathered so far.

import ./phrases { Phrase }
import ./result_set { ResultSet }
import ./rules { lists, share_most }

// At 100, not even two clusters with the very same members would merge.
pub type OverlapPercent = Int where 0 <= it < 100

// `ranks` are positions in the list of phrases, and `members` are the results that contain any of
// those phrases.
pub data Cluster { ranks: List<Size>, members: ResultSet }

// Returns a cluster for each set of results that some phrase covers exactly, up to `limit` of them.
// The phrases have to be best first. Those with the same results count as one, so that the many
// phrases of a copied page can't use up the limit.
pub fn candidates(phrases: [Phrase], limit: Size) -> List<Cluster> {
  claim every cluster in result { cluster.is_sound(phrases) }
  claim if phrases.size > 0 and limit > 0 { result.size > 0 }

  var clusters = List<Cluster>(), positions = Map<List<Size>, Size>()
  for rank, phrase in phrases {
    invariant every owners, at in positions {
      at < clusters.size and every position: Int {
        clusters[at].members.has(position) == lists(owners, position)
      }
    }

    if positions.get(phrase.owners) is some(position) {
      clusters[position].ranks.push(rank)
    } else if clusters.size < limit {
      positions[phrase.owners] = clusters.size
      clusters.push(Cluster { ranks: [rank], members: ResultSet.of(phrase.owners) })
    }
  }

  clusters
}

// Merges clusters until no two have mostly the same members. Where there's a choice, a cluster
// joins the one with the best phrase. They come in, and go out, in order of their best phrases.
pub fn merge(
  clusters: [Cluster],
  percent: OverlapPercent,
  phrases: ProofOnly<List<Phrase>>,
) -> List<Cluster> {
  proved require every cluster in clusters { cluster.is_sound(phrases) }
  claim every cluster in result { cluster.is_sound(phrases) }
  claim are_apart(result, percent)
  claim if clusters.size > 0 { result.size > 0 }

  var merged = List<Cluster>()
  for cluster in clusters { add(edit merged, cluster, percent, phrases) }
  merged
}

// A cluster that has grown may have become like another, so the search goes on after each merge.
fn add(
  edit merged: List<Cluster>,
  take cluster: Cluster,
  percent: OverlapPercent,
  phrases: ProofOnly<List<Phrase>>,
) {
  proved require cluster.is_sound(phrases) and every other in merged { other.is_sound(phrases) }
  proved require are_apart(merged, percent)
  claim every other in merged { other.is_sound(phrases) }
  claim are_apart(merged, percent) and merged.size > 0

  var position = merged.size
  while merged.find_where(other => is_mostly_same(other.members, cluster.members, percent))
      is some(at) {
    decreases merged.size
    invariant cluster.is_sound(phrases) and every other in merged { other.is_sound(phrases) }
    invariant are_apart(merged, percent)

    cluster.absorb(merged.remove(at))
    position = min(position, at)
  }

  merged.insert(position, cluster)
}

fn Cluster.absorb(edit self, other: Cluster) {
  @ranks.extend(other.ranks)
  @members.add_all(other.members)
}

// Whether the results that two sets share are more than `percent` of each.
fn is_mostly_same(a: ResultSet, b: ResultSet, percent: OverlapPercent) -> Bool {
  claim result == share_most(a.items(), b.items(), percent)
  claim result == share_most(b.items(), a.items(), percent)

  a.count_shared(b) * 100 > max(a.count(), b.count()) * percent
}

// Whether the cluster has a phrase, and its members are just the results that have its phrases.
pub spec fn Cluster.is_sound(self, phrases: [Phrase]) -> Bool {
  @ranks.size > 0 and (every rank in @ranks { rank < phrases.size }) and every position: Int {
    @members.has(position) == any rank in @ranks { lists(phrases[rank].owners, position) }
  }
}

pub spec fn are_apart(clusters: [Cluster], percent: Int) -> Bool {
  every i, a in clusters {
    every j, b in clusters {
      i == j or not share_most(a.members.items(), b.members.items(), percent)
    }
  }
}
