// Merges phrases that cover mostly the same results.
//
// The usual method links similar phrases in pairs and takes each connected group, so a chain of
// small steps can join two topics that have no result in common. Here a phrase is compared with all
// that a cluster has gathered so far.

import ./phrases { Phrase }
import ./result_set { ResultSet }

// At 100, not even two clusters with the very same members would merge.
pub type OverlapPercent = Int where 0 <= it < 100

// `ranks` are positions in the list of phrases, and `members` are the results that contain any of
// those phrases.
pub data Cluster { ranks: List<Size>, members: ResultSet }

// Returns a cluster for each set of results that some phrase covers exactly, up to `limit` of them.
// The phrases have to be best first. Those with the same results count as one, so that the many
// phrases of a copied page can't use up the limit.
pub fn candidates(phrases: [Phrase], limit: Size) -> List<Cluster> {
  claim every cluster in result { cluster.ranks.size > 0 }

  var clusters = List<Cluster>(), positions = Map<List<Size>, Size>()
  for rank, phrase in phrases {
    if positions.get(phrase.owners) is some(position) {
      clusters[position].ranks.push(rank)
    } else if clusters.size < limit {
      positions[phrase.owners] = clusters.size
      clusters.push(Cluster { ranks: [rank], members: ResultSet.of(phrase.owners) })
    }
  }

  clusters
}

// Merges clusters until no two have mostly the same members. Where there's a choice, a cluster
// joins the one with the best phrase. They come in, and go out, in order of their best phrases.
pub fn merge(clusters: [Cluster], percent: OverlapPercent) -> List<Cluster> {
  proved require every cluster in clusters { cluster.ranks.size > 0 }
  claim every cluster in result { cluster.ranks.size > 0 }

  var merged = List<Cluster>()
  for cluster in clusters { add(edit merged, cluster, percent) }
  merged
}

// A cluster that has grown may have become like another, so the search goes on after each merge.
fn add(edit merged: List<Cluster>, take cluster: Cluster, percent: OverlapPercent) {
  var position = merged.size
  while merged.find_where(other => is_mostly_same(other.members, cluster.members, percent))
      is some(at) {
    decreases merged.size

    cluster.absorb(merged.remove(at))
    position = min(position, at)
  }

  merged.insert(position, cluster)
}

fn Cluster.absorb(edit self, other: Cluster) {
  @ranks.extend(other.ranks)
  @members.add_all(other.members)
}

// Whether the results that two sets share are more than `percent` of each.
fn is_mostly_same(a: ResultSet, b: ResultSet, percent: OverlapPercent) -> Bool {
  a.count_shared(b) * 100 > max(a.count(), b.count()) * percent
}
