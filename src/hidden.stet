// Finds folders for hidden phrases. A phrase is hidden if all of its results are left over.

import bitset { BitSet }

import ./clusters { Cluster }
import ./corpus { Corpus, SearchResult }
import ./folders { Draft }
import ./phrases { Phrase }

// Gives each hidden phrase a folder, best first. Once there are `limit` folders, a phrase can only
// take the place of the last subfolder that has fewer results. `shown` has to be best first, and
// the new folders go at its end.
//
// One pass is enough. Removing a subfolder hides nothing, and a new folder shares no result with
// another, so neither step changes which of the others are subfolders.
pub fn uncover(
  take shown: List<Draft>,
  limit: Size,
  phrases: [Phrase],
  corpus: Corpus,
  results: [SearchResult],
) -> List<Draft> {
  var filed = BitSet.new(), is_subfolder = find_subfolders(shown)
  for draft in shown { filed.add_all(BitSet.of(draft.folder.members)) }

  for owners, ranks in hidden_by_results(phrases, filed) {
    // A better phrase's new folder may have some of these results.
    if not are_left_over(owners, filed) { continue }

    if shown.size >= limit {
      at = last_smaller_subfolder(shown, is_subfolder, owners.size) else continue
      shown.remove(at)
      is_subfolder.remove(at)
    }

    shown.push(folders.from_cluster(Cluster(ranks, owners), phrases, corpus, results))
    is_subfolder.push(false)
    filed.add_all(BitSet.of(owners))
  }

  shown
}

// Returns the ranks of the hidden phrases, best first, under the results that they're in.
fn hidden_by_results(phrases: [Phrase], filed: BitSet) -> Map<List<Size>, List<Size>> {
  var found = Map<List<Size>, List<Size>>()
  for rank, phrase in phrases {
    if are_left_over(phrase.owners, filed) { found.get_or_insert(phrase.owners, []).push(rank) }
  }

  found
}

fn are_left_over(owners: [Size], filed: BitSet) -> Bool {
  not owners.any(owner => filed.has(owner))
}

// Says of each folder whether it lies wholly inside a larger one.
fn find_subfolders(shown: [Draft]) -> List<Bool> {
  sets = shown.map(draft => BitSet.of(draft.folder.members))
  shown.map(draft => {
    members = draft.folder.members
    sets.any(outer => members.all(member => outer.has(member)) and outer.count() > members.size)
  })
}

fn last_smaller_subfolder(shown: [Draft], is_subfolder: [Bool], size: Size) -> Size? {
  proved require is_subfolder.size == shown.size

  for at, draft in reverse shown {
    if is_subfolder[at] and draft.folder.members.size < size { return at }
  }

  none
}
