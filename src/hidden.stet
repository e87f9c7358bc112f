// Finds folders for hidden phrases. A phrase is hidden if all of its results are left over.

import bitset { BitSet }

import ./clusters { Cluster, OverlapPercent, all_cover }
import ./corpus { Corpus, SearchResult }
import ./folders { Draft, folders_of }
import ./phrases { Phrase }
import ./rules { are_distinct, lists, share_most }

// Gives each hidden phrase a folder, best first. Once there are `limit` folders, a phrase can only
// take the place of the last subfolder that has fewer results. `shown` has to be best first, and
// the new folders go at its end.
//
// One pass is enough. Removing a subfolder hides nothing, and a new folder shares no result with
// another, so neither step changes which of the others are subfolders.
pub fn uncover(
  take shown: List<Draft>,
  limit: Size,
  phrases: [Phrase],
  corpus: Corpus,
  results: [SearchResult],
) -> List<Draft> {
  proved require corpus.has_shape_of(results)
    and every phrase in phrases { phrase.is_sound(corpus) }
  claim (old shown).size <= result.size <= max((old shown).size, limit)
  claim every draft in result { (old shown).has(draft) or draft.is_well_formed(phrases) }
  claim every draft in result {
    if corpus.stands_for(results) {
      (old shown).has(draft) or draft.agrees_with(phrases, corpus, results)
    }
  }

  claim every draft in result {
    (old shown).has(draft) or every percent: OverlapPercent { draft.is_coherent(phrases, percent) }
  }

  claim every percent: OverlapPercent {
    if are_distinct(folders_of(old shown), percent) { are_distinct(folders_of(result), percent) }
  }

  var filed = members_of(shown), is_subfolder = find_subfolders(shown)
  for owners, ranks in hidden_by_results(phrases, filed) {
    invariant is_subfolder.size == shown.size
    invariant every draft in shown {
      every member in draft.folder.members { filed.has(member) }
    }

    invariant every percent: OverlapPercent {
      if are_distinct(folders_of(old shown), percent) { are_distinct(folders_of(shown), percent) }
    }

    // A better phrase's new folder may have some of these results.
    if not are_left_over(owners, filed) { continue }

    if shown.size >= limit {
      at = last_smaller_subfolder(shown, is_subfolder, owners.size) else continue
      shown.remove(at)
      is_subfolder.remove(at)
    }

    added = own_folder(ranks, owners, phrases, corpus, results)
    proof stay_distinct(shown, added)
    shown.push(added)
    is_subfolder.push(false)
    filed.add_all(BitSet.of(owners))
  }

  shown
}

// Makes a folder of phrases that are each in exactly these results.
fn own_folder(
  ranks: [Size],
  owners: [Size],
  phrases: [Phrase],
  corpus: Corpus,
  results: [SearchResult],
) -> Draft {
  proved require corpus.has_shape_of(results)
    and every phrase in phrases { phrase.is_sound(corpus) }
  proved require all_cover(ranks, owners, phrases)
  claim result.folder.members == owners and owners.size > 0 and result.is_well_formed(phrases)
  claim if corpus.stands_for(results) { result.agrees_with(phrases, corpus, results) }
  claim every percent: OverlapPercent { result.is_coherent(phrases, percent) }

  spec label = phrases[ranks[0]]
  prove label.owners.has(label.places[0].owner)

  cluster = Cluster(ranks, owners)
  prove cluster.is_unmerged(phrases)
  proof clusters.unmerged_is_valid(cluster, phrases, 0)
  draft = folders.from_cluster(cluster, phrases, corpus, results)
  prove every percent: OverlapPercent { draft.is_coherent(phrases, percent) } by {
    clusters.unmerged_is_valid(cluster, phrases, percent)
  }

  draft
}

fn members_of(shown: [Draft]) -> BitSet {
  claim every position: Int {
    result.has(position) == any draft in shown { lists(draft.folder.members, position) }
  }

  var members = BitSet.new()
  for draft in shown { members.add_all(BitSet.of(draft.folder.members)) }

  members
}

// Returns the ranks of the hidden phrases, best first, under the results that they're in.
fn hidden_by_results(phrases: [Phrase], filed: BitSet) -> Map<List<Size>, List<Size>> {
  claim every owners, ranks in result { all_cover(ranks, owners, phrases) }

  var found = Map<List<Size>, List<Size>>()
  for rank, phrase in phrases {
    invariant every owners, ranks in found { all_cover(ranks, owners, phrases) and ranks[0] < rank }

    if are_left_over(phrase.owners, filed) { found.get_or_insert(phrase.owners, []).push(rank) }
  }

  found
}

fn are_left_over(owners: [Size], filed: BitSet) -> Bool {
  not owners.any(owner => filed.has(owner))
}

// Says of each folder whether it lies wholly inside a larger one.
fn find_subfolders(shown: [Draft]) -> List<Bool> {
  sets = shown.map(draft => BitSet.of(draft.folder.members))
  shown.map(draft => {
    members = draft.folder.members
    sets.any(outer => members.all(member => outer.has(member)) and outer.count() > members.size)
  })
}

fn last_smaller_subfolder(shown: [Draft], is_subfolder: [Bool], size: Size) -> Size? {
  proved require is_subfolder.size == shown.size
  claim if result is some(at) { at < shown.size }

  for at, draft in reverse shown {
    if is_subfolder[at] and draft.folder.members.size < size { return at }
  }

  none
}

proof fn stay_distinct(shown: [Draft], added: Draft) {
  require every draft in shown {
    every member in draft.folder.members { not lists(added.folder.members, member) }
  }

  claim every percent: OverlapPercent {
    if are_distinct(folders_of(shown), percent) {
      are_distinct(folders_of(shown + [added]), percent)
    }
  } by {
    prove every draft in shown {
      not share_most(draft.folder.members, added.folder.members, percent)
        and not share_most(added.folder.members, draft.folder.members, percent)
    } by {
      disjoint_are_unlike(draft.folder.members, added.folder.members, percent)
    }
  }
}

proof fn disjoint_are_unlike(a: [Size], b: [Size], percent: OverlapPercent) {
  require every position in a { not lists(b, position) }
  claim not share_most(a, b, percent) and not share_most(b, a, percent)
}
