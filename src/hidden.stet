// Finds folders for hidden phrases. A phrase is hidden if all of its results are left over.

import bitset { BitSet }

import ./clusters { Candidate, Cluster, OverlapPercent }
import ./corpus { Corpus, SearchResult }
import ./folders { Draft, Folder, folders_of }
import ./phrases { Phrase, by_results, have_same_owners }
import ./ranking { filed_results }
import ./rules {
  are_distinct, is_ascending, is_fairly_treated, is_filed, is_subfolder, lies_in, lists, share_most,
}

// Gives each hidden phrase a folder, best first. Once there are `limit` folders, a phrase can only
// take the place of the lowest-ranked subfolder that has fewer results. `shown` has to be best
// first, but what's returned may not be.
//
// One pass is enough. Removing a subfolder hides nothing, and a new folder shares no result with
// another, so neither step changes which of the others are subfolders.
pub fn uncover(
  take shown: List<Draft>,
  limit: Size,
  phrases: [Phrase],
  corpus: Corpus,
  results: [SearchResult],
) -> List<Draft> {
  proved require corpus.has_shape_of(results)
    and every phrase in phrases { phrase.is_sound(corpus) }
  proved require every draft in shown { draft.is_made_of(phrases, results) }
  claim every phrase in phrases { is_fairly_treated(phrase.owners, folders_of(result), limit) }
  claim (old shown).size <= result.size <= max((old shown).size, limit)
  claim every draft in result { draft.is_made_of(phrases, results) }
  claim every draft in result {
    (old shown).has(draft)
      or every percent: OverlapPercent { draft.is_like_its_label(phrases, percent) }
  }

  claim every percent: OverlapPercent {
    if are_distinct(folders_of(old shown), percent) { are_distinct(folders_of(result), percent) }
  }

  // `subfolders` has the positions of those that can still give way, with the lowest-ranked last.
  var filed = filed_results(shown), subfolders = find_subfolders(shown)

  // These come best first, and none is left out, since there can't be more lists than phrases.
  hidden = by_results(phrases, phrase => are_left_over(phrase.owners, filed), phrases.size)
  for done, ranks in hidden {
    // This is why the subfolders needn't be found again.
    invariant are_current(folders_of(shown), subfolders, filed)
    invariant every phrase in phrases {
      is_fairly_treated(phrase.owners, folders_of(shown), limit)
        or any later in done..hidden.size { phrases[hidden[later][0]].owners == phrase.owners }
    }

    // A better phrase's new folder may have some of these results.
    owners = phrases[ranks[0]].owners
    if not are_left_over(owners, filed) { continue }

    spec before = folders_of(shown)
    if shown.size < limit {
      shown.push(own_folder(ranks, phrases, corpus, results))
      proof new_folder_disturbs_none(before, folders_of(shown), before.size, phrases, limit)
    } else {
      last =
        subfolders.find_last_where(at => shown[at].folder.members.size < owners.size) else continue

      replaced = subfolders.remove(last)
      shown[replaced] = own_folder(ranks, phrases, corpus, results)
      proof new_folder_disturbs_none(before, folders_of(shown), replaced, phrases, limit)
    }

    filed.add_all(BitSet.of(owners))
    prove is_filed(owners[0], folders_of(shown))
  }

  shown
}

// Makes a folder of phrases that are each in exactly the same results.
fn own_folder(ranks: [Size], phrases: [Phrase], corpus: Corpus, results: [SearchResult]) -> Draft {
  proved require corpus.has_shape_of(results)
    and every phrase in phrases { phrase.is_sound(corpus) }
  proved require have_same_owners(ranks, phrases)
  claim result.folder.members == phrases[ranks[0]].owners and result.is_made_of(phrases, results)
  claim every percent: OverlapPercent { result.is_like_its_label(phrases, percent) }

  folders.from_cluster(Cluster(Candidate(ranks, phrases)), phrases, corpus, results)
}

fn are_left_over(owners: [Size], filed: BitSet) -> Bool {
  not owners.any(owner => filed.has(owner))
}

// Returns the positions of the folders that lie wholly inside a larger one, in ascending order.
fn find_subfolders(shown: [Draft]) -> List<Size> {
  claim is_ascending(result)
  claim every at: Int {
    lists(result, at)
      == (0 <= at < shown.size and is_subfolder(shown[at].folder, folders_of(shown)))
  }

  sized = shown.map(draft => (draft.folder.members.size, BitSet.of(draft.folder.members)))
  var found = List<Size>()
  for at, draft in shown {
    invariant is_ascending(found) and every earlier: Int {
      lists(found, earlier)
        == (0 <= earlier < at and is_subfolder(shown[earlier].folder, folders_of(shown)))
    }

    inner = draft.folder.members
    is_inside =
      sized.any(((size, outer)) => inner.size < size and inner.all(member => outer.has(member)))
    if is_inside { found.push(at) }
  }

  found
}

// Whether `subfolders` and `filed` are still true of these folders.
spec fn are_current(shown: [Folder], subfolders: [Size], filed: BitSet) -> Bool {
  is_ascending(subfolders)
    and (every at: Int {
      lists(subfolders, at) == (0 <= at < shown.size and is_subfolder(shown[at], shown))
    })
    and (every position: Int { filed.has(position) == is_filed(position, shown) })
    and every folder in shown { folder.members.size > 0 }
}

// Whether the only change is a new folder at `at`, which is at the end or in a subfolder's place,
// and whose members were all left over.
spec fn is_added_at(before: [Folder], after: [Folder], at: Int) -> Bool {
  0 <= at <= before.size
    and after.size == max(before.size, at + 1)
    and (at == before.size or is_subfolder(before[at], before))
    and (every i, folder in before { i == at or after[i].members == folder.members })
    and after[at].members.size > 0
    and every member in after[at].members { not is_filed(member, before) }
}

// Such a change files the new members, and keeps every rule that held of the other folders.
proof fn new_folder_disturbs_none(
  before: [Folder],
  after: [Folder],
  at: Int,
  phrases: [Phrase],
  limit: Int,
) {
  require is_added_at(before, after, at), every folder in before { folder.members.size > 0 }
  claim every position: Int {
    is_filed(position, after) == (is_filed(position, before) or lists(after[at].members, position))
  }

  claim every i, folder in after {
    is_subfolder(folder, after) == (i != at and is_subfolder(before[i], before))
  }

  claim every phrase in phrases {
    if is_fairly_treated(phrase.owners, before, limit)
        and (at < before.size or before.size < limit) {
      is_fairly_treated(phrase.owners, after, limit)
    }
  }

  claim every percent: OverlapPercent {
    if are_distinct(before, percent) { are_distinct(after, percent) }
  } by {
    prove every i, folder in after {
      if i != at {
        not share_most(folder.members, after[at].members, percent)
          and not share_most(after[at].members, folder.members, percent)
      }
    } by {
      disjoint_are_unlike(folder.members, after[at].members, percent)
    }
  }

  // The folder around a subfolder stays, and holds whatever that held.
  prove if at < before.size {
    any i, outer in after { i != at and lies_in(before[at].members, outer.members) }
  }
}

proof fn disjoint_are_unlike(a: [Size], b: [Size], percent: OverlapPercent) {
  require every position in a { not lists(b, position) }
  claim not share_most(a, b, percent) and not share_most(b, a, percent)
}
