// Finds folders for hidden phrases. A phrase is hidden if all of its results are left over.

import bitset { BitSet }

import ./clusters { Candidate, Cluster, OverlapPercent }
import ./corpus { Corpus, SearchResult }
import ./folders { Draft, folders_of }
import ./phrases { Phrase, by_results }
import ./rules { are_distinct, is_ascending, lists, share_most }

// Gives each hidden phrase a folder, best first. Once there are `limit` folders, a phrase can only
// take the place of the last subfolder that has fewer results. `shown` has to be best first, and
// the new folders go at its end.
//
// One pass is enough. Removing a subfolder hides nothing, and a new folder shares no result with
// another, so neither step changes which of the others are subfolders.
pub fn uncover(
  take shown: List<Draft>,
  limit: Size,
  phrases: [Phrase],
  corpus: Corpus,
  results: [SearchResult],
) -> List<Draft> {
  proved require corpus.has_shape_of(results)
    and every phrase in phrases { phrase.is_sound(corpus) }
  proved require every draft in shown {
    is_ascending(draft.folder.members) and draft.folder.members.size > 0
  }

  claim every phrase in phrases { is_fairly_treated(phrase.owners, result, limit) }
  claim (old shown).size <= result.size <= max((old shown).size, limit)
  claim every draft in result { (old shown).has(draft) or draft.is_made_of(phrases, results) }
  claim every draft in result {
    (old shown).has(draft)
      or every percent: OverlapPercent { draft.is_like_its_label(phrases, percent) }
  }

  claim every percent: OverlapPercent {
    if are_distinct(folders_of(old shown), percent) { are_distinct(folders_of(result), percent) }
  }

  var filed = members_of(shown), is_subfolder = find_subfolders(shown)
  hidden = by_results(phrases, phrase => are_left_over(phrase.owners, filed), phrases.size)
  for done, ranks in hidden {
    // This is why the subfolders needn't be found again.
    invariant are_current(shown, is_subfolder, filed)
    invariant every phrase in phrases {
      if are_left_over(phrase.owners, filed)
          and not hidden[done..].any(later => phrases[later[0]].owners == phrase.owners) {
        shown.size >= limit and none_is_smaller(shown, is_subfolder, phrase.owners.size)
      }
    }

    invariant every percent: OverlapPercent {
      if are_distinct(folders_of(old shown), percent) { are_distinct(folders_of(shown), percent) }
    }

    // A better phrase's new folder may have some of these results.
    owners = phrases[ranks[0]].owners
    if not are_left_over(owners, filed) { continue }

    if shown.size >= limit {
      at = last_smaller_subfolder(shown, is_subfolder, owners.size) else continue
      proof subfolder_is_not_missed(shown, is_subfolder, filed, at)
      shown.remove(at)
      is_subfolder.remove(at)
    }

    added = folders.from_cluster(Cluster(Candidate(ranks, phrases)), phrases, corpus, results)
    proof stay_distinct(shown, added)
    spec filed_before = filed
    filed.add_all(BitSet.of(owners))
    proof new_folder_stands_alone(shown, is_subfolder, filed_before, added, filed)
    shown.push(added)
    is_subfolder.push(false)
  }

  shown
}

fn members_of(shown: [Draft]) -> BitSet {
  claim every position: Int { result.has(position) == is_shown(position, shown) }

  var members = BitSet.new()
  for draft in shown { members.add_all(BitSet.of(draft.folder.members)) }

  members
}

fn are_left_over(owners: [Size], filed: BitSet) -> Bool {
  not owners.any(owner => filed.has(owner))
}

// Says of each folder whether it lies wholly inside a larger one.
fn find_subfolders(shown: [Draft]) -> List<Bool> {
  proved require every draft in shown { is_ascending(draft.folder.members) }
  claim result.size == shown.size
  claim every at, draft in shown { result[at] == lies_in_another(draft, shown) }

  sized = shown.map(draft => (draft.folder.members.size, BitSet.of(draft.folder.members)))
  shown.map(draft => {
    inner = draft.folder.members
    sized.any(((size, outer)) => inner.size < size and inner.all(member => outer.has(member)))
  })
}

fn last_smaller_subfolder(shown: [Draft], is_subfolder: [Bool], size: Size) -> Size? {
  proved require is_subfolder.size == shown.size
  claim if result is some(at) {
    at < shown.size and is_subfolder[at]
  } else {
    none_is_smaller(shown, is_subfolder, size)
  }

  for at, draft in reverse shown {
    if is_subfolder[at] and draft.folder.members.size < size { return at }
  }

  none
}

// Whether a phrase in these results is hidden only if there are `limit` folders, and none with
// fewer results lies wholly inside another.
pub spec fn is_fairly_treated(owners: [Size], shown: [Draft], limit: Int) -> Bool {
  (any owner in owners { is_shown(owner, shown) })
    or (shown.size >= limit and every draft in shown {
      draft.folder.members.size >= owners.size or not lies_in_another(draft, shown)
    })
}

pub spec fn is_shown(position: Int, shown: [Draft]) -> Bool {
  any draft in shown { lists(draft.folder.members, position) }
}

// No two folders have the same members, so the other is always larger.
pub spec fn lies_in_another(draft: Draft, shown: [Draft]) -> Bool {
  any other in shown { lies_in(draft.folder.members, other.folder.members) }
}

pub spec fn lies_in(inner: [Size], outer: [Size]) -> Bool {
  inner.size < outer.size and every position in inner { lists(outer, position) }
}

// Whether `is_subfolder` and `filed` are true of these folders.
spec fn are_current(shown: [Draft], is_subfolder: [Bool], filed: BitSet) -> Bool {
  is_subfolder.size == shown.size
    and (every at, draft in shown { is_subfolder[at] == lies_in_another(draft, shown) })
    and (every position: Int { filed.has(position) == is_shown(position, shown) })
    and every draft in shown { draft.folder.members.size > 0 }
}

spec fn none_is_smaller(shown: [Draft], is_subfolder: [Bool], size: Int) -> Bool {
  is_subfolder.size == shown.size
    and every at, draft in shown { draft.folder.members.size >= size or not is_subfolder[at] }
}

proof fn subfolder_is_not_missed(shown: [Draft], is_subfolder: [Bool], filed: BitSet, at: Size) {
  require are_current(shown, is_subfolder, filed), at < shown.size, is_subfolder[at]
  claim are_current(shown.without(at), is_subfolder.without(at), filed)

  // The folder around it stays, and holds whatever it held.
  rest = shown.without(at)
  prove every draft in rest {
    lies_in_another(draft, rest) == lies_in_another(draft, shown)
  }
}

proof fn new_folder_stands_alone(
  shown: [Draft],
  is_subfolder: [Bool],
  filed: BitSet,
  added: Draft,
  grown: BitSet,
) {
  require are_current(shown, is_subfolder, filed), added.folder.members.size > 0
  require every member in added.folder.members { not filed.has(member) }
  require every position: Int {
    grown.has(position) == (filed.has(position) or lists(added.folder.members, position))
  }

  claim are_current(shown + [added], is_subfolder + [false], grown)

  members = added.folder.members
  prove every draft in shown {
    not lists(draft.folder.members, members[0]) and not lists(members, draft.folder.members[0])
  }
}

proof fn stay_distinct(shown: [Draft], added: Draft) {
  require every draft in shown {
    every member in draft.folder.members { not lists(added.folder.members, member) }
  }

  claim every percent: OverlapPercent {
    if are_distinct(folders_of(shown), percent) {
      are_distinct(folders_of(shown + [added]), percent)
    }
  } by {
    prove every draft in shown {
      not share_most(draft.folder.members, added.folder.members, percent)
        and not share_most(added.folder.members, draft.folder.members, percent)
    } by {
      disjoint_are_unlike(draft.folder.members, added.folder.members, percent)
    }
  }
}

proof fn disjoint_are_unlike(a: [Size], b: [Size], percent: OverlapPercent) {
  require every position in a { not lists(b, position) }
  claim not share_most(a, b, percent) and not share_most(b, a, percent)
}
