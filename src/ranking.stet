// Puts folders in order, keeps the best, and finds the results that those leave over.

import bitset { BitSet }

import ./folders { Draft, folders_of }
import ./rules { are_distinct, is_ascending, is_fairly_treated, is_filed, is_ranked, lists }

// Sorts folders by their scores. A tie goes to the one with the better label.
pub fn best_first(take all: List<Draft>) -> List<Draft> {
  proved require every draft in all { draft.folder.score >= 0 and draft.ranks.size > 0 }
  claim result.size == (old all).size and is_ranked(folders_of(result))
  claim every draft in result { (old all).has(draft) }
  claim every draft in old all { result.has(draft) }
  claim every percent: Int {
    if are_distinct(folders_of(old all), percent) { are_distinct(folders_of(result), percent) }
  }

  claim every owners: List<Size> {
    every limit: Int {
      if is_fairly_treated(owners, folders_of(old all), limit) {
        is_fairly_treated(owners, folders_of(result), limit)
      }
    }
  }

  all.sort_by(draft => (-draft.folder.score, draft.ranks[0]))
  all
}

// Returns at most `count` of the folders, best first.
pub fn best(take all: List<Draft>, count: Size) -> List<Draft> {
  proved require every draft in all { draft.folder.score >= 0 and draft.ranks.size > 0 }
  claim result.size == min(count, (old all).size) and is_ranked(folders_of(result))
  claim every draft in result { (old all).has(draft) }

  claim if (old all).size <= count {
    every draft in old all { result.has(draft) }
  }

  // No folder is dropped for one with a lower score.
  claim every draft in old all {
    result.has(draft) or every kept in result { kept.folder.score >= draft.folder.score }
  }

  claim every percent: Int {
    if are_distinct(folders_of(old all), percent) { are_distinct(folders_of(result), percent) }
  }

  var kept = best_first(all)
  kept.truncate(count)
  kept
}

// Returns the results that are in at least one of these folders.
pub fn filed_results(drafts: [Draft]) -> BitSet {
  claim every position: Int {
    result.has(position) == is_filed(position, folders_of(drafts))
  }

  var filed = BitSet.new()
  for draft in drafts { filed.add_all(BitSet.of(draft.folder.members)) }

  filed
}

// Returns the positions of the results that are in none of these folders.
pub fn leftovers(drafts: [Draft], result_count: Size) -> List<Size> {
  claim is_ascending(result)
  claim every position: Int {
    lists(result, position)
      == (0 <= position < result_count and not is_filed(position, folders_of(drafts)))
  }

  filed_results(drafts).complement(result_count).list()
}
