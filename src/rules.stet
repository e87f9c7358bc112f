// The terms in which `group` states its claims. They're never compiled.

import unicode

import ./corpus { SearchResult }
import ./folders { Folder }

pub spec fn lists(positions: [Size], position: Int) -> Bool {
  any listed in positions { listed == position }
}

// Whether the positions are in order, with none repeated.
pub spec fn is_ascending(positions: [Size]) -> Bool {
  every j in 0..positions.size {
    every i in 0..j { positions[i] < positions[j] }
  }
}

pub spec fn is_filed(position: Int, folders: [Folder]) -> Bool {
  any folder in folders { lists(folder.members, position) }
}

pub spec fn is_ranked(folders: [Folder]) -> Bool {
  every i in 1..folders.size { folders[i - 1].score >= folders[i].score }
}

// Whether the results that are in both lists are more than `percent` of each.
pub spec fn share_most(a: [Int], b: [Int], percent: Int) -> Bool {
  opaque

  shared = a.count(position => b.has(position))
  100 * shared > percent * a.size and 100 * shared > percent * b.size
}

pub spec fn are_distinct(folders: [Folder], percent: Int) -> Bool {
  every i, a in folders {
    every j, b in folders { i == j or not share_most(a.members, b.members, percent) }
  }
}

// Whether each member is one of the results, and contains one of the phrases.
pub spec fn members_fit(folder: Folder, results: [SearchResult]) -> Bool {
  every member in folder.members {
    member < results.size and contains_any(results[member], folder.phrases)
  }
}

// Whether each result that contains one of the phrases is a member.
pub spec fn leaves_none_out(folder: Folder, results: [SearchResult]) -> Bool {
  every position, item in results {
    if contains_any(item, folder.phrases) { lists(folder.members, position) }
  }
}

pub spec fn contains_any(item: SearchResult, phrases: [List<Text>]) -> Bool {
  any phrase in phrases { contains(item, phrase) }
}

// Whether the phrase's words come one after another within one sentence, in any case.
pub spec fn contains(item: SearchResult, phrase: [Text]) -> Bool {
  opaque

  any sentence in item.sentences {
    any start in 0..sentence.size { matches_at(sentence, start, phrase) }
  }
}

pub spec fn matches_at(sentence: [Text], start: Int, phrase: [Text]) -> Bool {
  0 <= start <= sentence.size - phrase.size and every i in 0..phrase.size {
    unicode.name_key(sentence[start + i]) == unicode.name_key(phrase[i])
  }
}

// Whether the phrase was copied, letter for letter, from within one sentence of some result.
pub spec fn is_quoted(phrase: [Text], results: [SearchResult]) -> Bool {
  any item in results {
    any sentence in item.sentences {
      any start in 0..sentence.size {
        start + phrase.size <= sentence.size and sentence[start..start + phrase.size] == phrase
      }
    }
  }
}

// Whether the phrase has a word that isn't punctuation and is in neither list, in any case.
pub spec fn says_something(phrase: [Text], query: [Text], filler: [Text]) -> Bool {
  any word in phrase { is_content(unicode.name_key(word), query, filler) }
}

pub spec fn is_content(key: Str, query: [Text], filler: [Text]) -> Bool {
  not is_only_punctuation(key) and not is_key_of(key, query) and not is_key_of(key, filler)
}

// This lists what may be passed over without being listed as filler, where the code lists what
// makes a word. So a kind of character that either one forgets breaks a proof.
pub spec fn is_only_punctuation(word: Str) -> Bool {
  every c in word.chars {
    unicode.category(c) is :connector_punctuation | :dash_punctuation | :open_punctuation
      | :close_punctuation | :initial_punctuation | :final_punctuation | :other_punctuation
      | :math_symbol | :currency_symbol | :modifier_symbol | :other_symbol | :nonspacing_mark
      | :spacing_mark | :enclosing_mark | :space_separator | :line_separator | :paragraph_separator
      | :control | :format | :surrogate | :private_use | :unassigned
  }
}

// `group` works out each of these keys, so they do return. Saying so here lets a proof use this for
// every key at once.
pub spec fn is_key_of(key: Str, words: [Text]) -> Bool {
  any word in words {
    unicode.name_key(word) returns _ and unicode.name_key(word) == key
  }
}

// Whether no word that could be a label is in as many as `count` results, in any case.
pub spec fn share_no_word(
  results: [SearchResult],
  count: Int,
  query: [Text],
  filler: [Text],
) -> Bool {
  every key: Text {
    every positions: List<Size> {
      if is_content(key, query, filler) and all_have(results, positions, key) {
        positions.size < count
      }
    }
  }
}

// Whether these are different results, and each has a word with this key.
pub spec fn all_have(results: [SearchResult], positions: [Size], key: Str) -> Bool {
  is_ascending(positions) and every position in positions {
    position < results.size
      and any sentence in results[position].sentences { is_key_of(key, sentence) }
  }
}
