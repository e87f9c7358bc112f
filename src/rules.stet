// The terms in which the functions in phrasefolders.stet state their claims. They're never
// compiled.

import unicode

import ./corpus { SearchResult }
import ./folders { Folder }
import ./matches { Match, WordPlace }
import ./word_keys { WordKey, name_of }

pub spec fn lists(positions: [Size], position: Int) -> Bool {
  any listed in positions { listed == position }
}

// Whether the positions are in order, with none repeated.
pub spec fn is_ascending(positions: [Size]) -> Bool {
  every j in 0..positions.size {
    every i in 0..j { positions[i] < positions[j] }
  }
}

pub spec fn is_filed(position: Int, folders: [Folder]) -> Bool {
  any folder in folders { lists(folder.members, position) }
}

pub spec fn is_ranked(folders: [Folder]) -> Bool {
  every i in 1..folders.size { folders[i - 1].score >= folders[i].score }
}

// Whether the results that are in both lists are more than `percent` of each.
pub spec fn share_most(a: [Int], b: [Int], percent: Int) -> Bool {
  opaque

  shared = a.count(position => b.has(position))
  100 * shared > percent * a.size and 100 * shared > percent * b.size
}

pub spec fn are_distinct(folders: [Folder], percent: Int) -> Bool {
  every i, a in folders {
    every j, b in folders { i == j or not share_most(a.members, b.members, percent) }
  }
}

// Whether a phrase in these results is hidden only if there are `limit` folders, and no subfolder
// has fewer results than it.
pub spec fn is_fairly_treated(owners: [Size], folders: [Folder], limit: Int) -> Bool {
  (any owner in owners { is_filed(owner, folders) })
    or (folders.size >= limit and every folder in folders {
      folder.members.size >= owners.size or not is_subfolder(folder, folders)
    })
}

// Whether a folder lies wholly inside another. No two have the same members, so that one is larger.
pub spec fn is_subfolder(folder: Folder, folders: [Folder]) -> Bool {
  any other in folders { lies_in(folder.members, other.members) }
}

pub spec fn lies_in(inner: [Size], outer: [Size]) -> Bool {
  inner.size < outer.size and every position in inner { lists(outer, position) }
}

// Whether the folder, and each of its phrases, covers mostly the same results as its label.
pub spec fn label_fits(
  folder: Folder,
  results: [SearchResult],
  families: [List<Text>],
  percent: Int,
) -> Bool {
  opaque

  label = folder.phrases.first() else return false
  labeled = results_with(label, results, families)
  share_most(folder.members, labeled, percent) and every phrase in folder.phrases {
    share_most(results_with(phrase, results, families), labeled, percent)
  }
}

// The positions of the results that contain a phrase.
pub spec fn results_with(phrase: [Text], results: [SearchResult], families: [List<Text>]) -> [Int] {
  opaque

  claim every position: Int {
    result.has(position)
      == (0 <= position < results.size and contains(results[position], phrase, families))
  }

  claim result.strictly_sorted((a, b) => a < b)

  range_list(0, results.size).filter(position => contains(results[position], phrase, families))
}

// Whether each member is one of the results, and contains one of the phrases.
pub spec fn members_fit(folder: Folder, results: [SearchResult], families: [List<Text>]) -> Bool {
  every member in folder.members {
    member < results.size and contains_any(results[member], folder.phrases, families)
  }
}

// Whether each result that contains one of the phrases is a member.
pub spec fn leaves_none_out(
  folder: Folder,
  results: [SearchResult],
  families: [List<Text>],
) -> Bool {
  every position, item in results {
    if contains_any(item, folder.phrases, families) { lists(folder.members, position) }
  }
}

pub spec fn contains_any(
  item: SearchResult,
  phrases: [List<Text>],
  families: [List<Text>],
) -> Bool {
  any phrase in phrases { contains(item, phrase, families) }
}

// Whether the phrase's words come one after another within one sentence, in any form.
pub spec fn contains(item: SearchResult, phrase: [Text], families: [List<Text>]) -> Bool {
  opaque

  any sentence in item.sentences {
    any start in 0..sentence.size { matches_at(sentence, start, phrase, families) }
  }
}

pub spec fn matches_at(
  sentence: [Text],
  start: Int,
  phrase: [Text],
  families: [List<Text>],
) -> Bool {
  0 <= start <= sentence.size - phrase.size and every i in 0..phrase.size {
    key_of(sentence[start + i], families) == key_of(phrase[i], families)
  }
}

// Whether the match has the first of these phrases that the result contains, and each place where
// that begins, and no other place.
pub spec fn is_exact(
  found: Match,
  item: SearchResult,
  phrases: [List<Text>],
  families: [List<Text>],
) -> Bool {
  found.phrase < phrases.size
    and found.places.size > 0
    and (every earlier in 0..found.phrase { not contains(item, phrases[earlier], families) })
    and every place: WordPlace {
      found.places.has(place)
        == begins_at(item, place.sentence, place.word, phrases[found.phrase], families)
    }
}

pub spec fn is_in_bounds(found: Match, folder: Folder, results: [SearchResult]) -> Bool {
  found.member < results.size
    and found.phrase < folder.phrases.size
    and every place in found.places {
      sentences = results[found.member].sentences
      place.sentence < sentences.size
        and place.word + folder.phrases[found.phrase].size <= sentences[place.sentence].size
    }
}

pub spec fn begins_at(
  item: SearchResult,
  sentence: Size,
  word: Size,
  phrase: [Text],
  families: [List<Text>],
) -> Bool {
  sentence < item.sentences.size and matches_at(item.sentences[sentence], word, phrase, families)
}

// Whether the places are in order, with none repeated.
pub spec fn is_reading_order(places: [WordPlace]) -> Bool {
  every j, later in places {
    every i in 0..j {
      places[i].sentence < later.sentence
        or (places[i].sentence == later.sentence and places[i].word < later.word)
    }
  }
}

// Whether the phrase was copied, letter for letter, from within one sentence of some result.
pub spec fn is_quoted(phrase: [Text], results: [SearchResult]) -> Bool {
  any item in results {
    any sentence in item.sentences {
      any start in 0..sentence.size {
        start + phrase.size <= sentence.size and sentence[start..start + phrase.size] == phrase
      }
    }
  }
}

// Whether the phrase has a word that isn't punctuation and is in neither list, in any form.
pub spec fn says_something(
  phrase: [Text],
  query: [Text],
  filler: [Text],
  families: [List<Text>],
) -> Bool {
  any word in phrase { is_content(key_of(word, families), query, filler, families) }
}

pub spec fn is_content(
  key: WordKey,
  query: [Text],
  filler: [Text],
  families: [List<Text>],
) -> Bool {
  not (key is :word(name) and is_only_punctuation(name))
    and not is_key_of(key, query, families)
    and not is_key_of(key, filler, families)
}

pub spec fn is_filler(key: WordKey, filler: [Text], families: [List<Text>]) -> Bool {
  (key is :word(name) and is_only_punctuation(name)) or is_key_of(key, filler, families)
}

// The number of code points in these words, with a space between them.
pub spec fn length_of(words: [Text]) -> Int { words.join(" ").char_count() }

// Whether a label's first `count` words are the most that fit and don't end in filler, or else, if
// those would say nothing, the fewest that say something.
pub spec fn is_best_cut(
  label: [Text],
  count: Int,
  width: Int,
  query: [Text],
  filler: [Text],
  families: [List<Text>],
) -> Bool {
  1 <= count <= label.size
    and not is_filler(key_of(label[count - 1], families), filler, families)
    and (length_of(label[..count]) <= width
      or not says_something(label[..count - 1], query, filler, families))
    and every later in count..label.size {
      length_of(label[..later + 1]) > width
        or is_filler(key_of(label[later], families), filler, families)
    }
}

// This lists what may be passed over without being listed as filler, where the code lists what
// makes a word. So a kind of character that either one forgets breaks a proof.
pub spec fn is_only_punctuation(word: Str) -> Bool {
  every c in word.chars {
    unicode.category(c) is :connector_punctuation | :dash_punctuation | :open_punctuation
      | :close_punctuation | :initial_punctuation | :final_punctuation | :other_punctuation
      | :math_symbol | :currency_symbol | :modifier_symbol | :other_symbol | :nonspacing_mark
      | :spacing_mark | :enclosing_mark | :space_separator | :line_separator | :paragraph_separator
      | :control | :format | :surrogate | :private_use | :unassigned
  }
}

// Two words are forms of the same word if they have the same key.
pub spec fn key_of(word: Str, families: [List<Text>]) -> WordKey {
  // Nothing is this long, but a lemma would otherwise have to be told so of each of its words.
  if word.size > Size.max_items() or families.size > Size.max_items() { return :word("") }

  name = name_of(word)
  if family_of(name, families) is some(position) { :family(position) } else { :word(name) }
}

// The first family that lists a word, which is given by its name. Punctuation has no family.
pub spec fn family_of(name: Str, families: [List<Text>]) -> Int? {
  if is_only_punctuation(name) { return none }

  families.find_where(family => is_listed(name, family))
}

pub spec fn is_listed(name: Str, family: [Text]) -> Bool {
  any word in family { has_name(word) and name_of(word) == name }
}

// This is true of every word that `group` is given, since it works out each one's name. Saying so
// lets a proof speak of every word at once.
pub spec fn has_name(word: Str) -> Bool {
  word.size <= Size.max_items() and name_of(word) returns _
}

pub spec fn is_key_of(key: WordKey, words: [Text], families: [List<Text>]) -> Bool {
  any word in words { has_name(word) and key_of(word, families) == key }
}

// Whether no word that could be a label is in as many as `count` results, in any form.
pub spec fn share_no_word(
  results: [SearchResult],
  count: Int,
  query: [Text],
  filler: [Text],
  families: [List<Text>],
) -> Bool {
  every key: WordKey {
    every positions: List<Size> {
      if is_content(key, query, filler, families) and all_have(results, positions, key, families) {
        positions.size < count
      }
    }
  }
}

// Whether these are different results, and each has a word with this key.
pub spec fn all_have(
  results: [SearchResult],
  positions: [Size],
  key: WordKey,
  families: [List<Text>],
) -> Bool {
  is_ascending(positions) and every position in positions {
    position < results.size
      and any sentence in results[position].sentences { is_key_of(key, sentence, families) }
  }
}
