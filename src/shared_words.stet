// Lemmas that carry "enough results share a word" from the results' text over to the numbered words
// that the tree is built from. They're never compiled.

import ./corpus { Corpus, Place, SearchResult }
import ./rules { all_have, is_content, is_key_of, key_of }
import ./suffix_tree
import ./word_keys { WordKey }

// Whether no content word is in as many as `count` results.
pub spec fn none_is_shared(text: Corpus, count: Int) -> Bool {
  every id, term in text.terms {
    term.role != :content or not suffix_tree.is_shared(text, id, count)
  }
}

pub proof fn no_word_is_shared(
  text: Corpus,
  results: [SearchResult],
  count: Size,
  query: [Text],
  filler: [Text],
) {
  require text.stands_for(results), text.has_roles_from(query, filler), count > 0
  claim every key: WordKey {
    every positions: List<Size> {
      if none_is_shared(text, count)
          and is_content(key, query, filler, text.families)
          and all_have(results, positions, key, text.families) {
        positions.size < count
      }
    }
  } by {
    if positions.size > 0 { key_has_term(text, results, positions, key) }
  }
}

proof fn key_has_term(text: Corpus, results: [SearchResult], positions: List<Size>, key: WordKey) {
  require text.stands_for(results),
    positions.size > 0,
    all_have(results, positions, key, text.families)
  claim any id in 0..text.terms.size {
    text.terms[id].key == key and every position in positions {
      any place: Place { place.owner == position and text.word_at(place, 0) == id }
    }
  }

  prove every position in positions {
    any place: Place {
      place.owner == position
        and text.has_room(place, 1)
        and text.terms[text.word_at(place, 0)].key == key
    }
  } by {
    key_has_place(text, results, position, key)
  }
}

proof fn key_has_place(text: Corpus, results: [SearchResult], owner: Size, key: WordKey) {
  require text.stands_for(results), owner < results.size
  require any sentence in results[owner].sentences { is_key_of(key, sentence, text.families) }
  claim any place: Place {
    place.owner == owner
      and text.has_room(place, 1)
      and text.terms[text.word_at(place, 0)].key == key
  }

  prove every sentence, words in results[owner].sentences {
    every start in 0..words.size {
      place = Place { owner, sentence, start }
      text.has_room(place, 1)
        and text.terms[text.word_at(place, 0)].key == key_of(words[start], text.families)
    }
  }
}
