// Lemmas that carry "enough results share a word" from the results' text over to the numbered words
// that the tree is built from. They're never compiled.

import ./corpus { Corpus, Place, SearchResult }
import ./rules { all_have, is_content, is_key_of, key_of }
import ./suffix_tree
import ./word_keys { WordKey }

// Whether no content word is in as many as `count` results.
pub spec fn none_is_shared(corpus: Corpus, count: Int) -> Bool {
  every id, term in corpus.terms {
    term.role != :content or not suffix_tree.is_shared(corpus, id, count)
  }
}

pub proof fn no_word_is_shared(
  corpus: Corpus,
  results: [SearchResult],
  count: Size,
  query: [Text],
  filler: [Text],
) {
  require corpus.stands_for(results), corpus.has_roles_from(query, filler), count > 0
  claim every key: WordKey {
    every positions: List<Size> {
      if none_is_shared(corpus, count)
          and is_content(key, query, filler, corpus.families)
          and all_have(results, positions, key, corpus.families) {
        positions.size < count
      }
    }
  } by {
    if positions.size > 0 { key_has_term(corpus, results, positions, key) }
  }
}

proof fn key_has_term(
  corpus: Corpus,
  results: [SearchResult],
  positions: List<Size>,
  key: WordKey,
) {
  require corpus.stands_for(results),
    positions.size > 0,
    all_have(results, positions, key, corpus.families)
  claim any id in 0..corpus.terms.size {
    corpus.terms[id].key == key and every position in positions {
      any place: Place { place.owner == position and corpus.word_at(place, 0) == id }
    }
  }

  prove every position in positions {
    any place: Place {
      place.owner == position
        and corpus.has_room(place, 1)
        and corpus.terms[corpus.word_at(place, 0)].key == key
    }
  } by {
    key_has_place(corpus, results, position, key)
  }
}

proof fn key_has_place(corpus: Corpus, results: [SearchResult], owner: Size, key: WordKey) {
  require corpus.stands_for(results), owner < results.size
  require any sentence in results[owner].sentences { is_key_of(key, sentence, corpus.families) }
  claim any place: Place {
    place.owner == owner
      and corpus.has_room(place, 1)
      and corpus.terms[corpus.word_at(place, 0)].key == key
  }

  prove every sentence, words in results[owner].sentences {
    every start in 0..words.size {
      place = Place { owner, sentence, start }
      corpus.has_room(place, 1)
        and corpus.terms[corpus.word_at(place, 0)].key == key_of(words[start], corpus.families)
    }
  }
}
