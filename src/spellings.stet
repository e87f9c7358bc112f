// Turns a phrase back into words, and proves that the results have those words just where they
// have the phrase.

import ./corpus { Corpus, Place, SearchResult, TermId }
import ./phrases { Phrase, is_at }
import ./rules {
  begins_at, contains, is_ascending, is_quoted, key_of, matches_at, results_with, says_something,
}

// Returns the phrase as the results most often write it. A tie goes to the earliest spelling.
pub fn usual_spelling(phrase: Phrase, results: [SearchResult]) -> List<Text> {
  proved require phrase.places.size > 0
  proved require every place in phrase.places { has_room(results, place, phrase.words.size) }
  claim is_spelling_of(result, phrase, results)

  size = phrase.words.size
  var counts = Map<List<Text>, Int>()
  for place in phrase.places { counts.increment(spelling_at(results, place, size)) }

  if counts.size == 1 { return spelling_at(results, phrase.places[0], size) }

  usual = phrase.places.max_by(place => counts[spelling_at(results, place, size)]) else never

  spelling_at(results, usual, size)
}

fn spelling_at(results: [SearchResult], place: Place, size: Size) -> [Text] {
  proved require has_room(results, place, size)

  results[place.owner].sentences[place.sentence][place.start..place.start + size]
}

// Whether the phrase is written with just these words at one of its places.
pub spec fn is_spelling_of(name: [Text], phrase: Phrase, results: [SearchResult]) -> Bool {
  name.size == phrase.words.size
    and any place in phrase.places { is_written_at(results, place, phrase.words.size, name) }
}

// Whether these words could be a label, and the results have them just where they have the phrase.
pub spec fn is_true_name(
  name: [Text],
  phrase: Phrase,
  results: [SearchResult],
  query: [Text],
  filler: [Text],
  families: [List<Text>],
) -> Bool {
  is_quoted(name, results)
    and says_something(name, query, filler, families)
    and begins_at_places_of(name, phrase, results, families)
    and results_with(name, results, families) == phrase.owners
}

// Whether the phrase's places are just those where the results have these words, in some form.
pub spec fn begins_at_places_of(
  name: [Text],
  phrase: Phrase,
  results: [SearchResult],
  families: [List<Text>],
) -> Bool {
  opaque

  every place: Place {
    phrase.places.has(place)
      == (place.owner < results.size
        and begins_at(results[place.owner], place.sentence, place.start, name, families))
  }
}

// Whether one of these words is a spelling of a content word.
spec fn has_content(name: [Text], corpus: Corpus) -> Bool {
  any word in name {
    any term in corpus.terms {
      term.role == :content and term.key == key_of(word, corpus.families)
    }
  }
}

spec fn has_room(results: [SearchResult], place: Place, size: Int) -> Bool {
  place.owner < results.size
    and place.sentence < results[place.owner].sentences.size
    and 0 <= size <= results[place.owner].sentences[place.sentence].size - place.start
}

spec fn is_written_at(results: [SearchResult], place: Place, size: Int, name: [Text]) -> Bool {
  has_room(results, place, size)
    and name == results[place.owner].sentences[place.sentence][place.start..place.start + size]
}

pub proof fn spelling_is_true_name(
  name: [Text],
  phrase: Phrase,
  corpus: Corpus,
  results: [SearchResult],
  query: [Text],
  filler: [Text],
) {
  require corpus.stands_for(results), corpus.has_roles_from(query, filler)
  require phrase.is_sound(corpus), is_spelling_of(name, phrase, results)
  claim is_true_name(name, phrase, results, query, filler, corpus.families)

  spelling_names_phrase(name, phrase, corpus, results)
  owners_are_results_with(name, phrase.owners, results, corpus.families)
}

proof fn owners_are_results_with(
  name: [Text],
  owners: [Size],
  results: [SearchResult],
  families: [List<Text>],
) {
  require is_ascending(owners)
  require every owner in owners {
    owner < results.size and contains(results[owner], name, families)
  }

  require every position, item in results {
    if contains(item, name, families) { owners.has(position) }
  }

  claim results_with(name, results, families) == owners

  same_members_sorted(results_with(name, results, families), owners, (a, b) => a < b)
}

// The phrase has the same terms at all of its places, so the words at any one of them match the
// rest.
proof fn spelling_names_phrase(
  name: [Text],
  phrase: Phrase,
  corpus: Corpus,
  results: [SearchResult],
) {
  require corpus.stands_for(results) and phrase.is_sound(corpus)
  require is_spelling_of(name, phrase, results)
  claim is_quoted(name, results) and has_content(name, corpus)
  claim begins_at_places_of(name, phrase, results, corpus.families)
  claim every owner in phrase.owners {
    owner < results.size and contains(results[owner], name, corpus.families)
  }

  claim every position, item in results {
    if contains(item, name, corpus.families) { phrase.owners.has(position) }
  }

  source = phrase.places.first_where(
    place => is_written_at(results, place, phrase.words.size, name)
  ) else return

  prove every place: Place {
    if place.owner < results.size
        and begins_at(results[place.owner], place.sentence, place.start, name, corpus.families) {
      phrase.places.has(place)
    }
  } by {
    match_has_same_terms(name, phrase.words, source, place, corpus, results)
  }

  prove every place in phrase.places {
    place.owner < results.size
      and begins_at(results[place.owner], place.sentence, place.start, name, corpus.families)
  } by {
    same_terms_match(name, phrase.words, source, place, corpus, results)
  }

  prove every position, item in results {
    if contains(item, name, corpus.families) { phrase.owners.has(position) }
  } by {
    prove every sentence, words in item.sentences {
      every start in 0..words.size {
        if matches_at(words, start, name, corpus.families) { phrase.owners.has(position) }
      }
    } by {
      match_has_same_terms(
        name,
        phrase.words,
        source,
        Place { owner: position, sentence, start },
        corpus,
        results,
      )
    }
  }
}

// Each key has one term, so words that match the name have been given the same terms as it has.
proof fn match_has_same_terms(
  name: [Text],
  words: [TermId],
  source: Place,
  place: Place,
  corpus: Corpus,
  results: [SearchResult],
) {
  require corpus.stands_for(results), is_written_at(results, source, words.size, name)
  require is_at(corpus, words, source)
  require place.owner < results.size, place.sentence < results[place.owner].sentences.size
  require matches_at(
    results[place.owner].sentences[place.sentence],
    place.start,
    name,
    corpus.families,
  )
  claim is_at(corpus, words, place)
}

proof fn same_terms_match(
  name: [Text],
  words: [TermId],
  source: Place,
  place: Place,
  corpus: Corpus,
  results: [SearchResult],
) {
  require corpus.stands_for(results),
    words.size > 0,
    is_written_at(results, source, words.size, name)
  require is_at(corpus, words, source), is_at(corpus, words, place)
  claim place.owner < results.size and contains(results[place.owner], name, corpus.families)
  claim begins_at(results[place.owner], place.sentence, place.start, name, corpus.families)

  match_is_contained(results[place.owner], place.sentence, place.start, name, corpus.families)
}

proof fn match_is_contained(
  item: SearchResult,
  sentence: Size,
  start: Size,
  name: [Text],
  families: [List<Text>],
) {
  require sentence < item.sentences.size, name.size > 0
  require matches_at(item.sentences[sentence], start, name, families)
  claim contains(item, name, families)
}
