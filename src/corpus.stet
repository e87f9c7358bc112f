// The search results with each word replaced by a number, so that later stages compare numbers and
// not text.

import ./word_keys { FamilyIndex, WordKey, is_punctuation, name_of }
import ./rules { is_content, is_key_of, key_of }

// One search result. Its title and each sentence of its summary is a list of words.
pub data SearchResult { sentences: List<List<Text>> }

// A label needs a content word. It may also begin or end with a query word, but not with filler.
pub type Role = filler | query | content

// A position in `Corpus.terms`.
pub type TermId = Size

// What all the forms and spellings of a word have in common.
pub data Term { key: WordKey, role: Role }

// Where a word is: in which result, in which of its sentences, and how far along.
pub data Place { owner: Size, sentence: Size, start: Size }

// `results` has the same shape as the search results that it was made from. Only claims read
// `families`.
pub type Corpus {
  pub readonly results: List<List<List<TermId>>>,
  pub readonly terms: List<Term>,
  pub readonly families: [List<Text>],
}
  claim every sentences in @results {
    every words in sentences {
      every id in words { id < @terms.size }
    }
  }

type Vocabulary { keys: List<WordKey> = [], ids: Map<WordKey, TermId> = Map() }

pub fn Corpus.new(
  results: [SearchResult],
  query: [Text],
  filler: [Text],
  families: [List<Text>] = [],
) -> Corpus {
  from families
  claim result.families == families and result.stands_for(results)
  claim result.has_roles_from(query, filler)

  index = FamilyIndex.new(families)
  var vocabulary = Vocabulary {}
  var numbered = List<List<List<TermId>>>()
  for item in results {
    numbered.push(vocabulary.number_sentences(item.sentences, index))
  }

  query_keys = keys_of(query, index)
  filler_keys = keys_of(filler, index)
  terms = vocabulary.keys.map(key => Term { key, role: role_of(key, query_keys, filler_keys) })
  Corpus { results: numbered, terms, families }
}

// Returns the words from a place to the end of its sentence.
pub fn Corpus.suffix(self, place: Place) -> [TermId] {
  proved require @has_room(place, 0)

  @results[place.owner][place.sentence][place.start..]
}

pub fn Corpus.role(self, id: TermId) -> Role {
  proved require id < @terms.size

  @terms[id].role
}

pub fn keys_of(words: [Text], index: FamilyIndex) -> Set<WordKey> {
  claim if index.is_sound() {
    every key: WordKey { result.has(key) == is_key_of(key, words, index.families) }
  }

  Set.of(words.map(word => index.key(word)))
}

fn Vocabulary.number_sentences(
  edit self,
  sentences: [List<Text>],
  index: FamilyIndex,
) -> List<List<TermId>> {
  proved require @is_sound()
  claim @is_sound() and @extends(old self)
  claim if index.is_sound() { sentences_match(result, sentences, @keys, index.families) }

  var numbered = List<List<TermId>>()
  for sentence in sentences { numbered.push(@number_words(sentence, index)) }

  numbered
}

fn Vocabulary.number_words(edit self, words: [Text], index: FamilyIndex) -> List<TermId> {
  proved require @is_sound()
  claim @is_sound() and @extends(old self)
  claim if index.is_sound() { words_match(result, words, @keys, index.families) }

  var numbered = List<TermId>()
  for word in words { numbered.push(@number(word, index)) }

  numbered
}

fn Vocabulary.number(edit self, word: Str, index: FamilyIndex) -> TermId {
  proved require @is_sound()
  claim @is_sound() and @extends(old self)
  claim result < @keys.size
  claim if index.is_sound() { @keys[result] == key_of(word, index.families) }

  key = index.key(word)
  if @ids.get(key) is some(known) { return known }

  id = @keys.size
  @keys.push(key)
  @ids[key] = id
  id
}

// Filler is tested first, so that the query "how to fold a crane" doesn't lead to labels that begin
// with "a".
pub fn role_of(key: WordKey, query: Set<WordKey>, filler: Set<WordKey>) -> Role {
  if filler.has(key) or (key is :word(name) and is_punctuation(name)) { return :filler }
  if query.has(key) { :query } else { :content }
}

// Whether the sentence at a place has at least this many words from there on.
pub spec fn Corpus.has_room(self, place: Place, size: Int) -> Bool {
  place.owner < @results.size
    and place.sentence < @results[place.owner].size
    and place.start + size <= @results[place.owner][place.sentence].size
}

// The word that comes `offset` words after a place, or -1 if its sentence has none there.
pub spec fn Corpus.word_at(self, place: Place, offset: Int) -> Int {
  if offset < 0 or not @has_room(place, offset + 1) { return -1 }
  @results[place.owner][place.sentence][place.start + offset]
}

// Whether there's a number for each word of the results, and no more.
pub spec fn Corpus.has_shape_of(self, results: [SearchResult]) -> Bool {
  @results.size == results.size and every i, item in results {
    @results[i].size == item.sentences.size
      and every j, sentence in item.sentences { @results[i][j].size == sentence.size }
  }
}

// Whether each word of the results has been replaced by the one term with that word's key.
pub spec fn Corpus.stands_for(self, results: [SearchResult]) -> Bool {
  keys = @terms.map(term => term.key)
  @results.size == results.size
    and @terms.all_distinct(term => term.key)
    and every i in 0..results.size {
      sentences_match(@results[i], results[i].sentences, keys, @families)
    }
}

// Whether the content words are just those that aren't punctuation and are in neither list.
pub spec fn Corpus.has_roles_from(self, query: [Text], filler: [Text]) -> Bool {
  every term in @terms {
    (term.role == :content) == is_content(term.key, query, filler, @families)
  }
}

spec fn sentences_match(
  numbered: [List<TermId>],
  sentences: [List<Text>],
  keys: [WordKey],
  families: [List<Text>],
) -> Bool {
  numbered.size == sentences.size
    and every i in 0..sentences.size { words_match(numbered[i], sentences[i], keys, families) }
}

// This says that `name_of` returns so that a claim can have `stands_for` as its condition.
spec fn words_match(ids: [TermId], words: [Text], keys: [WordKey], families: [List<Text>]) -> Bool {
  ids.size == words.size and every i in 0..words.size {
    ids[i] < keys.size
      and name_of(words[i]) returns _
      and keys[ids[i]] == key_of(words[i], families)
  }
}

spec fn Vocabulary.is_sound(self) -> Bool {
  (every key, id in @ids { id < @keys.size and @keys[id] == key })
    and every id, key in @keys { @ids.get(key) == id }
}

// Whether keys have only been added since `earlier`.
spec fn Vocabulary.extends(self, earlier: Vocabulary) -> Bool {
  earlier.keys.size <= @keys.size
    and every id in 0..earlier.keys.size { @keys[id] == earlier.keys[id] }
}
