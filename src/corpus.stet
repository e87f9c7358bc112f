// The search results with each word replaced by a number, so that later stages compare numbers and
// not text.

import unicode

import ./rules { is_content, is_key_of, is_only_punctuation }

// One search result. Its title and each sentence of its summary is a list of words.
pub data SearchResult { sentences: List<List<Text>> }

// A label needs a content word. It may also begin or end with a query word, but not with filler.
pub type Role = filler | query | content

// A position in `Corpus.terms`.
pub type TermId = Size

// What all the spellings of a word have in common.
pub data Term { key: Text, role: Role }

// Where a word is: in which result, in which of its sentences, and how far along.
pub data Place { owner: Size, sentence: Size, start: Size }

// `results` has the same shape as the search results that it was made from.
pub type Corpus { pub readonly results: List<List<List<TermId>>>, pub readonly terms: List<Term> }
  claim every sentences in @results {
    every words in sentences {
      every id in words { id < @terms.size }
    }
  }

type Vocabulary {
  query: Set<Text>,
  filler: Set<Text>,
  terms: List<Term> = [],
  ids: Map<Text, TermId> = Map(),
}

pub fn Corpus.new(results: [SearchResult], query: [Text], filler: [Text]) -> Corpus {
  claim result.stands_for(results)
  claim every term in result.terms {
    (term.role == :content) == is_content(term.key, query, filler)
  }

  var vocabulary = Vocabulary { query: keys_of(query), filler: keys_of(filler) }
  var numbered = List<List<List<TermId>>>()
  for item in results { numbered.push(vocabulary.number_sentences(item.sentences)) }

  Corpus { results: numbered, terms: vocabulary.terms }
}

// Returns the words from a place to the end of its sentence.
pub fn Corpus.suffix(self, place: Place) -> [TermId] {
  proved require @has_room(place, 0)

  @results[place.owner][place.sentence][place.start..]
}

pub fn Corpus.role(self, id: TermId) -> Role {
  proved require id < @terms.size

  @terms[id].role
}

fn keys_of(words: [Text]) -> Set<Text> {
  claim every key: Text { result.has(key) == is_key_of(key, words) }

  Set.of(words.map(word => unicode.name_key(word)))
}

fn Vocabulary.number_sentences(edit self, sentences: [List<Text>]) -> List<List<TermId>> {
  proved require @is_sound()
  claim @is_sound() and @extends(old self) and sentences_match(result, sentences, @terms)

  var numbered = List<List<TermId>>()
  for sentence in sentences { numbered.push(@number_words(sentence)) }

  numbered
}

fn Vocabulary.number_words(edit self, words: [Text]) -> List<TermId> {
  proved require @is_sound()
  claim @is_sound() and @extends(old self) and words_match(result, words, @terms)

  var numbered = List<TermId>()
  for word in words { numbered.push(@number(word)) }

  numbered
}

fn Vocabulary.number(edit self, word: Str) -> TermId {
  proved require @is_sound()
  claim @is_sound() and @extends(old self)
  claim result < @terms.size and @terms[result].key == unicode.name_key(word)

  key = unicode.name_key(word)
  if @ids.get(key) is some(known) { return known }

  id = @terms.size
  @terms.push(Term { key, role: @role_of(key) })
  @ids[key] = id
  id
}

// Filler is tested first, so that the query "how to fold a crane" doesn't lead to labels that begin
// with "a".
fn Vocabulary.role_of(self, key: Str) -> Role {
  if @filler.has(key) or is_punctuation(key) { return :filler }
  if @query.has(key) { :query } else { :content }
}

// Many tokenizers keep commas and dashes as tokens, and nobody wants a folder named ",".
fn is_punctuation(token: Str) -> Bool {
  claim result == is_only_punctuation(token)

  not token.chars.any(c => is_letter_or_numeral(unicode.category(c)))
}

// Numerals include Ⅶ, 〇 and ½, which aren't digits.
fn is_letter_or_numeral(category: unicode.Category) -> Bool {
  category is :uppercase_letter | :lowercase_letter | :titlecase_letter | :modifier_letter
    | :other_letter | :decimal_number | :letter_number | :other_number
}

// Whether the sentence at a place has at least this many words from there on.
pub spec fn Corpus.has_room(self, place: Place, size: Int) -> Bool {
  place.owner < @results.size
    and place.sentence < @results[place.owner].size
    and place.start + size <= @results[place.owner][place.sentence].size
}

// The word that comes `offset` words after a place, or -1 if its sentence has none there.
pub spec fn Corpus.word_at(self, place: Place, offset: Int) -> Int {
  if offset < 0 or not @has_room(place, offset + 1) { return -1 }
  @results[place.owner][place.sentence][place.start + offset]
}

// Whether each word of the results has been replaced by the one term with that word's key.
pub spec fn Corpus.stands_for(self, results: [SearchResult]) -> Bool {
  @results.size == results.size
    and @terms.all_distinct(term => term.key)
    and every i in 0..results.size { sentences_match(@results[i], results[i].sentences, @terms) }
}

spec fn sentences_match(numbered: [List<TermId>], sentences: [List<Text>], terms: [Term]) -> Bool {
  numbered.size == sentences.size
    and every i in 0..sentences.size { words_match(numbered[i], sentences[i], terms) }
}

spec fn words_match(ids: [TermId], words: [Text], terms: [Term]) -> Bool {
  ids.size == words.size and every i in 0..words.size {
    ids[i] < terms.size and terms[ids[i]].key == unicode.name_key(words[i])
  }
}

spec fn Vocabulary.is_sound(self) -> Bool {
  (every key, id in @ids { id < @terms.size and @terms[id].key == key })
    and (every id, term in @terms { @ids.get(term.key) == id })
    and every term in @terms {
      (term.role == :content)
        == not (is_only_punctuation(term.key) or @query.has(term.key) or @filler.has(term.key))
    }
}

// Whether terms have only been added since `earlier`.
spec fn Vocabulary.extends(self, earlier: Vocabulary) -> Bool {
  identical(@query, earlier.query)
    and identical(@filler, earlier.filler)
    and earlier.terms.size <= @terms.size
    and every id in 0..earlier.terms.size { @terms[id] == earlier.terms[id] }
}
