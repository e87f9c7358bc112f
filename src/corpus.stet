// The search results with each word replaced by a number, so that later stages compare numbers and
// not text.

import unicode

// One search result. Its title and each sentence of its summary is a list of words.
pub data SearchResult { sentences: List<List<Text>> }

// A label needs a content word. It may also begin or end with a query word, but not with filler.
pub type Role = filler | query | content

// A position in `Corpus.terms`.
pub type TermId = Size

// What all the spellings of a word have in common.
pub data Term { key: Text, role: Role }

// Where a word is: in which result, in which of its sentences, and how far along.
pub data Place { owner: Size, sentence: Size, start: Size }

// `results` has the same shape as the search results that it was made from.
pub data Corpus { results: List<List<List<TermId>>>, terms: List<Term> }

type Vocabulary {
  query: Set<Text>,
  filler: Set<Text>,
  terms: List<Term> = [],
  ids: Map<Text, TermId> = Map(),
}

pub fn Corpus.new(results: [SearchResult], query: [Text], filler: [Text]) -> Corpus {
  var vocabulary = Vocabulary { query: keys_of(query), filler: keys_of(filler) }
  var numbered = List<List<List<TermId>>>()
  for item in results { numbered.push(vocabulary.number_sentences(item.sentences)) }

  Corpus { results: numbered, terms: vocabulary.terms }
}

// Returns the words from a place to the end of its sentence.
pub fn Corpus.suffix(self, place: Place) -> [TermId] {
  @results[place.owner][place.sentence][place.start..]
}

pub fn Corpus.role(self, id: TermId) -> Role { @terms[id].role }

fn keys_of(words: [Text]) -> Set<Text> { Set.of(words.map(word => unicode.name_key(word))) }

fn Vocabulary.number_sentences(edit self, sentences: [List<Text>]) -> List<List<TermId>> {
  var numbered = List<List<TermId>>()
  for sentence in sentences { numbered.push(@number_words(sentence)) }
  numbered
}

fn Vocabulary.number_words(edit self, words: [Text]) -> List<TermId> {
  var numbered = List<TermId>()
  for word in words { numbered.push(@number(word)) }
  numbered
}

fn Vocabulary.number(edit self, word: Str) -> TermId {
  key = unicode.name_key(word)
  if @ids.get(key) is some(known) { return known }

  id = @terms.size
  @terms.push(Term { key, role: @role_of(key) })
  @ids[key] = id
  id
}

// Filler is tested first, so that the query "how to fold a crane" doesn't lead to labels that begin
// with "a".
fn Vocabulary.role_of(self, key: Str) -> Role {
  if @filler.has(key) or is_punctuation(key) { return :filler }
  if @query.has(key) { :query } else { :content }
}

// Many tokenizers keep commas and dashes as tokens, and nobody wants a folder named ",".
fn is_punctuation(token: Str) -> Bool {
  not token.chars.any(c => unicode.is_letter(c) or unicode.is_digit(c))
}
