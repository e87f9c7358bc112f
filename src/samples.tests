// Short ways for tests to write their input.

import ./corpus { Corpus, SearchResult }

pub fn words(text: Str) -> List<Text> { text.words().map(word => Text(word)) }

// Each text is one result, with a period between its sentences.
pub fn results_of(texts: [Str]) -> List<SearchResult> {
  texts.map(text => SearchResult { sentences: text.split('.').map(sentence => words(sentence)) })
}

// The results of a search for "crane", with "the", "of" and "a" as filler.
pub fn corpus_of(texts: [Str]) -> Corpus {
  Corpus.new(results_of(texts), words("crane"), words("the of a"))
}
