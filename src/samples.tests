// Short ways for tests to write their input, and the answers that they expect.

import unicode

import /phrasefolders { Grouping, Options }
import ./corpus { Corpus, SearchResult, TermId }
import ./folders { Folder }
import ./phrases { Phrase, ranked }
import ./result_set { ResultSet }
import ./suffix_tree

pub const waders = [
  "A wading bird",
  "Tall wading birds",
  "Herons. Rare wading birds",
  "Stephen Crane",
]

pub fn words(text: Str) -> List<Text> { text.words().map(word => Text(word)) }

// Each text is one result, with a period between its sentences.
pub fn results_of(texts: [Str]) -> List<SearchResult> {
  texts.map(text => SearchResult { sentences: text.split('.').map(sentence => words(sentence)) })
}

// Each text is one family.
pub fn families_of(texts: [Str]) -> List<List<Text>> { texts.map(text => words(text)) }

// Groups a search for "crane", with no filler or families, unless it's told otherwise.
pub fn grouped(
  texts: [Str],
  options: Options = Options {},
  families: [Str] = [],
  query: Str = "crane",
  filler: Str = "",
) -> Grouping {
  phrasefolders.group(
    results_of(texts),
    words(query),
    words(filler),
    options,
    families_of(families),
  )
}

// Each text is one phrase.
pub fn folder_with(phrases: [Str], members: [Size], score: Int) -> Folder {
  Folder { phrases: phrases.map(phrase => words(phrase)), members, score }
}

// The results of a search for "crane", with "the", "of" and "a" as filler.
pub fn corpus_of(texts: [Str]) -> Corpus {
  Corpus.new(results_of(texts), words("crane"), words("the of a"))
}

// The phrases of up to five words that two or more results share, best first.
pub fn shared_in(corpus: Corpus) -> List<Phrase> {
  ranked(corpus, suffix_tree.build(corpus, suffix_tree.Limits { max_words: 5, min_results: 2 }))
}

// Phrases that are in these results, and have no words.
pub fn phrases_in(owner_lists: [List<Size>]) -> List<Phrase> {
  owner_lists.map(owners => Phrase { words: [], weight: 2, owners, places: [] })
}

// The words, in lower case, that these numbers stand for.
pub fn spelled(corpus: Corpus, ids: [TermId]) -> List<Text> {
  ids.map(id => {
    :word(name) = corpus.terms[id].key else panic("this corpus should have no families")
    name
  })
}

// All of Unicode's default ignorable code points, in runs of neighbors.
pub fn invisible_runs() -> List<List<Char>> {
  ranges =
    unicode.property_ranges("Default_Ignorable_Code_Point") else panic("there's no such property")
  ranges.chunks(2).map(range => List.filled_by(range[1] - range[0] + 1, offset => {
    Char.of(u32(range[0] + offset)) else panic("no surrogate is ignorable")
  }))
}

// The positions below 300 that are in a set.
pub fn listed(set: ResultSet) -> List<Size> {
  List.filled_by(300, index => Size(index)).filter(at => set.count_shared(ResultSet.of([at])) == 1)
}
