import ./samples { corpus_of, results_of, words }

fn roles(corpus: Corpus) -> List<Role> { corpus.terms.map(term => term.role) }

test "a word has one number, whatever its case and however its accents were typed" {
  corpus = corpus_of(["Café crane. CRANE", "cafe\u{301} cafe"])
  expect corpus.results == [[[0, 1], [1]], [[0, 2]]]
}

test "filler and query words are recognized in any case" {
  corpus = Corpus.new(results_of(["The paper crane"]), words("CRANE"), words("tHE"))
  expect roles(corpus) == [:filler, :content, :query]
}

test "a word that is in both lists is filler" {
  corpus = Corpus.new(results_of(["a crane"]), words("a crane"), words("a"))
  expect roles(corpus) == [:filler, :query]
}

test "a token with no letter or digit is filler" {
  corpus = Corpus.new([SearchResult { sentences: [["", "—", ",", "c++", "747", "鶴"]] }], [], [])
  expect roles(corpus) == [:filler, :filler, :filler, :content, :content, :content]
}

test "a suffix stops at the end of its sentence" {
  corpus = corpus_of(["red tower crane. for hire"])
  expect corpus.suffix(Place { owner: 0, sentence: 0, start: 1 }) == [1, 2]
}
