import ./samples { corpus_of, results_of, words }

fn roles(corpus: Corpus) -> List<Role> { corpus.terms.map(term => term.role) }

test "a word has one number, whatever its case and however its accents were typed" {
  corpus = corpus_of(["Café crane. CRANE", "cafe\u{301} cafe"])
  expect corpus.results == [[[0, 1], [1]], [[0, 2]]]
}

test "filler and query words are recognized in any case" {
  corpus = Corpus.new(results_of(["The paper crane"]), words("CRANE"), words("tHE"))
  expect roles(corpus) == [:filler, :content, :query]
}

test "a word that is in both lists is filler" {
  corpus = Corpus.new(results_of(["a crane"]), words("a crane"), words("a"))
  expect roles(corpus) == [:filler, :query]
}

test "a token with no letter or numeral is filler" {
  corpus = Corpus.new([SearchResult { sentences: [["", "—", ",", "c++", "747", "鶴"]] }], [], [])
  expect roles(corpus) == [:filler, :filler, :filler, :content, :content, :content]
}

// Returns the code points in a Unicode category that, as a token of their own, don't get this role.
fn without_role(category: Str, role: Role) -> List<Int> {
  ranges = unicode.category_ranges(category) else panic("there's no such category")
  var found = List<Int>()
  for range in ranges.chunks(2) {
    for code in range[0]..=range[1] {
      c = Char.of(u32(code)) else panic("these categories have no surrogates")
      corpus = Corpus.new([SearchResult { sentences: [["{c}"]] }], [], [])
      if roles(corpus) != [role] { found.push(code) }
    }
  }

  found
}

test "every letter and numeral in Unicode is a word" {
  expect without_role(each("L", "N"), :content) == []
}

test "no punctuation, symbol, space or mark is a word, but for the iota that's written as a mark" {
  expect without_role(each("P", "S", "Z", "Cc", "Cf"), :filler) == []
  expect without_role("M", :filler) == [0x345]
}

test "a suffix stops at the end of its sentence" {
  corpus = corpus_of(["red tower crane. for hire"])
  expect corpus.suffix(Place { owner: 0, sentence: 0, start: 1 }) == [1, 2]
}
