import unicode

import ./samples { corpus_of, invisible_runs, results_of, words }

fn roles(corpus: Corpus) -> List<Role> { corpus.terms.map(term => term.role) }

test "a word has one number, whatever its case and however its accents were typed" {
  corpus = corpus_of(["Café crane. CRANE", "cafe\u{301} cafe"])
  expect corpus.results == [[[0, 1], [1]], [[0, 2]]]
}

fn are_one_word(tokens: [Text]) -> Bool {
  Corpus.new([SearchResult { sentences: [tokens] }], [], []).terms.size == 1
}

test "an invisible character doesn't change any token" (before: Text, after: Text) {
  marked = invisible_runs().map(run => "{before}{run[0]}{after}")
  expect are_one_word(marked + ["{before}{after}"])
}

test "no invisible character changes a word, even before an accent or outside a space" {
  (before, after) = each(("", ""), ("cafe", "\u{301}"), ("crane ", ""), ("", " crane"))
  marked = invisible_runs().flat_map(run => run.map(c => "{before}{c}{after}"))
  expect are_one_word(marked + ["{before}{after}"])
}

test "each full-width form is its ASCII character" {
  for code in 0xFF01..=0xFF5E {
    wide = Char.of(u32(code)) else panic("these aren't surrogates")
    expect are_one_word(["a{wide}", unicode.nfkc("a{wide}")])
  }
}

test "other look-alikes stay different" {
  (a, b) = each(
    ("it's", "it‘s"),
    ("it's", "itʼs"),
    ("crane", "\u{441}rane"),
    ("m2", "m²"),
    ("a b", "a\u{FF00}b"),
    ("a\u{7F}", "a\u{FF5F}"),
  )
  expect not are_one_word([a, b])
}

test "filler and query words are recognized in any case" {
  corpus = Corpus.new(results_of(["The paper crane"]), words("CRANE"), words("tHE"))
  expect roles(corpus) == [:filler, :content, :query]
}

test "a word that is in both lists is filler" {
  corpus = Corpus.new(results_of(["a crane"]), words("a crane"), words("a"))
  expect roles(corpus) == [:filler, :query]
}

test "a token with no letter or numeral is filler" {
  corpus = Corpus.new([SearchResult { sentences: [["", "—", ",", "c++", "747", "鶴"]] }], [], [])
  expect roles(corpus) == [:filler, :filler, :filler, :content, :content, :content]
}

// Returns the code points in a Unicode category that, as a token of their own, don't get this role.
fn without_role(category: Str, role: Role) -> List<Int> {
  ranges = unicode.category_ranges(category) else panic("there's no such category")
  var found = List<Int>()
  for range in ranges.chunks(2) {
    for code in range[0]..=range[1] {
      c = Char.of(u32(code)) else panic("these categories have no surrogates")
      corpus = Corpus.new([SearchResult { sentences: [["{c}"]] }], [], [])
      if roles(corpus) != [role] { found.push(code) }
    }
  }

  found
}

test "every letter and numeral in Unicode is a word, but for the invisible Hangul fillers" {
  expect without_role("L", :content) == [0x115F, 0x1160, 0x3164, 0xFFA0]
  expect without_role("N", :content) == []
}

test "no punctuation, symbol, space or mark is a word, but for the iota that's written as a mark" {
  expect without_role(each("P", "S", "Z", "Cc", "Cf"), :filler) == []
  expect without_role("M", :filler) == [0x345]
}

test "a suffix stops at the end of its sentence" {
  corpus = corpus_of(["red tower crane. for hire"])
  expect corpus.suffix(Place { owner: 0, sentence: 0, start: 1 }) == [1, 2]
}
