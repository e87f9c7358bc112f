// Swapping a drawn search's words within their families, or disguising them, changes only spelling.

import phrasefolders { MatchedGrouping, SearchResult }
import random
import unicode

import /src/samples { invisible_runs }
import ./drawn_searches { small_repetitive_search, some_language, some_options }
import ./language { Language, filler, query }

// Replaces each word that has a family with any word of that family.
fn swapped(words: [Text], language: Language, edit rng: random.Rng) -> List<Text> {
  words.map(word => {
    forms = language.heads.keys().filter(form => language.head(form) == language.head(word))
    Text(rng.choice(forms) else word)
  })
}

fn without_spellings(take answer: MatchedGrouping, language: Language) -> MatchedGrouping {
  for edit folder in answer.grouping.folders {
    folder.phrases = folder.phrases.map(phrase => language.plain(phrase))
  }

  answer
}

test "swapping words for others of their family changes only how phrases are spelled" (seed: u32) {
  var rng = random.new(seed)
  results = small_repetitive_search(edit rng)
  options = some_options(edit rng)
  language = some_language(edit rng, 5)
  before = phrasefolders.group_with_matches(results, query, filler, options, language.families)
  after = phrasefolders.group_with_matches(
    results.map(item => SearchResult {
      sentences: item.sentences.map(sentence => swapped(sentence, language, edit rng)),
    }),
    swapped(query, language, edit rng),
    swapped(filler, language, edit rng),
    options,
    language.families,
  )
  expect without_spellings(after, language) == without_spellings(before, language)
}

// Writes some letters of these ASCII words at full width, and puts invisible characters among them.
fn disguised(words: [Text], invisible: [Char], edit rng: random.Rng) -> List<Text> {
  words.map(word => {
    var letters = word.char_list().map(c => {
      if rng.below(4) == 0 {
        Char.of(u32(Int(c) + 0xFEE0)) else panic("this isn't ASCII")
      } else {
        c
      }
    })

    for _ in 0..rng.below(3) {
      letters.insert(rng.below(letters.size + 1), invisible[rng.below(invisible.size)])
    }

    letters.map(c => "{c}").join("")
  })
}

fn undisguised(word: Str) -> Text {
  unicode.nfkc(word).bytes.filter(byte => byte < 128).utf8_lossy()
}

test "invisible characters and full-width forms change only how phrases are spelled" (seed: u32) {
  var rng = random.new(seed)
  results = small_repetitive_search(edit rng)
  options = some_options(edit rng)
  language = some_language(edit rng, 5)
  invisible = invisible_runs().map(run => run[rng.below(run.size)])
  before = phrasefolders.group_with_matches(results, query, filler, options, language.families)
  var after = phrasefolders.group_with_matches(
    results.map(item => SearchResult {
      sentences: item.sentences.map(sentence => disguised(sentence, invisible, edit rng)),
    }),
    disguised(query, invisible, edit rng),
    disguised(filler, invisible, edit rng),
    options,
    language.families.map(family => disguised(family, invisible, edit rng)),
  )
  for edit folder in after.grouping.folders {
    folder.phrases = folder.phrases.map(phrase => phrase.map(word => undisguised(word)))
  }

  expect without_spellings(after, language) == without_spellings(before, language)
}

test "the order within a family makes no difference" (seed: u32) {
  var rng = random.new(seed)
  results = small_repetitive_search(edit rng)
  var families = some_language(edit rng, 5).families
  before = phrasefolders.group_with_matches(results, query, filler, families: families)
  for edit family in families { rng.shuffle(edit family) }
  expect phrasefolders.group_with_matches(results, query, filler, families: families) == before
}
