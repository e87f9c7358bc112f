// Draws searches, options and families at random.

import phrasefolders { Options, SearchResult }
import random

import ./language { Language }

// Few words, so that results often share phrases. They're ASCII, which keeps the model simple.
const vocabulary: List<Text> = [
  "crane", "Crane", "the", "THE", "of", ",", "bird", "Bird", "paper", "fold", "tower", "lift",
  "nest",
]

// Makes up to 15 results, of which some copy a sentence from an earlier one.
pub fn small_repetitive_search(edit rng: random.Rng) -> List<SearchResult> {
  var results = List<SearchResult>(), written = List<List<Text>>()
  for _ in 0..rng.below(16) {
    var sentences = List<List<Text>>()
    for _ in 0..rng.below(4) {
      if rng.below(5) == 0 and rng.choice(written) is some(earlier) {
        sentences.push(earlier)
      } else {
        sentences.push(List.filled_by(rng.below(8), _ => vocabulary[rng.below(vocabulary.size)]))
      }
    }

    written.extend(sentences)
    results.push(SearchResult { sentences })
  }

  results
}

// Makes 100 to 299 results, as a real search gives. Each is about one or two topics, and has some
// of their phrases, so that many phrases are in nearly the same results.
pub fn real_size_search(edit rng: random.Rng) -> List<SearchResult> {
  topics = List.filled_by(2 + rng.below(8), _ => List.filled_by(4, _ => stock_phrase(edit rng)))
  percent_used = 40 + rng.below(55)
  List.filled_by(100 + rng.below(200), _ => {
    var sentences: List<List<Text>> = [stock_phrase(edit rng)]
    for _ in 0..1 + rng.below(2) {
      for phrase in topics[rng.below(topics.size)] {
        if rng.below(100) < percent_used { sentences.push(phrase) }
      }
    }

    SearchResult { sentences }
  })
}

// Makes up to 39 results about a few topics that seldom share a word, so that a whole topic can
// easily be left over.
pub fn competing_topics_search(edit rng: random.Rng) -> List<SearchResult> {
  topic_count = 2 + rng.below(6)
  List.filled_by(rng.below(40), _ => {
    topic = rng.below(1 + rng.below(topic_count))
    sentences = List.filled_by(1 + rng.below(2), _ => List.filled_by(1 + rng.below(4), _ => {
      if rng.below(10) == 0 {
        vocabulary[rng.below(vocabulary.size)]
      } else {
        "w{4 * topic + rng.below(4)}"
      }
    }))

    SearchResult { sentences }
  })
}

fn stock_phrase(edit rng: random.Rng) -> List<Text> {
  List.filled_by(1 + rng.below(7), _ => {
    if rng.below(3) == 0 { vocabulary[rng.below(vocabulary.size)] } else { "w{rng.below(200)}" }
  })
}

pub fn some_options(edit rng: random.Rng) -> Options {
  if rng.below(3) == 0 { return Options {} }

  Options {
    max_folders: rng.below(20),
    max_words: 1 + rng.below(8),
    min_results: 2 + rng.below(3),
    overlap_percent: rng.below(100),
    max_candidates: rng.below(60),
  }
}

// A third of these have no families. The rest may have empty ones, repeated words, punctuation and
// words that several families list.
pub fn some_language(edit rng: random.Rng, max_families: Size) -> Language {
  if rng.below(3) == 0 { return Language([]) }

  Language(List.filled_by(1 + rng.below(max_families), _ => List.filled_by(rng.below(7), _ => {
    if rng.below(3) == 0 { "w{rng.below(200)}" } else { vocabulary[rng.below(vocabulary.size)] }
  })))
}
