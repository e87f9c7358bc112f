// Groups far more results than a search would return, and prints how long that took.

import phrasefolders { Folder, Grouping, MatchedGrouping, Options, SearchResult, WordPlace }
import random

const result_count = 50_000
const topics = ["wading bird", "heavy lifting", "paper folding"]

fn words(text: Str) -> List<Text> { text.words().map(word => Text(word)) }

// Common words turn up much more often than rare ones, as they do in real text.
fn noise(edit rng: random.Rng) -> List<Text> {
  List.filled_by(14, _ => "word{rng.below(1 + rng.below(1 + rng.below(30_000)))}")
}

fn timed(name: Str, results: [SearchResult], options: Options = Options {}) -> Grouping {
  start = Clock.monotonic()
  grouping = phrasefolders.group(results, ["crane"], ["the"], options)
  Console.print("{name}: {Clock.monotonic() - start}")
  grouping
}

fn finds_topics_in_noise() -> Bool {
  var rng = random.new(1)
  results = List.filled_by(result_count, index => SearchResult {
    sentences: [words("the {topics[index % 3]}"), noise(edit rng), noise(edit rng)],
  })

  folders = timed("three topics in noise", results).folders
  folders.size == 10
    and folders[..3].map(folder => folder.members.size) == [16_667, 16_667, 16_666]
    and folders[..3].map(folder => folder.label()) == topics.map(topic => Text(topic))
}

// Every suffix goes down the same branch, to the tree's full depth.
fn handles_one_repeated_word() -> Bool {
  results = List.filled(result_count, SearchResult { sentences: [words("ha ".repeat(30))] })
  [folder] = timed("one repeated word", results).folders else return false
  folder.phrases == [words("ha ha ha ha ha")] and folder.members.size == result_count
}

// Every word begins a phrase, and they all end up in one cluster.
fn handles_a_copied_book() -> Bool {
  book = SearchResult { sentences: [List.filled_by(result_count * 5, index => "word{index}")] }
  [folder] = timed("a book and its copy", [book, book]).folders else return false
  folder.label() == "word0 word1 word2 word3 word4" and folder.members == [0, 1]
}

// Near copies use up the candidates, and each of the other results shares 31 phrases with its pair.
fn uncovers_many_hidden_topics() -> Bool {
  var rng = random.new(1)
  copies = List.filled_by(30, number => SearchResult {
    sentences: [List.filled_by(5000, at => if rng.below(10) == 0 { "c{number}" } else { "w{at}" })],
  })

  pairs = List.filled_by(result_count, index => SearchResult {
    sentences: [List.filled_by(31, at => "pair{index / 2}word{at}")],
  })

  options = Options { max_folders: 5000, max_candidates: 5000 }
  grouping = timed("many hidden topics", copies + pairs, options)
  grouping.folders.size == 5000 and grouping.leftovers.size == result_count - 2 * 4999
}

// 100,000 words, in pairs such as "word7" and "Wörd7s".
fn whole_language() -> List<List<Text>> {
  List.filled_by(50_000, index => words("word{index} Wörd{index}s"))
}

fn timed_with_matches(name: Str, results: [SearchResult]) -> MatchedGrouping {
  families = whole_language()
  start = Clock.monotonic()
  answer = phrasefolders.group_with_matches(results, ["crane"], ["the"], families: families)
  Console.print("{name}: {Clock.monotonic() - start}")
  answer
}

// Nearly all of this one's time goes to the families that it doesn't use.
fn finds_the_last_family() -> Bool {
  results =
    ["word49999", "WÖRD49999S", "word1"].map(text => SearchResult { sentences: [words(text)] })
  [folder] = timed_with_matches("a language's families", results).grouping.folders else return false
  folder.label() == "word49999" and folder.members == [0, 1]
}

fn gives_every_overlapping_place() -> Bool {
  results =
    List.filled(result_count, SearchResult { sentences: [words("word7 wörd7s ".repeat(15))] })
  [matches] =
    timed_with_matches("one word in two forms, with matches", results).matches else return false
  places = List.filled_by(26, word => WordPlace { sentence: 0, word })
  matches.size == result_count
    and matches.all(found => found.phrase == 0 and found.places == places)
}

// Each label is a million words long, and the width ends in the run of filler that's most of it.
fn shortens_huge_labels() -> Bool {
  label = words("crane word7 " + "Wörd0s ".repeat(1_000_000) + "word8")
  folder = Folder { phrases: [label], members: [0, 1], score: 10 }
  grouping = Grouping { folders: List.filled(3, folder), leftovers: [] }
  families = whole_language()
  start = Clock.monotonic()
  shortened = phrasefolders.short_labels(grouping, ["crane"], ["word0"], 7_000_000, families)
  Console.print("three huge labels, shortened: {Clock.monotonic() - start}")
  shortened == ["crane word7", "crane word7", "crane word7"]
}

fn main() -> u8 {
  if finds_topics_in_noise()
      and handles_one_repeated_word()
      and handles_a_copied_book()
      and uncovers_many_hidden_topics()
      and finds_the_last_family()
      and gives_every_overlapping_place()
      and shortens_huge_labels() {
    return 0
  }

  Log.line("the last of those got the wrong answer")
  1
}
