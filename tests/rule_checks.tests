// Checks the rules in NOTES.md, on drawn searches and on any tokens at all.

import phrasefolders { Folder, Grouping, Options, SearchResult }
import random

import ./drawn_searches { small_repetitive_search, some_language, some_options }
import ./language { Language, filler, query }
import ./plain_version { crowds_out, hidden_phrases, mostly_same, places_of, runs, shared_phrases }

pub fn expect_rules(results: [SearchResult], options: Options, language: Language) {
  Grouping { folders, leftovers } =
    phrasefolders.group(results, query, filler, options, language.families)

  for index, item in results {
    contained = runs(item, options.max_words).map(run => language.plain(run))
    for folder in folders {
      expect folder.members.has(index)
        == folder.phrases.any(phrase => contained.has(language.plain(phrase)))
    }

    expect leftovers.has(index) != folders.any(folder => folder.members.has(index))
  }

  expect folders.size <= options.max_folders
  for index, folder in folders {
    expect folder.members.size >= options.min_results
    expect folder.label().words().map(word => Text(word)) == folder.phrases[0]
    for phrase in folder.phrases {
      expect phrase.size <= options.max_words
      expect language.plain(phrase).any(word => language.is_content(word))
      expect folder.members.any(member => runs(results[member], options.max_words).has(phrase))
    }

    for better in folders[..index] {
      expect better.score >= folder.score
      expect not mostly_same(better.members, folder.members, options)
    }

    expect_fitting_label(folder, results, options, language)
  }

  for phrase in hidden_phrases(shared_phrases(results, options, language), folders) {
    expect folders.size >= options.max_folders or folders.size >= options.max_candidates
    expect not folders.any(folder => crowds_out(folder, phrase, folders))
  }
}

fn results_with(phrase: [Text], results: [SearchResult], language: Language) -> List<Size> {
  positions = List.filled_by(results.size, index => Size(index))
  positions.filter(index => not places_of(phrase, results[index], language).is_empty())
}

fn expect_fitting_label(
  folder: Folder,
  results: [SearchResult],
  options: Options,
  language: Language,
) {
  labeled = results_with(folder.phrases[0], results, language)
  expect mostly_same(folder.members, labeled, options)
  for phrase in folder.phrases {
    expect mostly_same(results_with(phrase, results, language), labeled, options)
  }
}

test "keeps the rules" (seed: u32) {
  var rng = random.new(seed)
  results = small_repetitive_search(edit rng)
  expect_rules(results, some_options(edit rng), some_language(edit rng, 5))
}

test "takes any tokens and any options, and loses no result" (
  results: [SearchResult],
  searched: [Text],
  skipped: [Text],
  options: Options,
  families: [List<Text>],
) {
  twice = results + results
  Grouping { folders, leftovers } = phrasefolders.group(twice, searched, skipped, options, families)
  for index in 0..twice.size {
    expect leftovers.has(index) != folders.any(folder => folder.members.has(index))
  }
}

test "whatever the tokens, a short label is the first words of its label, and isn't empty" (
  sentence: [Text],
  searched: [Text],
  skipped: [Text],
  width: Size,
  families: [List<Text>],
) {
  twice = List.filled(2, SearchResult { sentences: [sentence] })
  grouping = phrasefolders.group(twice, searched, skipped, families: families)
  shortened = phrasefolders.short_labels(grouping, searched, skipped, width, families)
  expect shortened.size == grouping.folders.size
  for index, folder in grouping.folders {
    label = folder.phrases[0]
    expect not shortened[index].is_blank()
    expect List.filled_by(label.size, last => label[..last + 1].join(" ")).has(shortened[index])
  }
}
