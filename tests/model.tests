// Compares the package with the plain version on drawn searches.

import phrasefolders { MatchedGrouping, Options, SearchResult }
import random

import ./drawn_searches {
  competing_topics_search, real_size_search, small_repetitive_search, some_language, some_options,
}
import ./language { Language, filler, query }
import ./plain_version { plain_grouping, plain_matches, plain_short_label }
import ./rule_checks { expect_rules }

fn expect_plain_answers(results: [SearchResult], options: Options, language: Language) {
  grouping = plain_grouping(results, options, language)
  matches = grouping.folders.map(folder => plain_matches(folder, results, language))
  expect phrasefolders.group(results, query, filler, options, language.families) == grouping
  expect phrasefolders.group_with_matches(results, query, filler, options, language.families)
    == MatchedGrouping { grouping, matches }

  longest = grouping.folders.map(folder => folder.label().size).max() else 0
  for width in 0..=longest + 1 {
    expect phrasefolders.short_labels(grouping, query, filler, width, language.families)
      == grouping.folders.map(folder => plain_short_label(folder.phrases[0], width, language))
  }
}

test "agrees with the plain version" (seed: u32) {
  var rng = random.new(seed)
  results = small_repetitive_search(edit rng)
  options = some_options(edit rng)
  language = some_language(edit rng, 5)
  expect_plain_answers(results, options, language)
}

test "agrees with the plain version, and keeps the rules, on a search of real size" (seed: u32) {
  set_time_limit(120s)
  var rng = random.new(seed)
  results = real_size_search(edit rng)
  options = some_options(edit rng)
  language = some_language(edit rng, 100)
  expect_plain_answers(results, options, language)
  expect_rules(results, options, language)
}

test "agrees with the plain version, and keeps the rules, when topics compete for folders" (
  seed: u32,
) {
  var rng = random.new(seed)
  results = competing_topics_search(edit rng)
  options = Options { ..some_options(edit rng), max_folders: rng.below(10) }
  language = some_language(edit rng, 5)
  for max_candidates in [rng.below(12), 500] {
    expect_rules(results, Options { ..options, max_candidates }, language)
    expect_plain_answers(results, Options { ..options, max_candidates }, language)
  }
}
