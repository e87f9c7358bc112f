// Sorts search results into overlapping, labeled folders by the phrases that they share.
//
// This is suffix tree clustering (Zamir and Etzioni, 1998). Each stage has a module in src/.

pub module

must not panic

import ./src/clusters
import ./src/corpus { Corpus }
import ./src/folders { Draft, folders_of }
import ./src/hidden
import ./src/labels
import ./src/matches
import ./src/phrases { Phrase }
import ./src/ranking
import ./src/rules {
  are_distinct, is_ascending, is_best_cut, is_content, is_exact, is_fairly_treated, is_filed,
  is_filler, is_in_bounds, is_quoted, is_ranked, is_reading_order, key_of, label_fits,
  leaves_none_out, length_of, lists, members_fit, says_something, share_no_word,
}
import ./src/shared_words
import ./src/suffix_tree
import ./src/word_keys { FamilyIndex }

pub type SearchResult = corpus.SearchResult
pub type Folder = folders.Folder
pub type Match = matches.Match
pub type WordPlace = matches.WordPlace

pub type OverlapPercent = clusters.OverlapPercent
pub type WordLimit = Size where it >= 1
pub type ResultCount = Size where it >= 2

pub data Options {
  // The most labeled folders to return.
  max_folders: Size = 10,

  // The most words in a phrase, counting filler.
  max_words: WordLimit = 5,

  // How many results have to share a phrase for it to count.
  min_results: ResultCount = 2,

  // Two folders can merge only if the results that they share are more than this much of each.
  overlap_percent: OverlapPercent = 50,

  // How many of the best phrases are considered for merging. Phrases that are in exactly the same
  // results count as one. The time that merging takes grows with the square of this. There are
  // never more folders than this, either.
  max_candidates: Size = 500,
}

pub data Grouping {
  // The labeled folders, highest score first.
  folders: List<Folder>,

  // The positions of the results that are in none of those, in ascending order.
  leftovers: List<Size>,
}

// The matches aren't a field of Folder or Grouping, since a new field would break each program that
// takes one of those apart with a pattern.
pub data MatchedGrouping {
  grouping: Grouping,

  // `matches[i][j]` is for `grouping.folders[i].members[j]`.
  matches: List<List<Match>>,
}

// The best folders, and the phrases that their ranks refer to.
data Selection { drafts: List<Draft>, shared: List<Phrase> }

// Sorts the results of a search into folders. `query` has the words that were searched for, and
// `filler` has words such as "the" and "of". Split both into words just as the results were. Words
// are compared without regard to case or invisible characters, and a full-width form or ’ counts as
// its ASCII character.
//
// Each of `families` lists the forms of a word, such as "mouse" and "mice", which then count as one
// word. A word that's in several families belongs to the first, and punctuation belongs to none.
pub fn group(
  results: [SearchResult],
  query: [Text],
  filler: [Text],
  options: Options = Options {},
  families: [List<Text>] = [],
) -> Grouping {
  claim never panics
  claim terminates

  // Every result in a labeled folder contains at least one of that folder's phrases.
  claim every folder in result.folders { members_fit(folder, results, families) }

  // And every result that contains one is in that folder.
  claim every folder in result.folders { leaves_none_out(folder, results, families) }

  // No label consists only of filler, punctuation or query words, in any of their forms, and none
  // crosses a sentence boundary.
  claim every folder in result.folders {
    every phrase in folder.phrases {
      says_something(phrase, query, filler, families) and is_quoted(phrase, results)
    }
  }

  claim every folder in result.folders { folder.phrases.size > 0 }
  claim every folder in result.folders {
    every phrase in folder.phrases { phrase.size <= options.max_words }
  }

  // No result is lost, and the leftovers are just those that are in no labeled folder.
  claim every position: Int {
    lists(result.leftovers, position)
      == (0 <= position < results.size and not is_filed(position, result.folders))
  }

  // Results are listed once each, in the order of the input, and no folder has too few.
  claim is_ascending(result.leftovers)
  claim every folder in result.folders {
    is_ascending(folder.members) and folder.members.size >= options.min_results
  }

  // A folder, and each of its phrases, covers mostly the same results as its label.
  claim every folder in result.folders {
    label_fits(folder, results, families, options.overlap_percent)
  }

  // No two folders have mostly the same results.
  claim are_distinct(result.folders, options.overlap_percent)

  // Returning no folders would keep all of those rules, so this says when it may.
  claim if result.folders.is_empty() and options.max_folders > 0 and options.max_candidates > 0 {
    share_no_word(results, options.min_results, query, filler, families)
  }

  claim result.folders.size <= options.max_folders
  claim is_ranked(result.folders)

  select(results, query, filler, options, families).grouping(results.size)
}

// Does what `group` does, and also says which phrase each member is there for, and where it has it.
pub fn group_with_matches(
  results: [SearchResult],
  query: [Text],
  filler: [Text],
  options: Options = Options {},
  families: [List<Text>] = [],
) -> MatchedGrouping {
  claim never panics
  claim terminates
  claim result.grouping == group(results, query, filler, options, families)

  // Each member of each folder has one match.
  claim result.matches.size == result.grouping.folders.size
  claim every i, folder in result.grouping.folders {
    result.matches[i].size == folder.members.size
      and every j, found in result.matches[i] { found.member == folder.members[j] }
  }

  // That has the first of the folder's phrases that the member contains, and just the places where
  // it begins, of which there's at least one.
  claim every i, folder in result.grouping.folders {
    every found in result.matches[i] {
      found.member < results.size
        and is_exact(found, results[found.member], folder.phrases, families)
        and is_reading_order(found.places)
    }
  }

  // A page that marks the matched words never runs past the end of a sentence.
  claim every i, folder in result.grouping.folders {
    i < result.matches.size
      and every found in result.matches[i] { is_in_bounds(found, folder, results) }
  }

  selection = select(results, query, filler, options, families)
  all = selection.drafts.map(draft => matches.of_members(draft, selection.shared))
  prove every i, draft in selection.drafts {
    every found in all[i] {
      found.member < results.size
        and is_exact(found, results[found.member], draft.folder.phrases, families)
        and is_reading_order(found.places)
        and is_in_bounds(found, draft.folder, results)
    }
  } by {
    matches.sound_match_is_exact(found, draft, selection.shared, results, query, filler, families)
  }

  MatchedGrouping { grouping: selection.grouping(results.size), matches: all }
}

// Returns a short label for each of the grouping's folders, in their order. Pass the query, filler
// and families that the grouping was made with.
//
// A label of more than `width` code points loses words from its end until it fits, and then any
// filler that's left there. It always keeps its first word that isn't filler or a query word, even
// if that leaves it too wide.
pub fn short_labels(
  grouping: Grouping,
  query: [Text],
  filler: [Text],
  width: Size,
  families: [List<Text>] = [],
) -> List<Text> {
  // This is proved of the folders that `group` returns.
  require every folder in grouping.folders { folder.phrases.size > 0 }

  claim never panics
  claim terminates
  claim result.size == grouping.folders.size

  // A label that fits is its own short label.
  claim every i, folder in grouping.folders {
    if length_of(folder.phrases[0]) <= width { result[i] == folder.phrases[0].join(" ") }
  }

  // A short label is the first words of its label, each of them whole, and never just filler or
  // query words. `group` claims that each of its labels says something.
  claim every i, folder in grouping.folders {
    label = folder.phrases[0]
    if says_something(label, query, filler, families) {
      any count in 1..=label.size {
        result[i] == label[..count].join(" ")
          and says_something(label[..count], query, filler, families)
          and (length_of(label) <= width
            or is_best_cut(label, count, width, query, filler, families))
      }
    }
  }

  // It's never empty.
  claim every i, folder in grouping.folders {
    if says_something(folder.phrases[0], query, filler, families) { result[i].size > 0 }
  }

  index = FamilyIndex.new(families)
  query_keys = corpus.keys_of(query, index)
  filler_keys = corpus.keys_of(filler, index)
  grouping.folders.map(folder => {
    words = folder.phrases[0]
    roles = words.map(word => corpus.role_of(index.key(word), query_keys, filler_keys))
    kept = labels.count_kept(words, roles, width)
    prove every at, word in words {
      (roles[at] == :filler) == is_filler(key_of(word, families), filler, families)
        and (roles[at] == :content) == is_content(key_of(word, families), query, filler, families)
    }

    prove says_something(words, query, filler, families) == roles.has(:content)
    prove if roles.has(:content) {
      says_something(words[..kept], query, filler, families)
        and (length_of(words) <= width or is_best_cut(words, kept, width, query, filler, families))
    }

    words[..kept].join(" ")
  })
}

// Chooses the folders, in one stage after another.
fn select(
  results: [SearchResult],
  query: [Text],
  filler: [Text],
  options: Options,
  families: [List<Text>],
) -> Selection {
  // No phrase is hidden while both limits leave room, or while a folder with fewer results lies
  // wholly inside another. This isn't claimed on `group`, which doesn't return the shared phrases.
  claim every phrase in result.shared {
    is_fairly_treated(phrase.owners, folders_of(result.drafts), options.folder_limit())
  }

  // The callers' proofs need these, and get all else from the claims of the stages.
  claim every phrase in result.shared { phrase.words.size <= options.max_words }
  claim are_distinct(folders_of(result.drafts), options.overlap_percent)
  claim if result.drafts.is_empty() and options.folder_limit() > 0 {
    share_no_word(results, options.min_results, query, filler, families)
  }

  claim every draft in result.drafts {
    draft.fits_the_text(result.shared, results, query, filler, families)
      and label_fits(draft.folder, results, families, options.overlap_percent)
  }

  // Number the words, and find the phrases that enough results share.
  corpus = Corpus.new(results, query, filler, families)
  limits = suffix_tree.Limits { max_words: options.max_words, min_results: options.min_results }
  shared = phrases.ranked(corpus, suffix_tree.build(corpus, limits))
  proof shared_words.no_word_is_shared(corpus, results, options.min_results, query, filler)

  // Merge the best phrases into clusters, and make a folder of each.
  percent = options.overlap_percent
  candidates = clusters.candidates(shared, options.max_candidates)
  merged = clusters.merge(candidates, percent, proof_only(shared))
  drafts = merged.map(cluster => folders.from_cluster(cluster, shared, corpus, results))
  prove are_distinct(folders_of(drafts), percent)

  // Keep the best folders, and make room for the phrases that those would hide.
  limit = options.folder_limit()
  shown = hidden.uncover(ranking.best(drafts, limit), limit, shared, corpus, results)
  proof folders.drafts_fit_the_text(shown, shared, corpus, results, query, filler, percent)

  // The folders for hidden phrases weren't added in order of score.
  Selection { drafts: ranking.best_first(shown), shared }
}

// The limit on candidates holds for folders too, even those of hidden phrases.
fn Options.folder_limit(self) -> Size { min(@max_folders, @max_candidates) }

fn Selection.grouping(self, result_count: Size) -> Grouping {
  leftovers = ranking.leftovers(@drafts, result_count)
  Grouping { folders: @drafts.map(draft => draft.folder), leftovers }
}
