// A slow, plain version of the package, which has no tree and tries every phrase. It shares no code
// with the package, so that one slip can't change both.

import phrasefolders { Folder, Grouping, Match, Options, SearchResult, WordPlace }

import ./language { Language }

// A phrase by the heads of its words, and each way that it's written, in the order of the text.
pub data Shared { words: List<Text>, spellings: List<List<Text>>, members: List<Size> }

data Pile { ranks: List<Size>, members: List<Size> }

fn Shared.weight(self, language: Language) -> Int {
  content = @words.count(word => language.is_content(word))
  min(6, 2 * content + @words.count(word => language.is_query(word)))
}

pub fn runs(item: SearchResult, max_words: Int) -> List<List<Text>> {
  var found = List<List<Text>>()
  for sentence in item.sentences {
    for start in 0..sentence.size {
      for size in 1..=min(max_words, sentence.size - start) {
        found.push(sentence[start..start + size])
      }
    }
  }

  found
}

pub fn shared_phrases(
  results: [SearchResult],
  options: Options,
  language: Language,
) -> List<Shared> {
  var seen = Map<List<Text>, Shared>()
  for index, item in results {
    for run in runs(item, options.max_words) {
      words = language.plain(run)
      edit phrase = seen.get_or_insert(words, Shared { words, spellings: [], members: [] })
      phrase.spellings.push(run)
      phrase.members.push_unique(index)
    }
  }

  fit = seen.values().filter(phrase => {
    phrase.members.size >= options.min_results
      and phrase.words.any(word => language.is_content(word))
      and not language.is_filler(phrase.words[0])
      and not language.is_filler(phrase.words[phrase.words.size - 1])
  })

  // A phrase that always goes on in the same way is left to the longer one.
  whole = fit.filter(phrase => not fit.any(longer => {
    longer.words.size > phrase.words.size
      and longer.words[..phrase.words.size] == phrase.words
      and longer.spellings.size == phrase.spellings.size
  }))

  whole.sorted_by(phrase => (-phrase.weight(language) * phrase.members.size, -phrase.words.size))
}

pub fn mostly_same(a: [Size], b: [Size], options: Options) -> Bool {
  both = a.count(member => b.has(member))
  100 * both > options.overlap_percent * a.size and 100 * both > options.overlap_percent * b.size
}

fn pile_of(members: [Size], phrases: [Shared]) -> Pile {
  var pile = Pile { ranks: [], members }
  for rank, phrase in phrases {
    if phrase.members == members { pile.ranks.push(rank) }
  }

  pile
}

fn piles(phrases: [Shared], options: Options) -> List<Pile> {
  var member_lists = List<List<Size>>(), done = List<Pile>(), refused = List<Pile>()
  for phrase in phrases { member_lists.push_unique(phrase.members) }
  for members in member_lists.first_items(options.max_candidates) {
    pile = pile_of(members, phrases)
    if with_pile(done, pile, phrases, options) is some(all) {
      done = all
    } else {
      refused.push(pile)
    }
  }

  for pile in refused {
    if not done.any(other => mostly_same(other.members, pile.members, options)) { done.push(pile) }
  }

  done.sorted_by(pile => pile.ranks[0])
}

// Makes every merge that leaves a fitting label, and returns none if two piles are still alike.
fn with_pile(
  take done: List<Pile>,
  take pile: Pile,
  phrases: [Shared],
  options: Options,
) -> List<Pile>? {
  while done.find_where(other => may_merge(other, pile, phrases, options)) is some(at) {
    pile = together(done.remove(at), pile)
  }

  if done.any(other => mostly_same(other.members, pile.members, options)) { return none }

  done.push(pile)
  done.sorted_by(each_pile => each_pile.ranks[0])
}

fn may_merge(a: Pile, b: Pile, phrases: [Shared], options: Options) -> Bool {
  if not mostly_same(a.members, b.members, options) { return false }

  both = together(a, b)
  label = phrases[both.ranks[0]]
  mostly_same(both.members, label.members, options)
    and both.ranks.all(rank => mostly_same(phrases[rank].members, label.members, options))
}

fn together(a: Pile, b: Pile) -> Pile {
  Pile { ranks: (a.ranks + b.ranks).sorted(), members: Set.of(a.members + b.members).keys() }
}

fn folder_of(pile: Pile, phrases: [Shared], language: Language) -> Folder {
  var listed = List<Shared>()
  for rank in pile.ranks {
    phrase = phrases[rank]
    adds_member = phrase.members.any(member => not listed.any(other => other.members.has(member)))
    repeats = phrase.words.any(
      word => language.is_content(word) and listed.any(other => other.words.has(word))
    )
    if adds_member or not repeats { listed.push(phrase) }
  }

  Folder {
    phrases: listed.map(phrase => {
      phrase.spellings.sorted_by(one => -phrase.spellings.count(other => other == one))[0]
    }),
    members: pile.members.sorted(),
    score: pile.members.sum(member => {
      listed.filter(phrase => phrase.members.has(member))[0].weight(language)
    }),
  }
}

pub fn hidden_phrases(phrases: [Shared], folders: [Folder]) -> List<Shared> {
  filed = Set.of(folders.flat_map(folder => folder.members))
  phrases.filter(phrase => not phrase.members.any(member => filed.has(member)))
}

// Whether a folder has fewer results than a hidden phrase, and lies wholly inside another.
pub fn crowds_out(folder: Folder, hidden: Shared, folders: [Folder]) -> Bool {
  folder.members.size < hidden.members.size
    and folders.any(
      other => other != folder and folder.members.all(member => other.members.has(member))
    )
}

fn rank_of(label: [Text], phrases: [Shared], language: Language) -> Int {
  words = language.plain(label)
  phrases.find_where(phrase => phrase.words == words) else panic("a label is a shared phrase")
}

pub fn plain_grouping(results: [SearchResult], options: Options, language: Language) -> Grouping {
  phrases = shared_phrases(results, options, language)
  ranked = piles(phrases, options)
    .map(pile => folder_of(pile, phrases, language))
    .sorted_by(folder => -folder.score)
  var folders = copy ranked.first_items(options.max_folders)
  loop {
    has_room = folders.size < options.max_folders and folders.size < options.max_candidates
    best = hidden_phrases(phrases, folders).first_where(phrase => {
      has_room or folders.any(folder => crowds_out(folder, phrase, folders))
    }) else break

    if not has_room
        and folders.find_last_where(folder => crowds_out(folder, best, folders)) is some(last) {
      folders.remove(last)
    }

    folders.push(folder_of(pile_of(best.members, phrases), phrases, language))
    folders.sort_by(folder => (-folder.score, rank_of(folder.phrases[0], phrases, language)))
  }

  positions = List.filled_by(results.size, index => Size(index))
  Grouping {
    folders,
    leftovers: positions.filter(index => not folders.any(folder => folder.members.has(index))),
  }
}

pub fn places_of(phrase: [Text], item: SearchResult, language: Language) -> List<WordPlace> {
  wanted = language.plain(phrase)
  var places = List<WordPlace>()
  for sentence, written in item.sentences {
    words = language.plain(written)
    for word in 0..words.size {
      if words[word..].first_items(wanted.size) == wanted {
        places.push(WordPlace { sentence, word })
      }
    }
  }

  places
}

pub fn plain_matches(folder: Folder, results: [SearchResult], language: Language) -> List<Match> {
  folder.members.map(member => {
    found = folder.phrases.map(phrase => places_of(phrase, results[member], language))
    phrase = found.find_where(places => not places.is_empty()) else panic("a member has no phrase")
    Match { member, phrase, places: found[phrase] }
  })
}

pub fn plain_short_label(label: [Text], width: Size, language: Language) -> Text {
  var kept = copy label
  while kept.size > 1 and kept.join(" ").char_count() > width { _ = kept.pop() }
  if kept.size == label.size { return label.join(" ") }

  while kept.size > 1 and language.is_filler(language.head(kept[kept.size - 1])) { _ = kept.pop() }

  // No label may consist only of filler or query words.
  while not language.plain(kept).any(word => language.is_content(word)) {
    kept.push(label[kept.size])
  }

  kept.join(" ")
}
