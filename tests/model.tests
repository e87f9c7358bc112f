// Compares the package with a slow, plain version that has no tree and tries every phrase, and
// checks the rules in NOTES.md on the same searches.

import phrasefolders { Folder, Grouping, Match, MatchedGrouping, Options, SearchResult, WordPlace }
import random
import unicode

import /src/samples { invisible_runs }

// Few words, so that results often share phrases. They're ASCII, which keeps the model simple.
const vocabulary: List<Text> = [
  "crane", "Crane", "the", "THE", "of", ",", "bird", "Bird", "paper", "fold", "tower", "lift",
  "nest",
]

const query: List<Text> = ["CRANE", "of"]
const filler: List<Text> = ["The", "of"]

// A phrase by the heads of its words, and each way that it's written, in the order of the text.
data Shared { words: List<Text>, spellings: List<List<Text>>, members: List<Size> }

data Pile { ranks: List<Size>, members: List<Size> }

// `heads` has each word of a family, in lower case, and the one word that stands for that family.
data Language { families: List<List<Text>>, heads: Map<Text, Text> }

fn Language.new(families: [List<Text>]) -> Language {
  var heads = Map<Text, Text>()
  for family in families {
    own = family.map(word => word.lower_ascii()).filter(word => word != "," and not heads.has(word))
    for word in own { heads[word] = own[0] }
  }

  Language { families, heads }
}

fn Language.head(self, word: Str) -> Text {
  lower = word.lower_ascii()
  @heads.get(lower) else lower
}

fn Language.plain(self, words: [Text]) -> List<Text> { words.map(word => @head(word)) }

fn Language.is_filler(self, head: Str) -> Bool {
  head == "," or filler.any(word => @head(word) == head)
}

fn Language.is_query(self, head: Str) -> Bool {
  not @is_filler(head) and query.any(word => @head(word) == head)
}

fn Language.is_content(self, head: Str) -> Bool { not @is_filler(head) and not @is_query(head) }

fn Shared.weight(self, language: Language) -> Int {
  content = @words.count(word => language.is_content(word))
  min(6, 2 * content + @words.count(word => language.is_query(word)))
}

fn runs(item: SearchResult, max_words: Int) -> List<List<Text>> {
  var found = List<List<Text>>()
  for sentence in item.sentences {
    for start in 0..sentence.size {
      for size in 1..=min(max_words, sentence.size - start) {
        found.push(sentence[start..start + size])
      }
    }
  }

  found
}

fn shared_phrases(results: [SearchResult], options: Options, language: Language) -> List<Shared> {
  var seen = Map<List<Text>, Shared>()
  for index, item in results {
    for run in runs(item, options.max_words) {
      words = language.plain(run)
      edit phrase = seen.get_or_insert(words, Shared { words, spellings: [], members: [] })
      phrase.spellings.push(run)
      phrase.members.push_unique(index)
    }
  }

  fit = seen.values().filter(phrase => {
    phrase.members.size >= options.min_results
      and phrase.words.any(word => language.is_content(word))
      and not language.is_filler(phrase.words[0])
      and not language.is_filler(phrase.words[phrase.words.size - 1])
  })

  // A phrase that always goes on in the same way is left to the longer one.
  whole = fit.filter(phrase => not fit.any(longer => {
    longer.words.size > phrase.words.size
      and longer.words[..phrase.words.size] == phrase.words
      and longer.spellings.size == phrase.spellings.size
  }))

  whole.sorted_by(phrase => (-phrase.weight(language) * phrase.members.size, -phrase.words.size))
}

fn mostly_same(a: [Size], b: [Size], options: Options) -> Bool {
  both = a.count(member => b.has(member))
  100 * both > options.overlap_percent * a.size and 100 * both > options.overlap_percent * b.size
}

fn pile_of(members: [Size], phrases: [Shared]) -> Pile {
  var pile = Pile { ranks: [], members }
  for rank, phrase in phrases {
    if phrase.members == members { pile.ranks.push(rank) }
  }

  pile
}

fn piles(phrases: [Shared], options: Options) -> List<Pile> {
  var member_lists = List<List<Size>>(), done = List<Pile>(), refused = List<Pile>()
  for phrase in phrases { member_lists.push_unique(phrase.members) }
  for members in member_lists.first_items(options.max_candidates) {
    pile = pile_of(members, phrases)
    if with_pile(done, pile, phrases, options) is some(all) {
      done = all
    } else {
      refused.push(pile)
    }
  }

  for pile in refused {
    if not done.any(other => mostly_same(other.members, pile.members, options)) { done.push(pile) }
  }

  done.sorted_by(pile => pile.ranks[0])
}

// Makes every merge that leaves a fitting label, and returns none if two piles are still alike.
fn with_pile(
  take done: List<Pile>,
  take pile: Pile,
  phrases: [Shared],
  options: Options,
) -> List<Pile>? {
  while done.find_where(other => may_merge(other, pile, phrases, options)) is some(at) {
    pile = together(done.remove(at), pile)
  }

  if done.any(other => mostly_same(other.members, pile.members, options)) { return none }

  done.push(pile)
  done.sorted_by(each_pile => each_pile.ranks[0])
}

fn may_merge(a: Pile, b: Pile, phrases: [Shared], options: Options) -> Bool {
  if not mostly_same(a.members, b.members, options) { return false }

  both = together(a, b)
  label = phrases[both.ranks[0]]
  mostly_same(both.members, label.members, options)
    and both.ranks.all(rank => mostly_same(phrases[rank].members, label.members, options))
}

fn together(a: Pile, b: Pile) -> Pile {
  Pile { ranks: (a.ranks + b.ranks).sorted(), members: Set.of(a.members + b.members).keys() }
}

fn folder_of(pile: Pile, phrases: [Shared], language: Language) -> Folder {
  var listed = List<Shared>()
  for rank in pile.ranks {
    phrase = phrases[rank]
    adds_member = phrase.members.any(member => not listed.any(other => other.members.has(member)))
    repeats = phrase.words.any(
      word => language.is_content(word) and listed.any(other => other.words.has(word))
    )
    if adds_member or not repeats { listed.push(phrase) }
  }

  Folder {
    phrases: listed.map(phrase => {
      phrase.spellings.sorted_by(one => -phrase.spellings.count(other => other == one))[0]
    }),
    members: pile.members.sorted(),
    score: pile.members.sum(member => {
      listed.filter(phrase => phrase.members.has(member))[0].weight(language)
    }),
  }
}

fn hidden_phrases(phrases: [Shared], folders: [Folder]) -> List<Shared> {
  filed = Set.of(folders.flat_map(folder => folder.members))
  phrases.filter(phrase => not phrase.members.any(member => filed.has(member)))
}

// Whether a folder has fewer results than a hidden phrase, and lies wholly inside another.
fn crowds_out(folder: Folder, hidden: Shared, folders: [Folder]) -> Bool {
  folder.members.size < hidden.members.size
    and folders.any(
      other => other != folder and folder.members.all(member => other.members.has(member))
    )
}

fn rank_of(label: [Text], phrases: [Shared], language: Language) -> Int {
  words = language.plain(label)
  phrases.find_where(phrase => phrase.words == words) else panic("a label is a shared phrase")
}

fn plain_grouping(results: [SearchResult], options: Options, language: Language) -> Grouping {
  phrases = shared_phrases(results, options, language)
  ranked = piles(phrases, options)
    .map(pile => folder_of(pile, phrases, language))
    .sorted_by(folder => -folder.score)
  var folders = copy ranked.first_items(options.max_folders)
  loop {
    has_room = folders.size < options.max_folders and folders.size < options.max_candidates
    best = hidden_phrases(phrases, folders).first_where(phrase => {
      has_room or folders.any(folder => crowds_out(folder, phrase, folders))
    }) else break

    if not has_room
        and folders.find_last_where(folder => crowds_out(folder, best, folders)) is some(last) {
      folders.remove(last)
    }

    folders.push(folder_of(pile_of(best.members, phrases), phrases, language))
    folders.sort_by(folder => (-folder.score, rank_of(folder.phrases[0], phrases, language)))
  }

  positions = List.filled_by(results.size, index => Size(index))
  Grouping {
    folders,
    leftovers: positions.filter(index => not folders.any(folder => folder.members.has(index))),
  }
}

fn places_of(phrase: [Text], item: SearchResult, language: Language) -> List<WordPlace> {
  wanted = language.plain(phrase)
  var places = List<WordPlace>()
  for sentence, written in item.sentences {
    words = language.plain(written)
    for word in 0..words.size {
      if words[word..].first_items(wanted.size) == wanted {
        places.push(WordPlace { sentence, word })
      }
    }
  }

  places
}

fn plain_matches(folder: Folder, results: [SearchResult], language: Language) -> List<Match> {
  folder.members.map(member => {
    found = folder.phrases.map(phrase => places_of(phrase, results[member], language))
    phrase = found.find_where(places => not places.is_empty()) else panic("a member has no phrase")
    Match { member, phrase, places: found[phrase] }
  })
}

fn plain_short_label(label: [Text], width: Size, language: Language) -> Text {
  var kept = copy label
  while kept.size > 1 and kept.join(" ").char_count() > width { _ = kept.pop() }
  if kept.size == label.size { return label.join(" ") }

  while kept.size > 1 and language.is_filler(language.head(kept[kept.size - 1])) { _ = kept.pop() }

  // No label may consist only of filler or query words.
  while not language.plain(kept).any(word => language.is_content(word)) {
    kept.push(label[kept.size])
  }

  kept.join(" ")
}

fn expect_plain_answers(results: [SearchResult], options: Options, language: Language) {
  grouping = plain_grouping(results, options, language)
  matches = grouping.folders.map(folder => plain_matches(folder, results, language))
  expect phrasefolders.group(results, query, filler, options, language.families) == grouping
  expect phrasefolders.group_with_matches(results, query, filler, options, language.families)
    == MatchedGrouping { grouping, matches }

  longest = grouping.folders.map(folder => folder.label().size).max() else 0
  for width in 0..=longest + 1 {
    expect phrasefolders.short_labels(grouping, query, filler, width, language.families)
      == grouping.folders.map(folder => plain_short_label(folder.phrases[0], width, language))
  }
}

// Makes up to 15 results, of which some copy a sentence from an earlier one.
fn search(edit rng: random.Rng) -> List<SearchResult> {
  var results = List<SearchResult>(), written = List<List<Text>>()
  for _ in 0..rng.below(16) {
    var sentences = List<List<Text>>()
    for _ in 0..rng.below(4) {
      if rng.below(5) == 0 and rng.choice(written) is some(earlier) {
        sentences.push(earlier)
      } else {
        sentences.push(List.filled_by(rng.below(8), _ => vocabulary[rng.below(vocabulary.size)]))
      }
    }

    written.extend(sentences)
    results.push(SearchResult { sentences })
  }

  results
}

// Makes 100 to 299 results, as a real search gives. Each is about one or two topics, and has some
// of their phrases, so that many phrases are in nearly the same results.
fn full_search(edit rng: random.Rng) -> List<SearchResult> {
  topics = List.filled_by(2 + rng.below(8), _ => List.filled_by(4, _ => stock_phrase(edit rng)))
  percent_used = 40 + rng.below(55)
  List.filled_by(100 + rng.below(200), _ => {
    var sentences: List<List<Text>> = [stock_phrase(edit rng)]
    for _ in 0..1 + rng.below(2) {
      for phrase in topics[rng.below(topics.size)] {
        if rng.below(100) < percent_used { sentences.push(phrase) }
      }
    }

    SearchResult { sentences }
  })
}

// Makes up to 39 results about a few topics that seldom share a word, so that a whole topic can
// easily be left over.
fn mixed_search(edit rng: random.Rng) -> List<SearchResult> {
  topic_count = 2 + rng.below(6)
  List.filled_by(rng.below(40), _ => {
    topic = rng.below(1 + rng.below(topic_count))
    sentences = List.filled_by(1 + rng.below(2), _ => List.filled_by(1 + rng.below(4), _ => {
      if rng.below(10) == 0 {
        vocabulary[rng.below(vocabulary.size)]
      } else {
        "w{4 * topic + rng.below(4)}"
      }
    }))

    SearchResult { sentences }
  })
}

fn stock_phrase(edit rng: random.Rng) -> List<Text> {
  List.filled_by(1 + rng.below(7), _ => {
    if rng.below(3) == 0 { vocabulary[rng.below(vocabulary.size)] } else { "w{rng.below(200)}" }
  })
}

fn some_options(edit rng: random.Rng) -> Options {
  if rng.below(3) == 0 { return Options {} }

  Options {
    max_folders: rng.below(20),
    max_words: 1 + rng.below(8),
    min_results: 2 + rng.below(3),
    overlap_percent: rng.below(100),
    max_candidates: rng.below(60),
  }
}

// A third of these have no families. The rest may have empty ones, repeated words, punctuation and
// words that several families list.
fn some_language(edit rng: random.Rng, max_families: Size) -> Language {
  if rng.below(3) == 0 { return Language([]) }

  Language(List.filled_by(1 + rng.below(max_families), _ => List.filled_by(rng.below(7), _ => {
    if rng.below(3) == 0 { "w{rng.below(200)}" } else { vocabulary[rng.below(vocabulary.size)] }
  })))
}

test "agrees with the plain version" (seed: u32) {
  var rng = random.new(seed)
  results = search(edit rng)
  options = some_options(edit rng)
  language = some_language(edit rng, 5)
  expect_plain_answers(results, options, language)
}

test "keeps the rules" (seed: u32) {
  var rng = random.new(seed)
  results = search(edit rng)
  expect_rules(results, some_options(edit rng), some_language(edit rng, 5))
}

test "agrees with the plain version, and keeps the rules, on a search of real size" (seed: u32) {
  set_time_limit(120s)
  var rng = random.new(seed)
  results = full_search(edit rng)
  options = some_options(edit rng)
  language = some_language(edit rng, 100)
  expect_plain_answers(results, options, language)
  expect_rules(results, options, language)
}

test "agrees with the plain version, and keeps the rules, when topics compete for folders" (
  seed: u32,
) {
  var rng = random.new(seed)
  results = mixed_search(edit rng)
  options = Options { ..some_options(edit rng), max_folders: rng.below(10) }
  language = some_language(edit rng, 5)
  for max_candidates in [rng.below(12), 500] {
    expect_rules(results, Options { ..options, max_candidates }, language)
    expect_plain_answers(results, Options { ..options, max_candidates }, language)
  }
}

fn expect_rules(results: [SearchResult], options: Options, language: Language) {
  Grouping { folders, leftovers } =
    phrasefolders.group(results, query, filler, options, language.families)

  for index, item in results {
    contained = runs(item, options.max_words).map(run => language.plain(run))
    for folder in folders {
      expect folder.members.has(index)
        == folder.phrases.any(phrase => contained.has(language.plain(phrase)))
    }

    expect leftovers.has(index) != folders.any(folder => folder.members.has(index))
  }

  expect folders.size <= options.max_folders
  for index, folder in folders {
    expect folder.members.size >= options.min_results
    expect folder.label().words().map(word => Text(word)) == folder.phrases[0]
    for phrase in folder.phrases {
      expect phrase.size <= options.max_words
      expect language.plain(phrase).any(word => language.is_content(word))
      expect folder.members.any(member => runs(results[member], options.max_words).has(phrase))
    }

    for better in folders[..index] {
      expect better.score >= folder.score
      expect not mostly_same(better.members, folder.members, options)
    }

    expect_fitting_label(folder, results, options, language)
  }

  for phrase in hidden_phrases(shared_phrases(results, options, language), folders) {
    expect folders.size >= options.max_folders or folders.size >= options.max_candidates
    expect not folders.any(folder => crowds_out(folder, phrase, folders))
  }
}

fn results_with(phrase: [Text], results: [SearchResult], language: Language) -> List<Size> {
  positions = List.filled_by(results.size, index => Size(index))
  positions.filter(index => not places_of(phrase, results[index], language).is_empty())
}

fn expect_fitting_label(
  folder: Folder,
  results: [SearchResult],
  options: Options,
  language: Language,
) {
  labeled = results_with(folder.phrases[0], results, language)
  expect mostly_same(folder.members, labeled, options)
  for phrase in folder.phrases {
    expect mostly_same(results_with(phrase, results, language), labeled, options)
  }
}

// Replaces each word that has a family with any word of that family.
fn swapped(words: [Text], language: Language, edit rng: random.Rng) -> List<Text> {
  words.map(word => {
    forms = language.heads.keys().filter(form => language.head(form) == language.head(word))
    Text(rng.choice(forms) else word)
  })
}

fn without_spellings(take answer: MatchedGrouping, language: Language) -> MatchedGrouping {
  for edit folder in answer.grouping.folders {
    folder.phrases = folder.phrases.map(phrase => language.plain(phrase))
  }

  answer
}

test "swapping words for others of their family changes only how phrases are spelled" (seed: u32) {
  var rng = random.new(seed)
  results = search(edit rng)
  options = some_options(edit rng)
  language = some_language(edit rng, 5)
  before = phrasefolders.group_with_matches(results, query, filler, options, language.families)
  after = phrasefolders.group_with_matches(
    results.map(item => SearchResult {
      sentences: item.sentences.map(sentence => swapped(sentence, language, edit rng)),
    }),
    swapped(query, language, edit rng),
    swapped(filler, language, edit rng),
    options,
    language.families,
  )
  expect without_spellings(after, language) == without_spellings(before, language)
}

// Writes some letters of these ASCII words at full width, and puts invisible characters among them.
fn disguised(words: [Text], invisible: [Char], edit rng: random.Rng) -> List<Text> {
  words.map(word => {
    var letters = word.char_list().map(c => {
      if rng.below(4) == 0 {
        Char.of(u32(Int(c) + 0xFEE0)) else panic("this isn't ASCII")
      } else {
        c
      }
    })

    for _ in 0..rng.below(3) {
      letters.insert(rng.below(letters.size + 1), invisible[rng.below(invisible.size)])
    }

    letters.map(c => "{c}").join("")
  })
}

fn undisguised(word: Str) -> Text {
  unicode.nfkc(word).bytes.filter(byte => byte < 128).utf8_lossy()
}

test "invisible characters and full-width forms change only how phrases are spelled" (seed: u32) {
  var rng = random.new(seed)
  results = search(edit rng)
  options = some_options(edit rng)
  language = some_language(edit rng, 5)
  invisible = invisible_runs().map(run => run[rng.below(run.size)])
  before = phrasefolders.group_with_matches(results, query, filler, options, language.families)
  var after = phrasefolders.group_with_matches(
    results.map(item => SearchResult {
      sentences: item.sentences.map(sentence => disguised(sentence, invisible, edit rng)),
    }),
    disguised(query, invisible, edit rng),
    disguised(filler, invisible, edit rng),
    options,
    language.families.map(family => disguised(family, invisible, edit rng)),
  )
  for edit folder in after.grouping.folders {
    folder.phrases = folder.phrases.map(phrase => phrase.map(word => undisguised(word)))
  }

  expect without_spellings(after, language) == without_spellings(before, language)
}

test "the order within a family makes no difference" (seed: u32) {
  var rng = random.new(seed)
  results = search(edit rng)
  var families = some_language(edit rng, 5).families
  before = phrasefolders.group_with_matches(results, query, filler, families: families)
  for edit family in families { rng.shuffle(edit family) }
  expect phrasefolders.group_with_matches(results, query, filler, families: families) == before
}

test "takes any tokens and any options, and loses no result" (
  results: [SearchResult],
  searched: [Text],
  skipped: [Text],
  options: Options,
  families: [List<Text>],
) {
  twice = results + results
  Grouping { folders, leftovers } = phrasefolders.group(twice, searched, skipped, options, families)
  for index in 0..twice.size {
    expect leftovers.has(index) != folders.any(folder => folder.members.has(index))
  }
}

test "whatever the tokens, a short label is the first words of its label, and isn't empty" (
  sentence: [Text],
  searched: [Text],
  skipped: [Text],
  width: Size,
  families: [List<Text>],
) {
  twice = List.filled(2, SearchResult { sentences: [sentence] })
  grouping = phrasefolders.group(twice, searched, skipped, families: families)
  shortened = phrasefolders.short_labels(grouping, searched, skipped, width, families)
  expect shortened.size == grouping.folders.size
  for index, folder in grouping.folders {
    label = folder.phrases[0]
    expect not shortened[index].is_blank()
    expect List.filled_by(label.size, last => label[..last + 1].join(" ")).has(shortened[index])
  }
}
