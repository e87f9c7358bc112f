// Turns a cluster into a folder that a person can read.

import bitset { BitSet }

import ./clusters { Cluster }
import ./corpus { Corpus, Place, SearchResult, TermId }
import ./phrases { Phrase, max_weight }
import ./rules {
  begins_at, contains, contains_any, is_ascending, is_quoted, key_of, leaves_none_out, matches_at,
  members_fit, label_fits, results_with,
}

pub data Folder {
  // The phrases that name the folder, best first. Each is a list of words.
  phrases: List<List<Text>>,

  // The results that contain any of those phrases, by their positions, in ascending order.
  members: List<Size>,

  // Each member adds the weight of the first of the phrases that it contains.
  score: Int,
}

// A folder, and for each of its phrases, that phrase's position in the list of all shared phrases.
pub data Draft { folder: Folder, ranks: List<Size> }

// Returns the folder's best phrase, with a space between its words.
pub fn Folder.label(self) -> Text {
  // This is proved of the folders that `group` returns.
  require @phrases.size > 0

  // No word is cut or changed, so what `group` claims of phrases holds for labels too.
  claim result == @phrases[0].join(" ")
  claim every word in @phrases[0] { result.contains(word) }

  @phrases[0].join(" ")
}

// `results` is what the corpus was made from, and `phrases` is what the cluster's ranks refer to.
pub fn from_cluster(
  cluster: Cluster,
  phrases: [Phrase],
  corpus: Corpus,
  results: [SearchResult],
) -> Draft {
  // Requiring `stands_for` here would stop an importer from proving `must not panic`, since it
  // calls `unicode.name_key`. So the claims that need it have it as a condition.
  proved require corpus.has_shape_of(results)
    and every phrase in phrases { phrase.is_sound(corpus) }
  proved require cluster.is_sound(phrases)
  claim result.folder.members == cluster.members.items()
  claim result.is_well_formed(phrases)
  claim result.ranks.first() == cluster.ranks[0]
    and every rank in result.ranks { cluster.ranks.has(rank) }
  claim if corpus.stands_for(results) { result.agrees_with(phrases, corpus, results) }

  var names = List<List<Text>>(), score = 0, members = BitSet.new(), used_words = Set<TermId>()
  var listed = List<Size>()
  ranks = cluster.ranks.sorted()

  // No result adds to the score twice, so the score can't overflow.
  spec var scored = List<Size>()
  for done, rank in ranks {
    invariant 0 <= score <= max_weight * scored.size
    invariant scored.all_distinct(member => member)
      and every member in scored { members.has(member) }
    invariant every earlier in ranks[..done] {
      earlier < phrases.size and every owner in phrases[earlier].owners { members.has(owner) }
    }

    invariant every member: Int {
      if members.has(member) { cluster.members.has(member) }
    }

    invariant listed.size == names.size and every at in listed { at < phrases.size }
    invariant every member: Int {
      if members.has(member) { has_place(member, listed, phrases) }
    }

    invariant listed.is_empty() or listed[0] == ranks[0]
    invariant names.size > 0 or (done == 0 and used_words.is_empty())
    invariant every member: Int {
      if corpus.stands_for(results) and members.has(member) {
        0 <= member < results.size and contains_any(results[member], names, corpus.families)
      }
    }

    invariant every position, item in results {
      if corpus.stands_for(results) and contains_any(item, names, corpus.families) {
        members.has(position)
      }
    }

    // Each name is found just where its phrase is.
    invariant every i, at in listed {
      if corpus.stands_for(results) {
        is_name_of(names[i], phrases[at], results, corpus.families)
          and results_with(names[i], results, corpus.families) == phrases[at].owners
      }
    }

    phrase = phrases[rank]
    new_members = phrase.owners.count(owner => not members.has(owner))
    content = phrase.words.filter(word => corpus.role(word) == :content)

    // After "sandhill crane migration", the phrase "migration" is only worth listing if it adds a
    // member.
    if new_members == 0 and content.any(word => used_words.has(word)) { continue }

    name = usual_spelling(phrase, results)
    proof {
      if corpus.stands_for(results) {
        spelling_names_phrase(name, phrase, corpus, results)
        owners_are_results_with(name, phrase.owners, results, corpus.families)
      }
    }

    names.push(name)
    listed.push(rank)
    spec scored = scored + phrase.owners.filter(owner => not members.has(owner))
    proof pigeonhole_in_range(scored, member => member, 0, results.size)
    score += phrase.weight * new_members
    members.add_all(BitSet.of(phrase.owners))
    used_words.extend(content)
  }

  folder = Folder { phrases: names, members: members.list(), score }
  prove every member: Int { members.has(member) == cluster.members.has(member) }
  proof same_members_sorted(folder.members, cluster.members.items(), (a, b) => a < b)
  prove phrases[ranks[0]].owners.size <= folder.members.size by {
    pigeonhole(phrases[ranks[0]].owners, owner => owner, folder.members)
  }

  Draft { folder, ranks: listed }
}

// Returns the phrase as the results most often write it. A tie goes to the earliest spelling.
fn usual_spelling(phrase: Phrase, results: [SearchResult]) -> List<Text> {
  proved require phrase.places.size > 0
  proved require every place in phrase.places { has_room(results, place, phrase.words.size) }
  claim any place in phrase.places { is_written_at(results, place, phrase.words.size, result) }

  size = phrase.words.size
  var counts = Map<List<Text>, Int>()
  for place in phrase.places { counts.increment(spelling_at(results, place, size)) }

  usual = phrase.places.max_by(place => counts[spelling_at(results, place, size)]) else never

  spelling_at(results, usual, size)
}

fn spelling_at(results: [SearchResult], place: Place, size: Size) -> [Text] {
  proved require has_room(results, place, size)

  results[place.owner].sentences[place.sentence][place.start..place.start + size]
}

// Whether each of the folder's phrases has a rank, and each member has a place for one of those.
pub spec fn Draft.is_sound(self, phrases: [Phrase]) -> Bool {
  @ranks.size == @folder.phrases.size
    and (every rank in @ranks { rank < phrases.size })
    and every member in @folder.members { has_place(member, @ranks, phrases) }
}

// What holds of every draft, whatever its words are.
pub spec fn Draft.is_well_formed(self, phrases: [Phrase]) -> Bool {
  @is_sound(phrases)
    and @folder.score >= 0
    and @folder.phrases.size > 0
    and is_ascending(@folder.members)
    and (any phrase in phrases { phrase.owners.size <= @folder.members.size })
    and every name in @folder.phrases {
      any phrase in phrases { name.size == phrase.words.size }
    }
}

// Whether the folder's phrases are quoted from the results, and its members are those with one.
pub spec fn Draft.agrees_with(
  self,
  phrases: [Phrase],
  corpus: Corpus,
  results: [SearchResult],
) -> Bool {
  opaque

  members_fit(@folder, results, corpus.families)
    and leaves_none_out(@folder, results, corpus.families)
    and @is_named(phrases, results, corpus.families)
    and (every i, rank in @ranks {
      results_with(@folder.phrases[i], results, corpus.families) == phrases[rank].owners
    })
    and every name in @folder.phrases { is_quoted(name, results) and has_content(name, corpus) }
}

pub spec fn Draft.is_coherent(self, phrases: [Phrase], percent: Int) -> Bool {
  clusters.are_like_first(@ranks, @folder.members, phrases, percent)
}

pub spec fn folders_of(drafts: [Draft]) -> [Folder] { drafts.map(draft => draft.folder) }

pub spec fn Draft.is_named(
  self,
  phrases: [Phrase],
  results: [SearchResult],
  families: [List<Text>],
) -> Bool {
  @ranks.size == @folder.phrases.size and every i, rank in @ranks {
    rank < phrases.size and is_name_of(@folder.phrases[i], phrases[rank], results, families)
  }
}

// Whether the phrase's places are just those where the results have these words, in some form.
pub spec fn is_name_of(
  name: [Text],
  phrase: Phrase,
  results: [SearchResult],
  families: [List<Text>],
) -> Bool {
  opaque

  every place: Place {
    phrase.places.has(place)
      == (place.owner < results.size
        and begins_at(results[place.owner], place.sentence, place.start, name, families))
  }
}

pub spec fn has_place(member: Int, ranks: [Size], phrases: [Phrase]) -> Bool {
  any rank in ranks {
    rank < phrases.size and any place in phrases[rank].places { place.owner == member }
  }
}

// Whether one of these words is a spelling of a content word.
pub spec fn has_content(name: [Text], corpus: Corpus) -> Bool {
  any word in name {
    any term in corpus.terms {
      term.role == :content and term.key == key_of(word, corpus.families)
    }
  }
}

spec fn has_room(results: [SearchResult], place: Place, size: Int) -> Bool {
  place.owner < results.size
    and place.sentence < results[place.owner].sentences.size
    and 0 <= size <= results[place.owner].sentences[place.sentence].size - place.start
}

spec fn is_written_at(results: [SearchResult], place: Place, size: Int, name: [Text]) -> Bool {
  has_room(results, place, size)
    and name == results[place.owner].sentences[place.sentence][place.start..place.start + size]
}

pub proof fn coherent_label_fits(
  draft: Draft,
  phrases: [Phrase],
  corpus: Corpus,
  results: [SearchResult],
  percent: Int,
) {
  require draft.agrees_with(phrases, corpus, results), draft.is_coherent(phrases, percent)
  claim label_fits(draft.folder, results, corpus.families, percent)
}

proof fn owners_are_results_with(
  name: [Text],
  owners: [Size],
  results: [SearchResult],
  families: [List<Text>],
) {
  require is_ascending(owners)
  require every owner in owners {
    owner < results.size and contains(results[owner], name, families)
  }

  require every position, item in results {
    if contains(item, name, families) { owners.has(position) }
  }

  claim results_with(name, results, families) == owners

  same_members_sorted(results_with(name, results, families), owners, (a, b) => a < b)
}

// The phrase has the same terms at all of its places, so the words at any one of them match the
// rest.
proof fn spelling_names_phrase(
  name: [Text],
  phrase: Phrase,
  corpus: Corpus,
  results: [SearchResult],
) {
  require corpus.stands_for(results) and phrase.is_sound(corpus)
  require any place in phrase.places { is_written_at(results, place, phrase.words.size, name) }
  claim is_quoted(name, results) and has_content(name, corpus)
  claim is_name_of(name, phrase, results, corpus.families)
  claim every owner in phrase.owners {
    owner < results.size and contains(results[owner], name, corpus.families)
  }

  claim every position, item in results {
    if contains(item, name, corpus.families) { phrase.owners.has(position) }
  }

  source = phrase.places.first_where(
    place => is_written_at(results, place, phrase.words.size, name)
  ) else return

  prove every place: Place {
    if place.owner < results.size
        and begins_at(results[place.owner], place.sentence, place.start, name, corpus.families) {
      phrase.places.has(place)
    }
  } by {
    match_has_same_terms(name, phrase.words, source, place, corpus, results)
  }

  prove every place in phrase.places {
    place.owner < results.size
      and begins_at(results[place.owner], place.sentence, place.start, name, corpus.families)
  } by {
    same_terms_match(name, phrase.words, source, place, corpus, results)
  }

  prove every place in phrase.places {
    place.owner < results.size and contains(results[place.owner], name, corpus.families)
  } by {
    same_terms_match(name, phrase.words, source, place, corpus, results)
  }

  prove every position, item in results {
    if contains(item, name, corpus.families) { phrase.owners.has(position) }
  } by {
    prove every sentence, words in item.sentences {
      every start in 0..words.size {
        if matches_at(words, start, name, corpus.families) { phrase.owners.has(position) }
      }
    } by {
      match_has_same_terms(
        name,
        phrase.words,
        source,
        Place { owner: position, sentence, start },
        corpus,
        results,
      )
    }
  }
}

// Each key has one term, so words that match the name have been given the same terms as it has.
proof fn match_has_same_terms(
  name: [Text],
  words: [TermId],
  source: Place,
  place: Place,
  corpus: Corpus,
  results: [SearchResult],
) {
  require corpus.stands_for(results), is_written_at(results, source, words.size, name)
  require phrases.is_at(corpus, words, source)
  require place.owner < results.size, place.sentence < results[place.owner].sentences.size
  require matches_at(
    results[place.owner].sentences[place.sentence],
    place.start,
    name,
    corpus.families,
  )
  claim phrases.is_at(corpus, words, place)
}

proof fn same_terms_match(
  name: [Text],
  words: [TermId],
  source: Place,
  place: Place,
  corpus: Corpus,
  results: [SearchResult],
) {
  require corpus.stands_for(results),
    words.size > 0,
    is_written_at(results, source, words.size, name)
  require phrases.is_at(corpus, words, source), phrases.is_at(corpus, words, place)
  claim place.owner < results.size and contains(results[place.owner], name, corpus.families)
  claim begins_at(results[place.owner], place.sentence, place.start, name, corpus.families)

  match_is_contained(results[place.owner], place.sentence, place.start, name, corpus.families)
}

proof fn match_is_contained(
  item: SearchResult,
  sentence: Size,
  start: Size,
  name: [Text],
  families: [List<Text>],
) {
  require sentence < item.sentences.size, name.size > 0
  require matches_at(item.sentences[sentence], start, name, families)
  claim contains(item, name, families)
}
