// Turns a cluster into a folder that a person can read.

import bitset { BitSet }

import ./clusters { Cluster }
import ./corpus { Corpus, SearchResult, TermId }
import ./phrases { Phrase, max_weight }
import ./rules {
  contains_any, is_ascending, is_quoted, label_fits, leaves_none_out, members_fit, results_with,
}
import ./spellings

pub data Folder {
  // The phrases that name the folder, best first. Each is a list of words.
  phrases: List<List<Text>>,

  // The results that contain any of those phrases, by their positions, in ascending order.
  members: List<Size>,

  // Each member adds the weight of the first of the phrases that it contains.
  score: Int,
}

// A folder, and for each of its phrases, that phrase's position in the list of all shared phrases.
pub data Draft { folder: Folder, ranks: List<Size> }

// Returns the folder's best phrase, with a space between its words.
pub fn Folder.label(self) -> Text {
  // This is proved of the folders that `group` returns.
  require @phrases.size > 0

  // No word is cut or changed, so what `group` claims of phrases holds for labels too.
  claim result == @phrases[0].join(" ")
  claim every word in @phrases[0] { result.contains(word) }

  @phrases[0].join(" ")
}

// `results` is what the corpus was made from, and `phrases` is what the cluster's ranks refer to.
pub fn from_cluster(
  cluster: Cluster,
  phrases: [Phrase],
  corpus: Corpus,
  results: [SearchResult],
) -> Draft {
  // Requiring `stands_for` here would stop an importer from proving `must not panic`, since it
  // calls `unicode.name_key`. So the claims that need it have it as a condition.
  proved require corpus.has_shape_of(results)
    and every phrase in phrases { phrase.is_sound(corpus) }
  proved require cluster.is_sound(phrases)
  claim result.folder.members == cluster.members.items()
  claim result.is_well_formed(phrases)
  claim result.ranks.first() == cluster.ranks[0]
    and every rank in result.ranks { cluster.ranks.has(rank) }
  claim if corpus.stands_for(results) { result.agrees_with(phrases, corpus, results) }

  var names = List<List<Text>>(), score = 0, members = BitSet.new(), used_words = Set<TermId>()
  var listed = List<Size>()
  ranks = cluster.ranks.sorted()

  // No result adds to the score twice, so the score can't overflow.
  spec var scored = List<Size>()
  for done, rank in ranks {
    invariant 0 <= score <= max_weight * scored.size
    invariant scored.all_distinct(member => member)
      and every member in scored { members.has(member) }
    invariant every earlier in ranks[..done] {
      earlier < phrases.size and every owner in phrases[earlier].owners { members.has(owner) }
    }

    invariant every member: Int {
      if members.has(member) { cluster.members.has(member) }
    }

    invariant listed.size == names.size and every at in listed { at < phrases.size }
    invariant every member: Int {
      if members.has(member) { has_place(member, listed, phrases) }
    }

    invariant listed.is_empty() or listed[0] == ranks[0]
    invariant names.size > 0 or (done == 0 and used_words.is_empty())
    invariant every member: Int {
      if corpus.stands_for(results) and members.has(member) {
        0 <= member < results.size and contains_any(results[member], names, corpus.families)
      }
    }

    invariant every position, item in results {
      if corpus.stands_for(results) and contains_any(item, names, corpus.families) {
        members.has(position)
      }
    }

    // Each name is found just where its phrase is.
    invariant every i, at in listed {
      if corpus.stands_for(results) {
        spellings.is_name_of(names[i], phrases[at], results, corpus.families)
          and results_with(names[i], results, corpus.families) == phrases[at].owners
      }
    }

    phrase = phrases[rank]
    new_members = phrase.owners.count(owner => not members.has(owner))
    content = phrase.words.filter(word => corpus.role(word) == :content)

    // After "sandhill crane migration", the phrase "migration" is only worth listing if it adds a
    // member.
    if new_members == 0 and content.any(word => used_words.has(word)) { continue }

    name = spellings.usual_spelling(phrase, results)
    proof {
      if corpus.stands_for(results) {
        spellings.spelling_names_phrase(name, phrase, corpus, results)
        spellings.owners_are_results_with(name, phrase.owners, results, corpus.families)
      }
    }

    names.push(name)
    listed.push(rank)
    spec scored = scored + phrase.owners.filter(owner => not members.has(owner))
    proof pigeonhole_in_range(scored, member => member, 0, results.size)
    score += phrase.weight * new_members
    members.add_all(BitSet.of(phrase.owners))
    used_words.extend(content)
  }

  folder = Folder { phrases: names, members: members.list(), score }
  prove every member: Int { members.has(member) == cluster.members.has(member) }
  proof same_members_sorted(folder.members, cluster.members.items(), (a, b) => a < b)
  prove phrases[ranks[0]].owners.size <= folder.members.size by {
    pigeonhole(phrases[ranks[0]].owners, owner => owner, folder.members)
  }

  Draft { folder, ranks: listed }
}

// Whether each of the folder's phrases has a rank, and each member has a place for one of those.
pub spec fn Draft.is_sound(self, phrases: [Phrase]) -> Bool {
  @ranks.size == @folder.phrases.size
    and (every rank in @ranks { rank < phrases.size })
    and every member in @folder.members { has_place(member, @ranks, phrases) }
}

// What holds of every draft, whatever its words are.
pub spec fn Draft.is_well_formed(self, phrases: [Phrase]) -> Bool {
  @is_sound(phrases)
    and @folder.score >= 0
    and @folder.phrases.size > 0
    and is_ascending(@folder.members)
    and (any phrase in phrases { phrase.owners.size <= @folder.members.size })
    and every name in @folder.phrases {
      any phrase in phrases { name.size == phrase.words.size }
    }
}

// Whether the folder's phrases are quoted from the results, and its members are those with one.
pub spec fn Draft.agrees_with(
  self,
  phrases: [Phrase],
  corpus: Corpus,
  results: [SearchResult],
) -> Bool {
  opaque

  members_fit(@folder, results, corpus.families)
    and leaves_none_out(@folder, results, corpus.families)
    and @is_named(phrases, results, corpus.families)
    and (every i, rank in @ranks {
      results_with(@folder.phrases[i], results, corpus.families) == phrases[rank].owners
    })
    and every name in @folder.phrases {
      is_quoted(name, results) and spellings.has_content(name, corpus)
    }
}

pub spec fn Draft.is_coherent(self, phrases: [Phrase], percent: Int) -> Bool {
  clusters.are_like_first(@ranks, @folder.members, phrases, percent)
}

pub spec fn folders_of(drafts: [Draft]) -> [Folder] { drafts.map(draft => draft.folder) }

pub spec fn Draft.is_named(
  self,
  phrases: [Phrase],
  results: [SearchResult],
  families: [List<Text>],
) -> Bool {
  @ranks.size == @folder.phrases.size and every i, rank in @ranks {
    rank < phrases.size
      and spellings.is_name_of(@folder.phrases[i], phrases[rank], results, families)
  }
}

pub spec fn has_place(member: Int, ranks: [Size], phrases: [Phrase]) -> Bool {
  any rank in ranks {
    rank < phrases.size and any place in phrases[rank].places { place.owner == member }
  }
}

pub proof fn coherent_label_fits(
  draft: Draft,
  phrases: [Phrase],
  corpus: Corpus,
  results: [SearchResult],
  percent: Int,
) {
  require draft.agrees_with(phrases, corpus, results), draft.is_coherent(phrases, percent)
  claim label_fits(draft.folder, results, corpus.families, percent)
}
