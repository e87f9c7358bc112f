// Turns a cluster into a folder that a person can read.

import bitset { BitSet }

import ./clusters { Cluster }
import ./corpus { Corpus, SearchResult, TermId }
import ./phrases { Phrase, Weight, has_place, is_owner }
import ./rules { is_ascending, label_fits, leaves_none_out, lists, members_fit, share_most }
import ./spellings { is_spelling_of, is_true_name, usual_spelling }

pub data Folder {
  // The phrases that name the folder, best first. Each is a list of words.
  phrases: List<List<Text>>,

  // The results that contain any of those phrases, by their positions, in ascending order.
  members: List<Size>,

  // Each member adds the weight of the first of the phrases that it contains.
  score: Int,
}

// A folder, and for each of its phrases, that phrase's position in the list of all shared phrases.
pub data Draft { folder: Folder, ranks: List<Size> }

// Returns the folder's best phrase, with a space between its words.
pub fn Folder.label(self) -> Text {
  // This is proved of the folders that `group` returns.
  require @phrases.size > 0

  // No word is cut or changed, so what `group` claims of phrases holds for labels too.
  claim result == @phrases[0].join(" ")
  claim every word in @phrases[0] { result.contains(word) }

  @phrases[0].join(" ")
}

// `results` is what the corpus was made from, and `phrases` is what the cluster's ranks refer to.
pub fn from_cluster(
  cluster: Cluster,
  phrases: [Phrase],
  corpus: Corpus,
  results: [SearchResult],
) -> Draft {
  // Requiring `stands_for` here would stop an importer from proving `must not panic`, since it
  // calls `unicode.name_key`. So what follows from that is left to `drafts_fit_the_text`.
  proved require corpus.has_shape_of(results)
    and every phrase in phrases { phrase.is_sound(corpus) }
  proved require cluster.is_made_of(phrases)
  claim result.is_made_of(phrases, results) and result.folder.members == cluster.members.items()
  claim every percent: Int {
    if cluster.is_like_its_label(percent) { result.is_like_its_label(phrases, percent) }
  }

  all = cluster.ranks()
  proof clusters.ranks_describe_cluster(cluster, all, phrases)
  ranks = worth_listing(all, phrases, corpus)
  folder = Folder {
    phrases: ranks.map(rank => usual_spelling(phrases[rank], results)),
    members: cluster.members.list(),
    score: score_of(ranks, phrases),
  }

  proof owners_as_members(folder.members, ranks, phrases, corpus)
  Draft { folder, ranks }
}

// Leaves out each phrase that repeats a content word of a better one, unless it adds a member. So
// after "sandhill crane migration", "migration" is only listed if some result has just that.
fn worth_listing(ranks: [Size], phrases: [Phrase], corpus: Corpus) -> List<Size> {
  proved require every rank in ranks { rank < phrases.size and phrases[rank].is_sound(corpus) }
  claim result.first() == ranks.first() and every rank in result { ranks.has(rank) }
  claim every position: Int {
    is_owner(position, result, phrases) == is_owner(position, ranks, phrases)
  }

  var listed = List<Size>(), members = BitSet.new(), used_words = Set<TermId>()
  for done, rank in ranks {
    invariant listed.first() == ranks[..done].first() and (done > 0 or used_words.is_empty())
    invariant every position: Int {
      members.has(position) == is_owner(position, listed, phrases)
        and members.has(position) == is_owner(position, ranks[..done], phrases)
    }

    phrase = phrases[rank]
    content = phrase.words.filter(word => corpus.role(word) == :content)
    adds_member = phrase.owners.any(owner => not members.has(owner))
    if not adds_member and content.any(word => used_words.has(word)) { continue }

    listed.push(rank)
    members.add_all(BitSet.of(phrase.owners))
    used_words.extend(content)
  }

  listed
}

// Adds up, for each member, the weight of the first of these phrases that it contains.
fn score_of(ranks: [Size], phrases: [Phrase]) -> Int {
  proved require every rank in ranks { rank < phrases.size }
  claim result >= 0

  var weights = List<Weight>(), counted = BitSet.new()
  for rank in ranks {
    for owner in phrases[rank].owners {
      if counted.add(owner) { weights.push(phrases[rank].weight) }
    }
  }

  weights.sum()
}

pub spec fn folders_of(drafts: [Draft]) -> [Folder] { drafts.map(draft => draft.folder) }

// Whether the folder has a spelling of the phrase at each of the draft's ranks, and its members are
// those phrases' owners. This says how a draft is put together, and doesn't compare any words.
pub spec fn Draft.is_made_of(self, phrases: [Phrase], results: [SearchResult]) -> Bool {
  0 < @ranks.size == @folder.phrases.size
    and (every i, rank in @ranks {
      rank < phrases.size and is_spelling_of(@folder.phrases[i], phrases[rank], results)
    })
    and (every position: Int {
      lists(@folder.members, position) == is_owner(position, @ranks, phrases)
    })
    and (every member in @folder.members { has_place(member, @ranks, phrases) })
    and is_ascending(@folder.members)
    and 0 < phrases[@ranks[0]].owners.size <= @folder.members.size
    and @folder.score >= 0
}

// Whether a search of the text for the folder's words would find just its phrases' places, and so
// just its members. This follows from `is_made_of`, by the lemma below.
pub spec fn Draft.fits_the_text(
  self,
  phrases: [Phrase],
  results: [SearchResult],
  query: [Text],
  filler: [Text],
  families: [List<Text>],
) -> Bool {
  members_fit(@folder, results, families)
    and leaves_none_out(@folder, results, families)
    and @ranks.size == @folder.phrases.size
    and every i, rank in @ranks {
      rank < phrases.size
        and is_true_name(@folder.phrases[i], phrases[rank], results, query, filler, families)
    }
}

// Whether the folder, and each of its phrases, covers mostly the same results as its label. This
// comes from how its cluster was merged, and follows from neither of the others.
pub spec fn Draft.is_like_its_label(self, phrases: [Phrase], percent: Int) -> Bool {
  if @ranks.is_empty() or @ranks[0] >= phrases.size { return false }

  labeled = phrases[@ranks[0]].owners
  share_most(@folder.members, labeled, percent) and every rank in @ranks {
    rank < phrases.size and share_most(phrases[rank].owners, labeled, percent)
  }
}

// If the members are these phrases' owners, each has a place, and none of the label's is missing.
proof fn owners_as_members(members: [Size], ranks: [Size], phrases: [Phrase], corpus: Corpus) {
  require ranks.size > 0
  require every rank in ranks { rank < phrases.size and phrases[rank].is_sound(corpus) }
  require every position: Int {
    lists(members, position) == is_owner(position, ranks, phrases)
  }

  claim every member in members { has_place(member, ranks, phrases) }
  claim 0 < phrases[ranks[0]].owners.size <= members.size

  label = phrases[ranks[0]]
  prove label.owners.has(label.places[0].owner)
  prove every owner in label.owners { is_owner(owner, ranks, phrases) }
  pigeonhole(label.owners, owner => owner, members)
}

pub proof fn drafts_fit_the_text(
  drafts: [Draft],
  phrases: [Phrase],
  corpus: Corpus,
  results: [SearchResult],
  query: [Text],
  filler: [Text],
  percent: Int,
) {
  require corpus.stands_for(results), corpus.has_roles_from(query, filler)
  require every draft in drafts {
    draft.is_made_of(phrases, results) and draft.is_like_its_label(phrases, percent)
  }

  require every phrase in phrases { phrase.is_sound(corpus) }
  claim every draft in drafts {
    draft.fits_the_text(phrases, results, query, filler, corpus.families)
      and label_fits(draft.folder, results, corpus.families, percent)
  } by {
    draft_fits_the_text(draft, phrases, corpus, results, query, filler, percent)
  }
}

proof fn draft_fits_the_text(
  draft: Draft,
  phrases: [Phrase],
  corpus: Corpus,
  results: [SearchResult],
  query: [Text],
  filler: [Text],
  percent: Int,
) {
  require corpus.stands_for(results), corpus.has_roles_from(query, filler)
  require draft.is_made_of(phrases, results), every phrase in phrases { phrase.is_sound(corpus) }
  require draft.is_like_its_label(phrases, percent)
  claim draft.fits_the_text(phrases, results, query, filler, corpus.families)
  claim label_fits(draft.folder, results, corpus.families, percent)

  prove every i, rank in draft.ranks {
    is_true_name(draft.folder.phrases[i], phrases[rank], results, query, filler, corpus.families)
  } by {
    spellings.spelling_is_true_name(
      draft.folder.phrases[i],
      phrases[rank],
      corpus,
      results,
      query,
      filler,
    )
  }
}
