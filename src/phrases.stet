// Turns the suffix tree's nodes into phrases that could label a folder, and scores them.

import ./corpus { Corpus, Place, Role, TermId }
import ./rules { is_ascending, lists }
import ./suffix_tree { Node }

// Three content words. Were there no ceiling, a paragraph that two results copied from each other
// would outrank a topic that many of them share.
const max_weight = 6

pub type Weight = Int where 0 <= it <= max_weight

// `owners` lists the results that contain the phrase, and `places` says where.
pub data Phrase { words: List<TermId>, weight: Weight, owners: List<Size>, places: List<Place> }

// Length times reach.
pub fn Phrase.score(self) -> Int { @weight * @owners.size }

// Returns the phrases that are fit to be labels, best first. Of two with the same score, the longer
// comes first, and then the one that the results mention first.
pub fn ranked(corpus: Corpus, nodes: [Node]) -> List<Phrase> {
  proved require every node in nodes { node.is_sound(corpus) and node.places.size > 0 }
  claim every phrase in result { phrase.is_sound(corpus) }
  claim every phrase in result {
    any node in nodes { phrase.is_from(node) }
  }

  claim if (any node in nodes { begins_with_content(corpus, node) }) { result.size > 0 }

  var phrases = nodes.filter_map(node => phrase_of(corpus, node))
  phrases.sort_by(phrase => {
    first = phrase.places[0]
    (-phrase.score(), -phrase.words.size, first.owner, first.sentence, first.start)
  })

  phrases
}

// Gathers the ranks of the wanted phrases into a list for each set of results that they're in, up
// to `limit` lists. Each list has its best phrase first, and the lists are in order of those.
pub fn by_results(
  phrases: [Phrase],
  is_wanted: pure fn(Phrase) -> Bool,
  limit: Size,
) -> List<List<Size>> {
  claim every ranks in result { have_same_owners(ranks, phrases) }

  // A wanted phrase is only left out if the limit is reached.
  claim limit <= result.size < phrases.size or every phrase in phrases {
    if is_wanted(phrase) {
      any ranks in result { phrases[ranks[0]].owners == phrase.owners }
    }
  }

  var gathered = List<List<Size>>(), positions = Map<List<Size>, Size>()
  for rank, phrase in phrases {
    invariant every ranks in gathered { have_same_owners(ranks, phrases) and ranks[0] < rank }
    invariant every owners, at in positions {
      at < gathered.size and phrases[gathered[at][0]].owners == owners
    }

    invariant gathered.size <= rank
    invariant limit <= gathered.size < rank or every earlier in phrases[..rank] {
      if is_wanted(earlier) { positions.has(earlier.owners) }
    }

    if not is_wanted(phrase) { continue }

    if positions.get(phrase.owners) is some(at) {
      gathered[at].push(rank)
    } else if gathered.size < limit {
      positions[phrase.owners] = gathered.size
      gathered.push([rank])
    }
  }

  gathered
}

// Returns the node's phrase without any filler at its end, unless no content word is left.
fn phrase_of(corpus: Corpus, node: Node) -> Phrase? {
  proved require node.is_sound(corpus) and node.places.size > 0
  claim if result is some(phrase) { phrase.is_sound(corpus) and phrase.is_from(node) }
  claim if begins_with_content(corpus, node) { result is not none }

  path = corpus.suffix(node.places[0])[..node.depth]
  last = try path.find_last_where(word => corpus.role(word) != :filler)

  // If the whole edge is filler, what's left belongs to a node above, and occurs in more places.
  if last < node.parent_depth { return none }

  words = path[..last + 1]
  if not words.any(word => corpus.role(word) == :content) { return none }

  Phrase {
    words,
    weight: min(words.sum(word => points(corpus.role(word))), max_weight),
    owners: suffix_tree.owners(node.places),
    places: node.places,
  }
}

// A query word counts for a little, since "paper crane" is a better label than "paper".
table points(role: Role) -> Size {
  :filler  => 0
  :query   => 1
  :content => 2
}

// Whether the phrase has a content word, is at each of its places and nowhere else, and so is in
// just its owners.
pub spec fn Phrase.is_sound(self, corpus: Corpus) -> Bool {
  (every id in @words { id < corpus.terms.size })
    and (any id in @words { corpus.terms[id].role == :content })
    and (every place in @places { is_at(corpus, @words, place) })
    and (every place: Place {
      if is_at(corpus, @words, place) { @places.has(place) and @owners.has(place.owner) }
    })
    and @places.size > 0
    and suffix_tree.is_in_order(@places)
    and is_ascending(@owners)
    and (every owner in @owners {
      any place in @places { place.owner == owner }
    })
}

pub spec fn Phrase.is_from(self, node: Node) -> Bool {
  @words.size <= node.depth
    and @places == node.places
    and @owners == suffix_tree.owners(node.places)
}

// Whether the phrases at these ranks are in exactly the same results, and the best comes first.
pub spec fn have_same_owners(ranks: [Size], phrases: [Phrase]) -> Bool {
  ranks.size > 0 and every rank in ranks {
    ranks[0] <= rank < phrases.size and phrases[rank].owners == phrases[ranks[0]].owners
  }
}

// Whether a result contains the phrase at one of these ranks.
pub spec fn is_owner(position: Int, ranks: [Size], phrases: [Phrase]) -> Bool {
  any rank in ranks {
    rank < phrases.size and lists(phrases[rank].owners, position)
  }
}

// Whether the phrase at one of these ranks has a place in this member.
pub spec fn has_place(member: Int, ranks: [Size], phrases: [Phrase]) -> Bool {
  any rank in ranks {
    rank < phrases.size and any place in phrases[rank].places { place.owner == member }
  }
}

pub spec fn is_at(corpus: Corpus, words: [TermId], place: Place) -> Bool {
  corpus.has_room(place, words.size)
    and every offset in 0..words.size { corpus.word_at(place, offset) == words[offset] }
}

// Whether the node hangs from the root, by a content word.
pub spec fn begins_with_content(corpus: Corpus, node: Node) -> Bool {
  if node.parent_depth > 0 or node.depth == 0 or node.places.is_empty() { return false }

  word = corpus.word_at(node.places[0], 0)
  0 <= word < corpus.terms.size and corpus.terms[word].role == :content
}
