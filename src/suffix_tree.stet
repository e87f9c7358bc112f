// A suffix tree of words, over every sentence of every result.
//
// It's built from the top down, by dividing each node's suffixes by their next word. That way the
// parts which can't give a label are never built: suffixes that begin with filler, branches that
// too few results share, and whatever lies deeper than the longest label. The work is at most the
// number of words times that depth.

import ./corpus { Corpus, Place, TermId }
import ./rules { is_ascending }

pub data Limits { max_words: Size, min_results: Size }

// The path from the root to a node spells a phrase of `depth` words, of which the node's own edge
// has those after `parent_depth`. `places` says where the phrase occurs, in the order of the text.
pub data Node { parent_depth: Size, depth: Size, places: List<Place> }

// Returns the tree's nodes without its root, each after its parent.
pub fn build(corpus: Corpus, limits: Limits) -> List<Node> {
  claim every node in result { node.is_sound(corpus) and node.is_within(limits) }

  // Any word that enough results share begins a branch, unless it's filler.
  claim every word: TermId {
    if limits.max_words > 0 and is_shared(corpus, word, limits.min_results) {
      has_branch(corpus, result, 0, word)
    }
  }

  root = Node { parent_depth: 0, depth: 0, places: starting_places(corpus) }
  var nodes = List<Node>(), level = children(corpus, root, limits)
  spec top = level

  for done in 0..limits.max_words {
    invariant if done == 0 { nodes.is_empty() and level == top } else { top.is_prefix_of(nodes) }
    invariant every node in level { node.depth > done }
    invariant every node in level { node.is_sound(corpus) and node.is_within(limits) }

    if level.is_empty() { break }

    below = level.flat_map(node => children(corpus, node, limits))
    nodes.append(level)
    level = below
  }

  // Each level is at least a word deeper than the last, so the loop's limit cuts none off.
  prove level.is_empty()

  nodes
}

// Returns the results that these places are in, once each. The places have to be in order.
pub fn owners(places: [Place]) -> List<Size> {
  claim every owner in result {
    any place in places { place.owner == owner }
  }

  claim every place in places { result.has(place.owner) }
  claim if is_in_order(places) { is_ascending(result) }

  var found = List<Size>()
  for place in places {
    if found.last() != place.owner { found.push(place.owner) }
  }

  found
}

fn starting_places(corpus: Corpus) -> List<Place> {
  claim every place: Place { result.has(place) == can_start(corpus, place) }
  claim is_in_order(result)

  var places = List<Place>()
  for owner, sentences in corpus.results {
    invariant are_starts_before(corpus, places, owner, 0, 0)

    for sentence, words in sentences {
      for start, word in words {
        invariant are_starts_before(corpus, places, owner, sentence, start)

        if corpus.role(word) != :filler { places.push(Place { owner, sentence, start }) }
      }
    }
  }

  places
}

fn children(corpus: Corpus, parent: Node, limits: Limits) -> List<Node> {
  proved require parent.is_sound(corpus)
  claim every node in result { node.is_sound(corpus) and node.is_within(limits) }
  claim every node in result { node.depth > parent.depth }
  claim every word: TermId {
    if parent.depth < limits.max_words
        and follows_often(corpus, parent.places, parent.depth, word, limits.min_results) {
      has_branch(corpus, result, parent.depth, word)
    }
  }

  if parent.depth >= limits.max_words { return [] }

  var nodes = List<Node>()
  branches = by_next_word(corpus, parent.places, parent.depth)
  proof common_words_branch(corpus, branches, parent.places, parent.depth, limits.min_results)
  for _, places in branches {
    invariant every word, branch in branches {
      if not _rest.has(word) and owners(branch).size >= limits.min_results {
        has_branch(corpus, nodes, parent.depth, word)
      }
    }

    if owners(places).size < limits.min_results { continue }

    prove are_complete(corpus, places, parent.depth + 1)
    var depth = parent.depth + 1
    while depth < limits.max_words and have_same_word(corpus, places, depth) {
      invariant agree(corpus, places, depth)

      depth += 1
    }

    nodes.push(Node { parent_depth: parent.depth, depth, places })
  }

  nodes
}

// Divides suffixes by the word that follows their first `depth`, and drops those that end there.
fn by_next_word(corpus: Corpus, places: [Place], depth: Size) -> Map<TermId, List<Place>> {
  proved require is_in_order(places) and every place in places { corpus.has_room(place, 0) }
  claim are_branches(corpus, result, places, depth)
  claim every _, branch in result { branch.size > 0 and is_in_order(branch) }
  claim are_in_branches(corpus, result, places, depth)

  var branches = Map<TermId, List<Place>>()
  for done, place in places {
    invariant are_branches(corpus, branches, places[..done], depth)
    invariant are_in_branches(corpus, branches, places[..done], depth)
    invariant every _, branch in branches { branch.size > 0 and is_in_order(branch) }

    if corpus.suffix(place).get(depth) is some(word) {
      branches.get_or_insert(word, []).push(place)
    }
  }

  branches
}

// Whether all of these suffixes go on past `depth` words, and with the same word.
fn have_same_word(corpus: Corpus, places: [Place], depth: Size) -> Bool {
  proved require places.size > 0 and every place in places { corpus.has_room(place, 0) }
  claim if result {
    every place in places {
      corpus.has_room(place, depth + 1)
        and corpus.word_at(place, depth) == corpus.word_at(places[0], depth)
    }
  }

  word = corpus.suffix(places[0]).get(depth) else return false
  places.all(place => corpus.suffix(place).get(depth) == word)
}

// Whether the node's places all have its phrase, and are in order, and every suffix that gets as
// far as the first word of its edge is among them.
pub spec fn Node.is_sound(self, corpus: Corpus) -> Bool {
  @parent_depth <= @depth
    and agree(corpus, @places, @depth)
    and is_in_order(@places)
    and are_complete(corpus, @places, @parent_depth + 1)
}

// Whether these places include every one that begins with the same `size` words as one of them.
pub spec fn are_complete(corpus: Corpus, places: [Place], size: Int) -> Bool {
  every listed in places {
    every other: Place {
      if begin_alike(corpus, listed, other, size) { places.has(other) }
    }
  }
}

pub spec fn begin_alike(corpus: Corpus, a: Place, b: Place, size: Int) -> Bool {
  corpus.has_room(a, size)
    and corpus.has_room(b, size)
    and every offset in 0..size { corpus.word_at(a, offset) == corpus.word_at(b, offset) }
}

pub spec fn Node.is_within(self, limits: Limits) -> Bool {
  @places.size > 0 and @depth <= limits.max_words and owners(@places).size >= limits.min_results
}

// Whether the places are in the order of the text, with none repeated.
pub spec fn is_in_order(places: [Place]) -> Bool {
  every j in 0..places.size {
    every i in 0..j { is_before(places[i], places[j]) }
  }
}

// Comparing tuples here would stop an importer from proving `must not panic`.
pub spec fn is_before(a: Place, b: Place) -> Bool {
  if a.owner != b.owner { return a.owner < b.owner }
  if a.sentence != b.sentence { a.sentence < b.sentence } else { a.start < b.start }
}

// Whether the same `depth` words follow each of these places, within its sentence.
pub spec fn agree(corpus: Corpus, places: [Place], depth: Int) -> Bool {
  (every place in places { corpus.has_room(place, depth) }) and every a in places {
    every b in places {
      every offset in 0..depth { corpus.word_at(a, offset) == corpus.word_at(b, offset) }
    }
  }
}

spec fn are_branches(
  corpus: Corpus,
  branches: Map<TermId, List<Place>>,
  places: [Place],
  depth: Int,
) -> Bool {
  every word, branch in branches {
    every place in branch { places.has(place) and corpus.word_at(place, depth) == word }
  }
}

// Whether each suffix that goes on past `depth` words is in the branch for its next word.
spec fn are_in_branches(
  corpus: Corpus,
  branches: Map<TermId, List<Place>>,
  places: [Place],
  depth: Int,
) -> Bool {
  every place in places {
    word = corpus.word_at(place, depth)
    word < 0 or (branches.get(word) is some(branch) and branch.has(place))
  }
}

// Whether there's a word at this place, and it isn't filler.
spec fn can_start(corpus: Corpus, place: Place) -> Bool {
  word = corpus.word_at(place, 0)
  0 <= word < corpus.terms.size and corpus.terms[word].role != :filler
}

spec fn are_starts_before(
  corpus: Corpus,
  places: [Place],
  owner: Int,
  sentence: Int,
  start: Int,
) -> Bool {
  every place: Place {
    places.has(place)
      == (can_start(corpus, place)
        and (place.owner, place.sentence, place.start) < (owner, sentence, start))
  }
}

// Whether this word isn't filler, and is in at least `count` results.
pub spec fn is_shared(corpus: Corpus, word: TermId, count: Int) -> Bool {
  word < corpus.terms.size and corpus.terms[word].role != :filler and any positions: List<Size> {
    is_ascending(positions) and positions.size >= max(count, 1) and every position in positions {
      any place: Place { place.owner == position and corpus.word_at(place, 0) == word }
    }
  }
}

// Whether this word comes `depth` words after some of these places, in at least `count` results.
spec fn follows_often(
  corpus: Corpus,
  places: [Place],
  depth: Int,
  word: TermId,
  count: Int,
) -> Bool {
  any positions: List<Size> {
    follows_in(corpus, places, depth, word, positions) and positions.size >= max(count, 1)
  }
}

spec fn follows_in(
  corpus: Corpus,
  places: [Place],
  depth: Int,
  word: TermId,
  positions: [Size],
) -> Bool {
  is_ascending(positions) and every position in positions {
    any place in places {
      place.owner == position and corpus.word_at(place, depth) == word
    }
  }
}

// Whether some node's edge begins with this word, `depth` words below the root.
pub spec fn has_branch(corpus: Corpus, nodes: [Node], depth: Int, word: TermId) -> Bool {
  any node in nodes {
    node.parent_depth == depth
      and node.depth > depth
      and node.places.size > 0
      and corpus.word_at(node.places[0], depth) == word
  }
}

proof fn common_words_branch(
  corpus: Corpus,
  branches: Map<TermId, List<Place>>,
  places: [Place],
  depth: Size,
  count: Size,
) {
  require are_in_branches(corpus, branches, places, depth)
  claim every word: TermId {
    if follows_often(corpus, places, depth, word, count) {
      branches.get(word) is some(branch) and owners(branch).size >= count
    }
  }

  prove every word: TermId {
    every positions: List<Size> {
      if follows_in(corpus, places, depth, word, positions) and positions.size > 0 {
        branches.get(word) is some(branch) and owners(branch).size >= positions.size
      }
    }
  } by {
    pigeonhole(positions, position => position, owners(branches[word]))
  }
}
