// Turns a cluster into a folder that a person can read.

import bitset { BitSet }

import ./clusters { Cluster }
import ./corpus { Corpus, Place, SearchResult, TermId }
import ./phrases { Phrase }

pub data Folder {
  // The phrases that name the folder, best first. Each is a list of words.
  phrases: List<List<Text>>,

  // The results that contain any of those phrases, by their positions, in ascending order.
  members: List<Size>,

  // Each member adds the weight of the first of the phrases that it contains.
  score: Int,
}

// Returns the folder's best phrase, with a space between its words.
pub fn Folder.label(self) -> Text { @phrases[0].join(" ") }

// `results` is what the corpus was made from, and `phrases` is what the cluster's ranks refer to.
pub fn from_cluster(
  cluster: Cluster,
  phrases: [Phrase],
  corpus: Corpus,
  results: [SearchResult],
) -> Folder {
  var names = List<List<Text>>(), score = 0, members = BitSet.new(), used_words = Set<TermId>()
  for rank in cluster.ranks.sorted() {
    phrase = phrases[rank]
    new_members = phrase.owners.count(owner => not members.has(owner))
    content = phrase.words.filter(word => corpus.role(word) == :content)

    // After "sandhill crane migration", the phrase "migration" is only worth listing if some member
    // is there because of it.
    if new_members == 0 and content.any(word => used_words.has(word)) { continue }

    names.push(usual_spelling(phrase, results))
    score += phrase.weight * new_members
    members.add_all(BitSet.of(phrase.owners))
    used_words.extend(content)
  }

  Folder { phrases: names, members: members.list(), score }
}

// Returns the phrase as the results most often write it. A tie goes to the earliest spelling.
fn usual_spelling(phrase: Phrase, results: [SearchResult]) -> List<Text> {
  size = phrase.words.size
  var counts = Map<List<Text>, Int>()
  for place in phrase.places { counts.increment(spelling_at(results, place, size)) }

  usual = phrase.places.max_by(place => counts[spelling_at(results, place, size)])
    else panic("a phrase occurs somewhere")

  spelling_at(results, usual, size)
}

fn spelling_at(results: [SearchResult], place: Place, size: Size) -> [Text] {
  results[place.owner].sentences[place.sentence][place.start..place.start + size]
}
