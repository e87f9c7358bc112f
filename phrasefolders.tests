import ./src/samples { folder_with, grouped, results_of, words }

const cranes = [
  "Whooping crane. A tall wading bird of the marsh",
  "Tower crane rental. Heavy lifting for construction",
  "How to fold a paper crane. Origami for beginners",
  "Sandhill crane. The wading bird of the prairie",
  "Mobile crane. Heavy lifting on wheels",
  "The paper crane. Origami in Japan",
  "Stephen Crane",
  "A wading bird in origami. Paper crane",
]

const small_words = "a for how in of on the to"

fn crane_search(options: Options = Options {}) -> Grouping {
  grouped(cranes, options, filler: small_words)
}

fn outline(grouping: Grouping) -> List<Text> {
  grouping.folders.map(folder => "{folder.label()} {folder.members}") + ["{grouping.leftovers}"]
}

test "birds, paper and machines get a folder each, and the folders overlap" {
  expect crane_search() == Grouping {
    folders: [
      Folder { phrases: [words("wading bird")], members: [0, 3, 7], score: 12 },
      Folder { phrases: [words("paper crane"), words("Origami")], members: [2, 5, 7], score: 9 },
      Folder { phrases: [words("Heavy lifting")], members: [1, 4], score: 8 },
    ],
    leftovers: [6],
  }
}

test "the members of a folder that isn't returned are left over" {
  expect outline(crane_search(Options { max_folders: 1 }))
    == ["wading bird [0, 3, 7]", "[1, 2, 4, 5, 6]"]

  expect outline(crane_search(Options { max_folders: 0 })) == ["[0, 1, 2, 3, 4, 5, 6, 7]"]
}

test "the options reach their stages" {
  expect outline(crane_search(Options { max_words: 1 }))
    == ["wading [0, 3, 7]", "paper [2, 5, 7]", "Heavy [1, 4]", "[6]"]

  expect outline(crane_search(Options { min_results: 3 }))
    == ["wading bird [0, 3, 7]", "paper crane [2, 5, 7]", "[1, 4, 6]"]

  expect outline(crane_search(Options { overlap_percent: 30 }))
    == ["wading bird [0, 2, 3, 5, 7]", "Heavy lifting [1, 4]", "[6]"]

  expect outline(crane_search(Options { max_candidates: 1 }))
    == ["wading bird [0, 3, 7]", "[1, 2, 4, 5, 6]"]
}

test "no results give no folders" {
  expect grouped([]) == Grouping { folders: [], leftovers: [] }
}

test "results with no sentences, no words or nothing in common are left over" {
  results = [SearchResult { sentences: [] }] + results_of(["", "heron", "hoist"])
  expect outline(group(results, [], [])) == ["[0, 1, 2, 3]"]
}

test "results that share only filler, query words and punctuation are left over" {
  texts = ["The Crane , of the CRANE", "the crane , of the crane"]
  expect outline(grouped(texts, filler: small_words)) == ["[0, 1]"]
}

test "a numeral such as Ⅶ or 〇 is a word, and isn't cut from a label" {
  kings = ["Henry Ⅶ", "Henry Ⅷ", "Henry Ⅶ", "Henry Ⅷ"]
  expect outline(group(results_of(kings), ["Henry"], []))
    == ["Henry Ⅶ [0, 2]", "Henry Ⅷ [1, 3]", "[]"]

  expect outline(grouped(["二 〇 二 〇", "二 〇 二 〇"])) == ["二 〇 二 〇 [0, 1]", "[]"]
}

test "the same words on both sides of a sentence boundary don't make a phrase" {
  expect outline(grouped(["heavy lifting", "heavy lifting", "heavy. lifting"], Options {
    overlap_percent: 99,
  })) == ["heavy lifting [0, 1]", "heavy [0, 1, 2]", "[]"]
}

test "a page and its copy don't outrank a topic" {
  page = "one two three four five six seven eight nine ten eleven twelve"
  expect outline(grouped([page, page] + List.filled(7, "heron"), Options { max_candidates: 2 }))
    == ["heron [2, 3, 4, 5, 6, 7, 8]", "one two three four five [0, 1]", "[]"]
}

test "a long label is shown whole, though only its last word says anything" {
  title = "crane of the crane in a marsh"
  expect outline(grouped([title, title], Options { max_words: 7 }, filler: small_words))
    == ["{title} [0, 1]", "[]"]
}

test "a name that's longer than the limit on words can lose both of its ends" {
  title = "The Red Badge of Courage by Stephen Crane"
  expect grouped([title, title], filler: "the of by").folders
    == [folder_with(["Badge of Courage by Stephen"], [0, 1], 12)]
}

test "a tie between phrases goes to the one that the results have first" {
  (first, last) = each(("heron", "hoist"), ("hoist", "heron"))
  expect grouped([first, first, last, last], Options { max_folders: 1 })
    == Grouping { folders: [folder_with([first], [0, 1], 4)], leftovers: [2, 3] }
}

test "the defaults are those that README.md gives" {
  expect Options {} == Options {
    max_folders: 10,
    max_words: 5,
    min_results: 2,
    overlap_percent: 50,
    max_candidates: 500,
  }
}

test "the largest limits that README.md gives work as no limit" {
  largest: Size = 1 << 56
  options = Options { max_folders: largest, max_words: largest, max_candidates: largest }
  expect crane_search(options) == crane_search()
}

// A pattern has to list every field, so a new one would stop such a program from building.
test "a program from before families and matches can still take each record apart" {
  Options {
    max_folders,
    max_words: _,
    min_results: _,
    overlap_percent: _,
    max_candidates: _,
  } = Options {}

  Grouping { folders: found, leftovers: rest } = crane_search(Options { max_folders })
  Folder { phrases: names, members, score } = found[0]
  expect names == [words("wading bird")] and members == [0, 3, 7] and score == 12 and rest == [6]
}

// Results 2n and 2n + 1 have the word "wn", and share nothing with any others.
fn pairs(count: Size) -> List<SearchResult> {
  List.filled_by(count * 2, index => SearchResult { sentences: [["w{index / 2}"]] })
}

test "by default there are ten folders at most" {
  expect group(pairs(11), [], []).leftovers == [20, 21]
}

test "by default the best 500 phrases are considered" {
  expect group(pairs(501), [], [], Options { max_folders: 1000 }).leftovers == [1000, 1001]
}

test "by default two folders merge if they share 51 results of 100, and not if they share 50" {
  shared = each(50, 51)
  results = results_of(
    List.filled(shared, "heron. marsh")
      + List.filled(100 - shared, "heron")
      + List.filled(100 - shared, "marsh")
  )
  sizes = group(results, [], []).folders.map(folder => folder.members.size)
  expect sizes == if shared == 51 { [149] } else { [100, 100] }
}

test "limits above the defaults are kept, and a tree with many branches loses none" {
  // The third result of each topic makes its two-word phrase a node of the tree's second level.
  topics = List.filled_by(600, index => "first{index} second{index}")
  results = topics.flat_map(topic => results_of([topic, topic, words(topic)[0]]))
  grouping = group(results, [], [], Options { max_folders: 600, max_candidates: 1200 })
  expect grouping.folders.map(folder => folder.label()) == topics
  expect grouping.leftovers == []
}

test "a long phrase is found though the tree branches at each of its words" {
  title = words("one two three four five six seven eight nine ten eleven twelve")
  beginnings = List.filled_by(title.size, last => SearchResult { sentences: [title[..last + 1]] })
  options = Options { max_words: 12, overlap_percent: 99, max_folders: 100 }
  folders = group(beginnings + results_of([title.join(" ")]), [], [], options).folders
  expect folders.filter(folder => folder.members == [11, 12]).map(folder => folder.phrases[0])
    == [title]
}

test "one more result decides the label, even among thousands" {
  texts = List.filled(2000, "heron. marsh") + List.filled(400, "heron") + List.filled(401, "marsh")
  found = grouped(texts).folders
  expect found.size == 1
  expect found[0].phrases == [words("marsh"), words("heron")]
  expect found[0].score == 2 * texts.size
}
