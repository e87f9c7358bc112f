// Labels that are cut to fit a width.

import phrasefolders { Folder, Grouping, Match, SearchResult, WordPlace }

import /src/samples { families_of, results_of, words }

const usual_query: List<Text> = ["crane"]
const usual_filler: List<Text> = ["a", "of", "the"]

// Groups two results that have just these words, and returns their one folder's short label.
fn short_of(
  label: [Text],
  width: Size,
  query: [Text] = usual_query,
  filler: [Text] = usual_filler,
  families: [List<Text>] = [],
) -> Text {
  results = List.filled(2, SearchResult { sentences: [label] })
  grouping = phrasefolders.group(results, query, filler, families: families)
  expect grouping.folders.map(folder => folder.label()) == [label.join(" ")]

  shortened = phrasefolders.short_labels(grouping, query, filler, width, families)
  expect shortened.size == 1
  shortened[0]
}

fn short(label: Str, width: Size) -> Text { short_of(words(label), width) }

test short {
  // Words are dropped from the end until the label fits.
  "heavy lifting equipment", 100 => "heavy lifting equipment"
  "heavy lifting equipment", 23  => "heavy lifting equipment"
  "heavy lifting equipment", 22  => "heavy lifting"
  "heavy lifting equipment", 13  => "heavy lifting"
  "heavy lifting equipment", 12  => "heavy"

  // Filler that's left at the end goes too, but a query word stays.
  "Fold a paper crane", 17       => "Fold a paper"
  "Fold a paper crane", 11       => "Fold"
  "Bird OF The , marsh", 13      => "Bird"
  "paper crane kit", 14          => "paper crane"

  // A first word that's too long is shown whole.
  "endangered species", 10       => "endangered"
  "endangered species", 4        => "endangered"
  "endangered species", 0        => "endangered"

  // Length is in code points, and not in bytes or in the characters that a person sees.
  "café crème brûlée", 17        => "café crème brûlée"
  "café crème brûlée", 10        => "café crème"
  "café crème brûlée", 9         => "café"
  "cafe\u{301} noir", 10         => "cafe\u{301} noir"
  "cafe\u{301} noir", 9          => "cafe\u{301}"
  "𠮷田 鶴 図鑑", 4              => "𠮷田 鶴"
}

test "a short label is never just query words and filler, even if it's then too wide" {
  expect short("crane operator training", each(0, 5, 13, 14, 22)) == "crane operator"
  expect short("Crane of the marsh birds", each(0, 12, 17, 18)) == "Crane of the marsh"
  expect short("crane operator", each(0, 13)) == "crane operator"
}

test "nor is it just another form of the query, or several query words" {
  label = words("Cranes fly south")
  expect short_of(label, 6, families: families_of(["crane cranes"])) == "Cranes fly"
  expect short_of(label, 6) == "Cranes"
  expect short_of(words("tower crane hire rates"), 11, query: words("tower crane"))
    == "tower crane hire"
}

test "filler is dropped from the end in any form" {
  label = words("rope , used daily")
  expect short_of(label, 12, filler: ["use"], families: families_of(["use used"])) == "rope"
  expect short_of(label, 12, filler: ["use"]) == "rope , used"
}

test "a word that's both filler and a query word is dropped from the end" {
  expect short_of(words("Fold a paper"), 6, query: words("a crane")) == "Fold"
}

test "a token isn't cut at a space inside it, and an empty one isn't left at the end" {
  expect short_of(["New York", "harbor"], 3) == "New York"
  expect short_of(["old", "New York"], 7) == "old"
  expect short_of(["old", "", "harbor"], 4) == "old"
}

test "the full label, the score and the matches are there at every width" {
  results = results_of(["heavy lifting equipment", "heavy lifting equipment"])
  answer = phrasefolders.group_with_matches(results, usual_query, usual_filler)
  width = each(100, 23, 22, 13, 12)
  expect phrasefolders.short_labels(answer.grouping, usual_query, usual_filler, width)
    == [short("heavy lifting equipment", width)]

  expect answer.grouping.folders
    == [Folder { phrases: [words("heavy lifting equipment")], members: [0, 1], score: 12 }]

  places: List<WordPlace> = [WordPlace { sentence: 0, word: 0 }]
  expect answer.matches
    == [[Match { member: 0, phrase: 0, places }, Match { member: 1, phrase: 0, places }]]
}

test "two folders may get the same short label" {
  results = results_of(List.filled(2, "heavy lifting gear") + List.filled(2, "heavy lifting crews"))
  grouping = phrasefolders.group(results, usual_query, usual_filler)
  expect grouping.folders.map(folder => "{folder.label()} {folder.score}")
    == ["heavy lifting 16", "heavy lifting gear 12", "heavy lifting crews 12"]

  expect phrasefolders.short_labels(grouping, usual_query, usual_filler, 18)
    == ["heavy lifting", "heavy lifting gear", "heavy lifting"]
}

test "with no folders there are no short labels" {
  grouping = phrasefolders.group(results_of(["nest", "tower"]), usual_query, usual_filler)
  expect grouping == Grouping { folders: [], leftovers: [0, 1] }
  expect phrasefolders.short_labels(grouping, usual_query, usual_filler, 20) == []
}

test "a label is kept whole if it has no content word, as when given another search's filler" {
  grouping = phrasefolders.group(results_of(["The Who", "The Who"]), [], [])
  expect phrasefolders.short_labels(grouping, [], words("the who"), 3) == ["The Who"]
}
