// Invisible characters, full-width forms and curly apostrophes don't make a word a different one.

import phrasefolders { Folder, Grouping, Match, WordPlace }

import /src/samples { results_of, words }

test "a token that looks like the query or filler, or looks blank, gets no folder" {
  (token, filler) = each(
    ("crane\u{200E}", ""),
    ("ｃｒａｎｅ", ""),
    ("\u{3164}", ""),
    ("\u{FEFF}the", "the"),
    ("it’s", "it's"),
    ("it's", "it’s"),
  )
  expect phrasefolders.group(results_of([token, token]), ["crane"], words(filler))
    == Grouping { folders: [], leftovers: [0, 1] }
}

test "a word matches across a soft hyphen, which stays in its label" {
  answer = phrasefolders.group_with_matches(results_of(["ori\u{AD}gami", "origami"]), ["crane"], [])
  expect answer.grouping.folders
    == [Folder { phrases: [["ori\u{AD}gami"]], members: [0, 1], score: 4 }]

  places: List<WordPlace> = [WordPlace { sentence: 0, word: 0 }]
  expect answer.matches
    == [[Match { member: 0, phrase: 0, places }, Match { member: 1, phrase: 0, places }]]
}

test "a short label counts invisible characters, and sees through them to filler and the query" {
  (label, width, expected) = each(
    ("ori\u{AD}gami fox", 12, "ori\u{AD}gami fox"),
    ("ori\u{AD}gami fox", 11, "ori\u{AD}gami"),
    ("bird of\u{200B} prey", 10, "bird"),
    ("ｃｒａｎｅ hire firms", 5, "ｃｒａｎｅ hire"),
  )
  grouping = phrasefolders.group(results_of([label, label]), ["crane"], ["of"])
  expect phrasefolders.short_labels(grouping, ["crane"], ["of"], width) == [expected]
}
