// Each topic gets a folder of its own.

import phrasefolders { Folder, Grouping, Match, Options, SearchResult, WordPlace }
import random

import /src/samples { families_of, folder_with, grouped, results_of, words }

const birds_and_machines = [
  "wading bird. photos",
  "wading bird. guide. news",
  "wading bird. photos. guide",
  "heavy lifting. photos. news",
  "heavy lifting. guide. news",
]

test "common words don't merge two topics that share no result" {
  copies = each(1, 20)
  folders = grouped(List.filled_by(5 * copies, index => birds_and_machines[index % 5])).folders
  birds = folders[0]
  expect birds.label() == "wading bird" and birds.members[..3] == [0, 1, 2]
  expect not birds.phrases.has(words("heavy lifting"))

  machines = folders.first_where(folder => folder.label() == "heavy lifting")
    else panic("the machines have no folder")

  expect machines.members.has(3) and machines.members.has(4)
  expect not machines.phrases.has(words("wading bird"))
}

test "a phrase with mostly the same results as a label joins its folder" {
  expect grouped(["wading bird", "wading bird. marsh", "wading bird. marsh", "marsh"]).folders == [
    Folder { phrases: [words("wading bird"), words("marsh")], members: [0, 1, 2, 3], score: 14 },
  ]
}

test "a common word can bring another topic's results into a folder" {
  texts = List.filled(3, "wading bird. photos") + List.filled(2, "heavy lifting. photos")
  expect grouped(texts).folders == [
    folder_with(["wading bird", "photos"], [0, 1, 2, 3, 4], 16),
    folder_with(["heavy lifting"], [3, 4], 8),
  ]
}

fn scores(grouping: Grouping) -> List<Text> {
  grouping.folders.map(folder => "{folder.label()}: {folder.score}")
}

// "wading bird 1" to "wading bird 9", twice, and then some origami.
fn birds_and_origami(origami_count: Size) -> Grouping {
  birds = List.filled_by(18, index => "wading bird {index % 9 + 1}")
  grouped(birds.map(text => text[..]) + List.filled(origami_count, "origami"))
}

fn bird_scores(subfolder_count: Size) -> List<Text> {
  ["wading bird: 72"] + List.filled_by(subfolder_count, index => "wading bird {index + 1}: 12")
}

test "the last subfolder gives way to a hidden topic with more results" {
  grouping = birds_and_origami(5)
  expect scores(grouping) == bird_scores(8) + ["origami: 10"]
  expect grouping.leftovers == []
}

test "a subfolder doesn't give way to a topic with only as many results" {
  grouping = birds_and_origami(2)
  expect scores(grouping) == bird_scores(9)
  expect grouping.leftovers == [18, 19]
}

test "a subfolder gives way to the best hidden phrase that has more results than it" {
  texts = List.filled(2, "wading bird nest")
    + List.filled(3, "wading bird")
    + List.filled(2, "heavy lifting gear")
    + List.filled(4, "marsh")
    + List.filled(3, "paper crane")
  expect scores(grouped(texts, Options { max_folders: 2 })) == ["wading bird: 20", "paper crane: 9"]
}

// Three folders for a topic with two subfolders, four results of origami, and some hoists.
fn birds_origami_and_hoists(hoist_count: Size) -> Grouping {
  texts = List.filled(2, "wading bird nest")
    + List.filled(2, "wading bird egg")
    + List.filled(2, "wading bird")
    + List.filled(4, "origami")
    + List.filled(hoist_count, "hoist")
  grouped(texts, Options { max_folders: 3 })
}

test "two subfolders give way to two hidden topics" {
  expect birds_origami_and_hoists(3) == Grouping {
    folders: [
      folder_with(["wading bird"], [0, 1, 2, 3, 4, 5], 24),
      folder_with(["origami"], [6, 7, 8, 9], 8),
      folder_with(["hoist"], [10, 11, 12], 6),
    ],
    leftovers: [],
  }
}

test "of two subfolders, the lower-ranked gives way to the one topic with more results" {
  expect birds_origami_and_hoists(2) == Grouping {
    folders: [
      folder_with(["wading bird"], [0, 1, 2, 3, 4, 5], 24),
      folder_with(["wading bird nest"], [0, 1], 12),
      folder_with(["origami"], [6, 7, 8, 9], 8),
    ],
    leftovers: [10, 11],
  }
}

// These use up three candidates, and merge into one folder.
const rigging: List<Str> = [
  "wire rope. hook block",
  "steel boom. hook block",
  "steel boom. wire rope",
  "steel boom. wire rope. hook block",
]

const rigging_and_herons = rigging + ["heron", "heron"]

test "a hidden topic gets a spare folder, though it's beyond the limit on candidates" {
  grouping = grouped(rigging_and_herons, Options { max_candidates: 3 })
  expect scores(grouping) == ["wire rope: 16", "heron: 4"]
  expect grouping.folders.map(folder => folder.members) == [[0, 1, 2, 3], [4, 5]]
}

test "a topic gets no folder once a better hidden one has taken some of its results" {
  grouping = grouped(rigging_and_herons + ["heron. egret", "egret"], Options { max_candidates: 3 })
  expect scores(grouping) == ["wire rope: 16", "heron: 6"]
  expect grouping.folders.map(folder => folder.members) == [[0, 1, 2, 3], [4, 5, 6]]
  expect grouping.leftovers == [7]
}

test "a hidden topic's folder has each phrase with its results, and matches and a short label" {
  results = results_of(rigging + ["field mice. barn", "barn. field mouse"])
  families = families_of(["mouse mice"])
  options = Options { max_candidates: 3 }
  answer = phrasefolders.group_with_matches(results, ["crane"], [], options, families)
  expect answer.grouping.folders[1..] == [folder_with(["field mice", "barn"], [4, 5], 8)]
  expect answer.matches[1] == [
    Match { member: 4, phrase: 0, places: [WordPlace { sentence: 0, word: 0 }] },
    Match { member: 5, phrase: 0, places: [WordPlace { sentence: 1, word: 0 }] },
  ]

  expect phrasefolders.short_labels(answer.grouping, ["crane"], [], 9, families)
    == ["wire rope", "field"]
}

test "there are no more folders than the limit on candidates" {
  expect grouped(rigging_and_herons, Options { max_candidates: 1 }) == Grouping {
    folders: [Folder { phrases: [words("wire rope")], members: [0, 2, 3], score: 12 }],
    leftovers: [1, 4, 5],
  }
}

test "long near copies don't hide another topic, whether or not they use up the candidates" {
  var rng = random.new(1)
  copies = List.filled_by(20, number => SearchResult {
    sentences: [List.filled_by(300, at => if rng.below(10) == 0 { "c{number}" } else { "w{at}" })],
  })

  results = copies + results_of(List.filled(10, "heron"))
  expect phrasefolders.group(results, [], []).leftovers == []
  expect phrasefolders.group(results, [], [], Options { max_candidates: 2000 }).leftovers == []
}

test "near copies with a phrase for every set of them don't hide another topic" {
  numbers = List.filled_by(1023, index => index + 1)
  copies = List.filled_by(10, bit => {
    numbers.filter(n => ((n >> bit) & 1) == 1).map(n => "a{n} b{n} c{n}").join(". ")
  })

  grouping = grouped(copies.map(text => text[..]) + List.filled(10, "heron"))
  herons = List.filled_by(10, index => Size(10 + index))
  expect grouping.folders.has(Folder { phrases: [["heron"]], members: herons, score: 20 })
  expect grouping.leftovers == []
}
