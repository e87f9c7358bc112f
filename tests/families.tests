// The forms of a word count as one word.

import phrasefolders { Grouping }

import /src/samples { folder_with, grouped, waders }

test "a phrase is found in all its forms" {
  expect grouped(waders, families: ["bird birds"], filler: "a")
    == Grouping { folders: [folder_with(["wading birds"], [0, 1, 2], 12)], leftovers: [3] }
}

test "without families, each form is a word of its own" {
  expect grouped(waders, filler: "a") == Grouping {
    folders: [folder_with(["wading birds", "wading"], [0, 1, 2], 10)],
    leftovers: [3],
  }
}

test "every form of a query word is a query word" {
  texts = ["Cranes fly", "cranes dance", "paper cranes", "Paper crane"]
  expect grouped(texts, families: ["cranes crane"])
    == Grouping { folders: [folder_with(["paper cranes"], [2, 3], 6)], leftovers: [0, 1] }
}

test "every form of a filler word is filler, even one that's in the query" {
  expect grouped(
    ["used rope", "uses rope"],
    families: ["use used uses using"],
    query: "use",
    filler: "using",
  ) == Grouping { folders: [folder_with(["rope"], [0, 1], 4)], leftovers: [] }
}

test "a label isn't pieced together from the commonest form of each word" {
  texts = ["lifted loads", "lift load", "lift loaded", "lifts loads"]
  expect grouped(texts, families: ["lift lifts lifted", "load loads loaded"])
    == Grouping { folders: [folder_with(["lifted loads"], [0, 1, 2, 3], 16)], leftovers: [] }
}

const leaves = ["leaf", "Leaves", "leave", "left"]
const leaf_and_leave = ["leaf leaves", "LEAVES leave left"]

test "a word that two families list belongs to the first, and doesn't join them" {
  expect grouped(leaves, families: leaf_and_leave) == Grouping {
    folders: [folder_with(["leaf"], [0, 1], 4), folder_with(["leave"], [2, 3], 4)],
    leftovers: [],
  }
}

test "a word that two families list doesn't make the later one filler or query" {
  expected = Grouping { folders: [folder_with(["leave"], [2, 3], 4)], leftovers: [0, 1] }
  expect grouped(leaves, families: leaf_and_leave, query: "leaves") == expected
  expect grouped(leaves, families: leaf_and_leave, filler: "leaves") == expected
}

test "an empty family, a repeated word and punctuation in a family change nothing" {
  expect grouped(
    ["percent", "pct", "%"],
    families: ["", "% percent pct pct"],
    query: each("crane", "%"),
    filler: each("a of the", "%"),
  ) == Grouping { folders: [folder_with(["percent"], [0, 1], 4)], leftovers: [2] }
}

test "a result with several forms counts once" {
  expect grouped(["bird birds. The bird", "nest"], families: ["bird birds"], filler: "the")
    == Grouping { folders: [], leftovers: [0, 1] }

  expect grouped(["bird birds. The bird", "nest", "Birds"], families: ["bird birds"], filler: "the")
    == Grouping { folders: [folder_with(["bird"], [0, 2], 4)], leftovers: [1] }
}

test "a folder doesn't list a phrase that only repeats a word in another form" {
  expect grouped(["field mouse. blind mice", "field mouse. blind mice"], families: ["mouse mice"])
    == Grouping { folders: [folder_with(["field mouse"], [0, 1], 8)], leftovers: [] }
}

test "a family's words are recognized in any case, however their accents were typed" {
  expect grouped(["café", "Cafés"], families: ["CAFE\u{301} CAFÉS"])
    == Grouping { folders: [folder_with(["café"], [0, 1], 4)], leftovers: [] }
}
