// Which phrase each member is there for, and where.

import phrasefolders

import /src/samples { families_of, results_of, waders, words }

// Describes each match as "member phrase sentence:word ...", folder by folder.
fn matched(
  texts: [Str],
  families: [Str] = [],
  query: Str = "crane",
  filler: Str = "a of the",
) -> List<Text> {
  phrasefolders.MatchedGrouping { grouping, matches } = phrasefolders.group_with_matches(
    results_of(texts),
    words(query),
    words(filler),
    families: families_of(families),
  )
  expect matches.size == grouping.folders.size

  var lines = List<Text>()
  for position, folder in grouping.folders {
    for found in matches[position] {
      places = found.places.map(place => "{place.sentence}:{place.word}").join(" ")
      lines.push("{found.member} {folder.phrases[found.phrase].join(" ")} {places}")
    }
  }

  lines
}

test "a phrase is matched in any of its forms" {
  expect matched(waders, ["bird birds"])
    == ["0 wading birds 0:1", "1 wading birds 0:1", "2 wading birds 1:1"]

  expect matched(["Cranes fly", "cranes dance", "paper cranes", "Paper crane"], ["cranes crane"])
    == ["2 paper cranes 0:0", "3 paper cranes 0:0"]

  loads = ["lifted loads", "lift load", "lift loaded", "lifts loads"]
  expect matched(loads, ["lift lifts lifted", "load loads loaded"])
    == List.filled_by(4, member => "{member} lifted loads 0:0")
}

test "a member is there for the first of the folder's phrases that it contains" {
  expect matched(waders) == ["0 wading 0:1", "1 wading birds 0:1", "2 wading birds 1:1"]
}

test "the places of a member's later phrases aren't given, even if they come first in it" {
  expect matched(["origami. paper crane", "paper crane. origami"])
    == ["0 paper crane 1:0", "1 paper crane 0:0"]
}

test "a word is matched only by the family that it belongs to" {
  expect matched(["leaf", "Leaves", "leave", "left"], ["leaf leaves", "LEAVES leave left"])
    == ["0 leaf 0:0", "1 leaf 0:0", "2 leave 0:0", "3 leave 0:0"]

  expect matched(["percent", "pct", "%"], ["", "% percent pct pct"])
    == ["0 percent 0:0", "1 percent 0:0"]
}

test "filler, punctuation and empty sentences count toward a place" {
  expect matched(["used rope", "uses rope"], ["use used uses using"], query: "use", filler: "using")
    == ["0 rope 0:1", "1 rope 0:1"]

  expect matched([". . , the rope", "rope"]) == ["0 rope 2:2", "1 rope 0:0"]
}

test "every place is given, in reading order" {
  expect matched(["bird birds. The bird", "nest", "Birds"], ["bird birds"])
    == ["0 bird 0:0 0:1 1:1", "2 bird 0:0"]
}

test "places may overlap, but not cross a sentence boundary" {
  expect matched(["ha ha ha. ha", "ha ha"]) == ["0 ha ha 0:0 0:1", "1 ha ha 0:0"]
}

test "with no folders there are no matches" {
  expect matched(["bird birds. The bird", "nest"], ["bird birds"]) == []
}
