#!/bin/sh
# Adds the package to a new project, and uses it there as README.md says to, in a program that says
# it must not panic. With --prove, which slow/importer_proof.sh passes, it also proves that.
set -eu

package=$PWD
project=$(mktemp -d)
trap 'rm -rf "$project"' EXIT

# Prints the README's blocks of code in this language, one after another.
readme_blocks() {
  sed -n "/^\`\`\`$1\$/,/^\`\`\`\$/p" "$package/README.md" | grep -v '^```'
}

cd "$project"
stet new . tool empty
stet add "$package" local/phrasefolders

# The later examples go at the end of the first one's main, so its closing brace moves after them.
{ printf 'must not panic\n\n'; readme_blocks stet | grep -v '^}$'; echo '}'; } > src/main.stet

cat >> src/main.stet <<'END'

// No search and no options can make it panic, and what it returns is safe to index with.
pub fn show(results: [SearchResult], query: [Text], filler: [Text], options: phrasefolders.Options) {
  grouping = phrasefolders.group(results, query, filler, options)
  for folder in grouping.folders {
    Console.print(folder.label())
    for member in folder.members { Console.print("{results[member].sentences}") }
  }

  for position in grouping.leftovers { Console.print("{results[position].sentences}") }
}

// The same goes for any families, and for the positions in a match.
pub fn show_matches(results: [SearchResult], query: [Text], filler: [Text], families: [List<Text>]) {
  answer = phrasefolders.group_with_matches(results, query, filler, families: families)
  for i, folder in answer.grouping.folders {
    Console.print(folder.label())
    for found in answer.matches[i] {
      size = folder.phrases[found.phrase].size
      for place in found.places {
        sentence = results[found.member].sentences[place.sentence]
        Console.print("{sentence[place.word..place.word + size]}")
      }
    }
  }

  for position in answer.grouping.leftovers { Console.print("{results[position].sentences}") }
}

// And for any width, with matches or without.
pub fn show_sidebar(
  results: [SearchResult],
  query: [Text],
  filler: [Text],
  families: [List<Text>],
  width: Size,
) {
  grouping = phrasefolders.group(results, query, filler)
  // allow(slow-guard): there are only a few folders
  short = phrasefolders.short_labels(grouping, query, filler, width)
  for i, folder in grouping.folders { Console.print("{short[i]} ({folder.label()})") }

  answer = phrasefolders.group_with_matches(results, query, filler, families: families)
  // allow(slow-guard): there are only a few folders
  matched = phrasefolders.short_labels(answer.grouping, query, filler, width, families)
  for i, found in answer.matches { Console.print("{matched[i]}: {found.size}") }
}
END

[ "$(stet run src/main.stet)" = "$(readme_blocks text)" ]
if [ "${1:-}" = --prove ]; then stet prove; fi
