// Sorts the results of a search for "crane" into folders, and prints them.
//
// Given the arguments FILE WORD..., it does that for the lines of FILE, as results for those words.

import io
import phrasefolders { Grouping, SearchResult }
import unicode

const cranes: Str = embed "cranes.txt"
const filler = "a an and are as at be by for from how in is it its of on or that the to who with"

const sentence_ends = ascii_set(".!?")
const word_edges = ascii_set(",;:()\"")

fn main() {
  args = Env.args()
  if args.first() is some(file) {
    show_search(io.read_text("{file}"), args[1..].map(word => word.text()).join(" "))
  } else {
    show_search(cranes, "crane cranes")
  }
}

fn show_search(page: Str, query: Str) {
  lines = page.lines()
  results = lines.map(line => tokenize(line))
  print(phrasefolders.group(results, words(query), words(filler)), lines)
}

// This will do for a demo, though it takes the period in "St. Louis" for the end of a sentence.
fn tokenize(line: Str) -> SearchResult {
  SearchResult { sentences: line.split_in(sentence_ends).map(sentence => words(sentence)) }
}

fn words(text: Str) -> List<Text> {
  unicode.words(text).map(word => Text(word.trim_chars(word_edges)))
}

fn print(grouping: Grouping, lines: [Str]) {
  for folder in grouping.folders {
    title = folder.phrases.first_items(3).map(phrase => phrase.join(" ")).join(", ")
    print_folder(title, folder.members, lines)
  }

  print_folder("Other results", grouping.leftovers, lines)
}

fn print_folder(title: Str, members: [Size], lines: [Str]) {
  Console.print("{title} ({members.size})")
  for member in members { Console.print("  {lines[member]}") }
}
