// Sorts the results of a search for "crane" into folders, and prints them.
//
// Given the arguments FILE WORD..., it does that for the lines of FILE, as results for those words.

import io
import phrasefolders { Grouping, SearchResult }
import unicode

const cranes: Str = embed "cranes.txt"
const filler = "a an and are as at be by for from how in is it its of on or that the to who with"

const sentence_ends = ascii_set(".!?")

fn main() {
  args = Env.args()
  if args.first() is some(file) {
    show_search(io.read_text("{file}"), args[1..].map(word => word.text()).join(" "))
  } else {
    show_search(cranes, "crane cranes")
  }
}

fn show_search(page: Str, query: Str) {
  lines = page.lines()
  results = lines.map(line => tokenize(line))

  // The query has to be split as the results are, or its words won't be recognized in them.
  query_words = tokenize(query).sentences.flat_map(sentence => sentence)
  print(phrasefolders.group(results, query_words, words(filler)), lines)
}

// This will do for a demo, though it takes the period in "St. Louis" for the end of a sentence.
fn tokenize(line: Str) -> SearchResult {
  SearchResult { sentences: line.split_in(sentence_ends).map(sentence => words(sentence)) }
}

fn words(text: Str) -> List<Text> { unicode.words(text).map(word => Text(bare(word))) }

// Drops the punctuation around a word, but not from "C++" or "C#", or a mark that stands alone.
fn bare(word: Str) -> Str {
  trimmed =
    unicode.trim_where(word, c => unicode.is_punctuation_or_symbol(c) and c is not '+' | '#')
  if trimmed.is_empty() { word } else { trimmed }
}

fn print(grouping: Grouping, lines: [Str]) {
  for folder in grouping.folders {
    title = folder.phrases.first_items(3).map(phrase => phrase.join(" ")).join(", ")
    print_folder(title, folder.members, lines)
  }

  print_folder("Other results", grouping.leftovers, lines)
}

fn print_folder(title: Str, members: [Size], lines: [Str]) {
  Console.print("{title} ({members.size})")
  for member in members { Console.print("  {lines[member]}") }
}
