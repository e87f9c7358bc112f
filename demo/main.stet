// Sorts the results of a search for "crane" into folders, and prints them with brackets around the
// words that matched.
//
// Given the arguments FILE WORD..., it does that for the lines of FILE, as results for those words.

import io
import phrasefolders { Folder, Match, MatchedGrouping, SearchResult, WordPlace }
import unicode

const cranes: Str = embed "cranes.txt"
const filler = "a an and are as at be by for from how in is it its of on or that the to who with"

// These are for the words of cranes.txt. A real program would have a list for its whole language.
const crane_families: List<List<Text>> = [
  ["crane", "cranes"],
  ["bird", "birds"],
  ["tall", "tallest"],
]

fn main() {
  args = Env.args()
  if args.first() is some(file) {
    show_search(io.read_text("{file}"), args[1..].map(word => word.text()).join(" "))
  } else {
    show_search(cranes, "crane", crane_families)
  }
}

fn show_search(page: Str, query: Str, families: [List<Text>] = []) {
  lines = page.lines()
  results = lines.map(line => tokenize(line))

  // The query has to be split as the results are, or its words won't be recognized in them.
  query_words = tokenize(query).sentences.flat_map(sentence => sentence)
  print(
    phrasefolders.group_with_matches(results, query_words, words(filler), families: families),
    lines,
  )
}

// This will do for a demo, though it takes the period in "St. Louis" for the end of a sentence.
fn tokenize(line: Str) -> SearchResult {
  SearchResult { sentences: split_sentences(line).map(sentence => words(sentence)) }
}

fn split_sentences(line: Str) -> List<Str> {
  var sentences = List<Str>(), start = 0
  for (at, c) in unicode.char_indices(line) {
    if c is '!' | '?' or (c == '.' and not is_between_digits(line[..at], line[at + 1..])) {
      sentences.push(line[start..at])
      start = at + 1
    }
  }

  sentences.push(line[start..])
  sentences
}

fn is_between_digits(before: Str, after: Str) -> Bool {
  (_, digits_before) = unicode.split_suffix_where(before, unicode.is_digit)
  (digits_after, _) = unicode.split_prefix_where(after, unicode.is_digit)
  not digits_before.is_empty() and not digits_after.is_empty()
}

fn words(text: Str) -> List<Text> { unicode.words(text).map(word => Text(bare(word))) }

// Drops the punctuation around a word, but not from "C++" or "C#", or a mark that stands alone.
fn bare(word: Str) -> Str {
  trimmed =
    unicode.trim_where(word, c => unicode.is_punctuation_or_symbol(c) and c is not '+' | '#')
  if trimmed.is_empty() { word } else { trimmed }
}

fn print(answer: MatchedGrouping, lines: [Str]) {
  for position, folder in answer.grouping.folders {
    title = folder.phrases.first_items(3).map(phrase => phrase.join(" ")).join(", ")
    print_folder(title, answer.matches[position].map(found => {
      marked(lines[found.member], matched_words(found, folder))
    }))
  }

  print_folder("Other results", answer.grouping.leftovers.map(position => Text(lines[position])))
}

fn print_folder(title: Str, lines: [Text]) {
  Console.print("{title} ({lines.size})")
  for line in lines { Console.print("  {line}") }
}

fn matched_words(found: Match, folder: Folder) -> Set<WordPlace> {
  size = folder.phrases[found.phrase].size
  Set.of(found.places.flat_map(start => {
    List.filled_by(size, offset => WordPlace { ..start, word: start.word + offset })
  }))
}

// Puts brackets around the words at these places, which it counts just as `tokenize` does.
fn marked(line: Str, places: Set<WordPlace>) -> Text {
  var output = "", rest: Str = line
  for sentence, text in split_sentences(line) {
    for word, written in unicode.words(text) {
      (gap, after) = around(rest, written)
      output.add(gap)
      output.add(
        if places.has(WordPlace { sentence, word }) { bracketed(written) } else { written }
      )
      rest = after
    }
  }

  output + rest
}

fn bracketed(written: Str) -> Text {
  word = bare(written)
  (before, after) = around(written, word)
  "{before}[{word}]{after}"
}

// Returns what comes before and after the first place where a text has this part.
fn around(text: Str, part: Str) -> (Str, Str) {
  (before, after) = text.cut_text(part)
  (before, after else panic("the part was taken from this text"))
}
