import system { FakeDisk, FakeEnv, FakeLog, FakeStdout }

fn disk_with_results() -> FakeDisk {
  var disk = FakeDisk.new()
  disk.files["bass.txt"] = copy "Bass guitar, used\nSea bass\nA (bass) guitar\n".bytes
  disk
}

with Fs, Disk, FileInfo, FileControl = disk_with_results(), Log = FakeLog.new()

fn printed(arguments: List<Text>) -> Text {
  var stdout = FakeStdout.new()
  code = with Console = edit stdout, Env = FakeEnv { arguments } { main() }
  expect code == 0
  stdout.out.utf8_lossy()
}

test "the sample's best folders are birds, machines and paper folding" {
  output = printed([])
  titles = output.lines().filter(line => not line.starts_with(" "))
  expect titles[..3] == ["wading bird (6)", "Heavy lifting (4)", "Paper Crane, origami (5)"]
  expect titles.last() == "Other results (2)"
}

test "a file's lines are grouped for the words that follow its name" {
  expect printed(["bass.txt", "bass"]) == """
    Bass guitar (2)
      [Bass] [guitar], used
      A ([bass]) [guitar]
    Other results (1)
      Sea bass

    """
}

test "the sample's lines are marked in whatever form they have the phrase" {
  output = printed([])
  expect output.contains("the sandhill crane and other [wading] [birds].\n")
  expect output.contains("  A Thousand [Paper] [Cranes]. The origami tradition")
}

fn shown(page: Str, query: Str) -> Text {
  var stdout = FakeStdout.new()
  with Console = edit stdout { show_search(page, query) }
  stdout.out.utf8_lossy()
}

test "each word of overlapping matches is marked once, and the same word elsewhere isn't" {
  expect shown("ha! Aha  ha ha “ha”...\nha ha", "")
    == "ha ha (2)\n  ha! Aha  [ha] [ha] “[ha]”...\n  [ha] [ha]\nOther results (0)\n"
}

test "a mark goes around the word that the tokenizer has there, and changes nothing else" (
  pieces: [Text],
  choice: u16,
) {
  line = pieces.join(each(" ", ".", ", , ", "”")).replace("[", "(").replace("]", ")")
  var all = List<(WordPlace, Text)>()
  for sentence, tokens in tokenize(line).sentences {
    for word, token in tokens { all.push((WordPlace { sentence, word }, token)) }
  }

  if all.is_empty() { return }

  (place, chosen) = all[Int(choice) % all.size]
  output = marked(line, Set.of([place]))
  expect output.contains("[{chosen}]")
  expect output.replace("[", "").replace("]", "") == line
}

// Returns the titles of the folders for a page of results.
fn titles_for(page: Str, query: Str) -> List<Text> {
  output = shown(page, query)
  output.lines().filter(line => not line.starts_with(" ")).map(line => Text(line))
}

test "punctuation in the query doesn't make it a label" {
  expect titles_for("Tower crane\nPaper crane", "what is a crane?") == ["Other results (2)"]
  expect titles_for("Node.js streams\nInstall Node.js", "node.js") == ["Other results (2)"]
}

test "quotation marks in the results don't make the query a label" {
  expect titles_for("Tower “crane”\nPaper “crane”", "crane") == ["Other results (2)"]
}

test "results that only repeat the query get no folder" (pieces: [Text]) {
  query = unicode.words(pieces.join(each(" ", ".", "? ", "”"))).join(" ")
  expect titles_for("{query}\n{query}\n", query) == ["Other results (2)"]
}

test "a word is the same whatever punctuation is around it, in the query or a result" {
  ranges = unicode.category_ranges("P") else panic("there's no such category")
  for range in ranges.chunks(2) {
    for code in range[0]..=range[1] {
      mark = Char.of(u32(code)) else panic("no punctuation is a surrogate")
      if mark == '#' { continue }

      page = "{mark}heron{mark} {mark}crane{mark}\n{mark}crane{mark} heron"
      expect titles_for(page, "crane") == ["heron (2)", "Other results (0)"]
      expect titles_for("crane\ncrane", "{mark}crane{mark}") == ["Other results (2)"]
    }
  }
}

test "C++ and C# stay apart, and a mark that stands alone stays in its label" {
  expect titles_for("C++\nC#\nC++\nC#\nrock & roll\nrock & roll", "")
    == ["rock & roll (2)", "C++ (2)", "C# (2)", "Other results (0)"]
}

test "a period between two digits doesn't end a sentence" {
  expect shown("lifts 2.5 tons\nholds 7.5 tons", "crane")
    == "tons (2)\n  lifts 2.5 [tons]\n  holds 7.5 [tons]\nOther results (0)\n"

  expect shown("lifts 2.5 tons\nholds 2.5 tons", "crane")
    == "2.5 tons (2)\n  lifts [2.5] [tons]\n  holds [2.5] [tons]\nOther results (0)\n"
}

test "a number is one word however many periods it has, and a sentence can still end beside it" (
  first: u16,
  rest: [u16],
) {
  number = "{first}" + rest.map(part => ".{part}").join("")
  end = each(". ", " .", "!", "?")
  expect tokenize("{number} ft{end}({number}).Up.{number}{end}{number}.").sentences
    == [[number, "ft"], [number], ["Up"], [number], [number], []]
}
