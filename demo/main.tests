import system { FakeDisk, FakeEnv, FakeLog, FakeStdout }

fn disk_with_results() -> FakeDisk {
  var disk = FakeDisk.new()
  disk.files["bass.txt"] = copy "Bass guitar, used\nSea bass\nA (bass) guitar\n".bytes
  disk
}

with Fs, Disk, FileInfo, FileControl = disk_with_results(), Log = FakeLog.new()

fn printed(arguments: List<Text>) -> Text {
  var stdout = FakeStdout.new()
  code = with Console = edit stdout, Env = FakeEnv { arguments } { main() }
  expect code == 0
  stdout.out.utf8_lossy()
}

test "the sample's best folders are birds, machines and paper folding" {
  output = printed([])
  titles = output.lines().filter(line => not line.starts_with(" "))
  expect titles[..3]
    == ["wading bird, wading (6)", "Heavy lifting (4)", "Paper Crane, Paper, origami (5)"]
  expect titles.last() == "Other results (2)"
}

test "a file's lines are grouped for the words that follow its name" {
  expect printed(["bass.txt", "bass"]) == """
    Bass guitar (2)
      Bass guitar, used
      A (bass) guitar
    Other results (1)
      Sea bass

    """
}

// Returns the titles of the folders for a page of results.
fn titles_for(page: Str, query: Str) -> List<Text> {
  var stdout = FakeStdout.new()
  with Console = edit stdout { show_search(page, query) }
  output = stdout.out.utf8_lossy()
  output.lines().filter(line => not line.starts_with(" ")).map(line => Text(line))
}

test "punctuation in the query doesn't make it a label" {
  expect titles_for("Tower crane\nPaper crane", "what is a crane?") == ["Other results (2)"]
  expect titles_for("Node.js streams\nInstall Node.js", "node.js") == ["Other results (2)"]
}

test "quotation marks in the results don't make the query a label" {
  expect titles_for("Tower “crane”\nPaper “crane”", "crane") == ["Other results (2)"]
}
