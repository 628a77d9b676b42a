import system { FakeDisk }

with Fs, Disk, FileInfo, FileControl = FakeDisk.new()

// Makes this the log's contents, and returns the lines that are new to the feed.
fn Feed.lines_after(edit self, contents: Str) -> List<Text> {
  Fs.write_file("log", contents)
  var lines = List<Text>()
  @poll(line => lines.push(line.utf8_lossy()))
  lines
}

test "each line is passed on once, when it's whole" {
  var feed = Feed.new("log")
  expect feed.lines_after("").is_empty()
  expect feed.lines_after("one\ntwo\nthr") == ["one", "two"]
  expect feed.lines_after("one\ntwo\nthr").is_empty()
  expect feed.lines_after("one\ntwo\nthree\n") == ["three"]
}

test "a log that was replaced is read from its start, whatever its size" {
  var feed = Feed.new("log")
  _ = feed.lines_after("one\ntwo\n")
  replacement = each("", "a\n", "uno\ndos\n", "eins\nzwei\ndrei\n")
  expect feed.lines_after(replacement).join(" ") == replacement.trim().replace("\n", " ")
}

test "lines aren't broken where one read ends and the next begins" {
  lines = List.filled_by(5000, number => "line {number}") + ["x".repeat(600_000), "last"]
  var feed = Feed.new("log")
  expect feed.lines_after(lines.join("\n") + "\n") == lines
}

test "a log that's missing, or isn't a file, is a failure" {
  var feed = Feed.new("log")
  expect feed.poll(_ => {}) fails io.Error { reason: :missing, .. }
  io.make_folders("log")
  expect feed.poll(_ => {}) fails io.Error { reason: :not_file, .. }
}

type Piece = Int where 1 <= it <= 400

test "a log gives the same lines however its writes are split" (pieces: List<Piece>) {
  lines = List.filled_by(60, number => "x".repeat(number * 7 % 40) + "{number}")
  contents = lines.join("\n") + "\n"
  var feed = Feed.new("log"), written = 0, seen = List<Text>()
  for piece in pieces.first_items(20) {
    written = min(written + piece, contents.size)
    seen.append(feed.lines_after(contents[..written]))
    expect seen == lines[..contents[..written].count("\n")]
  }

  expect seen + feed.lines_after(contents) == lines
}
