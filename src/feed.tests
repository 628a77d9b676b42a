import system { FakeDisk }

with Fs, Disk, FileInfo, FileControl = FakeDisk.new()

fn text_of(line: Line) -> Text {
  if line is :whole(bytes) { bytes.utf8_lossy() } else { "(too long)" }
}

// Makes this the log's contents, and returns the lines that are new to the feed.
fn Feed.lines_after(edit self, contents: Str) -> List<Text> {
  Fs.write_file("log", contents)
  var lines = List<Text>()
  @poll(line => lines.push(text_of(line)))
  lines
}

test "each line is passed on once, when it's whole" {
  var feed = Feed.new("log")
  expect feed.lines_after("").is_empty()
  expect feed.lines_after("one\ntwo\nthr") == ["one", "two"]
  expect feed.lines_after("one\ntwo\nthr").is_empty()
  expect feed.lines_after("one\ntwo\nthree\n") == ["three"]
}

test "a log that was replaced is read from its start, whatever its size" {
  var feed = Feed.new("log")
  _ = feed.lines_after("one\ntwo\n")
  replacement = each("", "a\n", "uno\ndos\n", "eins\nzwei\ndrei\n")
  expect feed.lines_after(replacement).join(" ") == replacement.trim().replace("\n", " ")
}

test "lines aren't broken where one read ends and the next begins" {
  lines = List.filled_by(5000, number => "line {number}") + ["x".repeat(600_000), "last"]
  var feed = Feed.new("log")
  expect feed.lines_after(lines.join("\n") + "\n") == lines
}

test "a line that's too long is reported once, and no part of it passes for a line" {
  var feed = Feed.new("log")
  contents = "one\n" + "x".repeat(3_000_000) + "\ntwo\n"
  written = each(4, 1_000_000, 2_000_000, 3_000_004, 3_000_005)
  expect feed.lines_after(contents[..written]) + feed.lines_after(contents)
    == ["one", "(too long)", "two"]
}

test "half a line isn't joined to the next log's first" {
  var feed = Feed.new("log")
  expect feed.lines_after("one\n" + "x".repeat(each(2, 2_000_000))).has("one")
  expect feed.lines_after("uno\n") == ["uno"]
}

test "a log that's missing, or isn't a file, is a failure" {
  var feed = Feed.new("log")
  expect feed.poll(_ => {}) fails io.Error { reason: :missing, .. }
  io.make_folders("log")
  expect feed.poll(_ => {}) fails io.Error { reason: :not_file, .. }
}

type Piece = Int where 1 <= it <= 400

test "a log gives the same lines however its writes are split" (pieces: List<Piece>) {
  lines = List.filled_by(60, number => "x".repeat(number * 7 % 40) + "{number}")
  contents = lines.join("\n") + "\n"
  var feed = Feed.new("log"), written = 0, seen = List<Text>()
  for piece in pieces.first_items(20) {
    written = min(written + piece, contents.size)
    seen.append(feed.lines_after(contents[..written]))
    expect seen == lines[..contents[..written].count("\n")]
  }

  expect seen + feed.lines_after(contents) == lines
}

test "a log that was empty when it was last seen is read, even if it has been rotated since" {
  var feed = Feed.new("log")
  _ = feed.lines_after("one\n")
  io.rename("log", "log.1")
  expect feed.lines_after("").is_empty()
  io.append_lines("log", "two\n")
  io.rename("log", "log.2")
  expect feed.lines_after("three\n") == ["two", "three"]
}

test "a writer is followed into an empty log that has been rotated, and few files stay open" {
  var feed = Feed.new("log")
  for _ in 0..each(1, 2, 10) {
    _ = feed.lines_after("")
    io.rename("log", "log.1")
  }

  _ = feed.lines_after("")
  io.append_lines("log.1", "one\n")
  expect Disk.open_count() <= 3 and feed.lines_after("") == ["one"]
}

// What can happen to a log. Its writer keeps to the file that it has open until it reopens the log.
type Step = write | poll | rename | remove | create | reopen | replace_with_copy

test "each line is passed on once and in order, however the log is rotated" (steps: List<Step>) {
  var feed = Feed.new("log"), writer = io.create_new("log", replacing: none)
  var written = List<Text>(), seen = List<Text>(), is_writer_behind = false
  var is_new_since_poll = true
  for number, step in [Step.poll] + steps.first_items(40) + [Step.poll] {
    has_log = io.exists("log")

    // Nobody could follow a file that came and went between two polls, or between two reopenings.
    may_rotate = has_log and not is_writer_behind and not is_new_since_poll
    match step {
      :write => {
        writer.add("line {number}\n")
        written.push("line {number}")
      }
      :poll => {
        var is_missing = false
        feed.poll(line => seen.push(text_of(line))) catch io.Error { reason: :missing, .. } {
          is_missing = true
        }

        expect seen == written and is_missing == not has_log
        if has_log { is_new_since_poll = false }
      }
      :rename | :remove => if may_rotate {
        if step is :rename { io.rename("log", "log.1") } else { io.remove("log") }
        (is_writer_behind, is_new_since_poll) = (true, true)
      }
      :replace_with_copy => if may_rotate {
        io.save("log", io.read("log"))
        (writer, is_new_since_poll) = (io.open_to_write("log"), true)
      }
      :create => _ = io.open_to_write("log")
      :reopen => (writer, is_writer_behind) = (io.open_to_write("log"), false)
    }
  }
}

test "an old file that can't be read any more doesn't hold up the new one" {
  var feed = Feed.new("log")
  _ = feed.lines_after("one\n")
  io.remove("log")
  Disk.read_at.answer_next(:failed(:denied))
  expect feed.lines_after("uno\n") fails io.Error { .. }
  expect Disk.open_count() == 0 and feed.lines_after("uno\n") == ["uno"]
}

type Length = Int where 0 <= it <= 50_000

fn bytes_read() -> Int {
  Disk.read_at.calls.sum(call => if call.result is :ok(count) { count } else { 0 })
    + Disk.read_at_yielding.calls.sum(call => if call.result is :ok(count) { count } else { 0 })
}

test "a poll's work depends on what's new, whatever came before" (writes: List<(Length, Bool)>) {
  var feed = Feed.new("log"), contents = ""
  for (length, ends_line) in writes.first_items(8) {
    contents.add("x".repeat(length) + if ends_line { "\n" } else { "" })
    before = bytes_read()
    _ = feed.lines_after(contents)
    expect length <= bytes_read() - before <= length + 1000
  }
}
