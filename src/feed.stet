// Follows the heartbeat log as it grows, and as it's rotated, emptied or rewritten.
import io
import streams { LineReader }

const bookmark_bytes = 256

// No heartbeat comes near this. But if a log is emptied under a writer that doesn't append, its
// next line begins with as many zeros as the log had bytes.
const max_line_bytes = 1 << 20

pub type Line = whole([u8]) | too_long

// `file` stays open, so that its last lines can still be read once it has been renamed or removed.
//
// `bookmark` is a copy of the bytes just before `offset`. If the file no longer has them there, it
// isn't the same log, and is read from its start.
pub type Feed {
  path: Path,
  file: io.File? = none,
  offset: Int = 0,
  bookmark: List<u8> = [],
  lines: LineReader,
}

pub fn Feed.new(path: Path) -> Feed { Feed { path, lines: LineReader.new(max_line_bytes) } }

// Passes on each line that has been completed since the last call. Half a line is left for later,
// since a delay of 12.5 that was cut short would read as 1.
pub fn Feed.poll(edit self, on_line: fn(Line)) {
  newest = open_log(@path) catch e {
    @read_on(on_line)
    fail e
  }

  // After a rotation, the writer keeps to the old file for a while. It has finished with that one
  // once there's something in the new one, so this has to be asked before the old one's last read.
  is_in_use = newest.size() > 0
  @read_on(on_line)
  if is_in_use or @file is none {
    @file = newest
    @read_on(on_line)
  }
}

fn open_log(path: Path) -> io.File {
  file = io.open(path)

  // Reading a pipe would freeze the screen, with its stations still shown as working.
  if file.stat().kind is not :file { fail file.error(:not_file) }
  file
}

// Reads to the end of the open file. One that fails is let go, so it can't hold up its successor.
fn Feed.read_on(edit self, on_line: fn(Line)) {
  file = @file.take() else return
  if file.read_exact(@offset - @bookmark.size, @bookmark.size) != @bookmark {
    @offset = 0
    @bookmark = []
    @lines = LineReader.new(max_line_bytes)
  }

  var chunk = List<u8>()
  while file.read_more(@offset, edit chunk) {
    @offset += chunk.size
    @bookmark =
      copy concat([@bookmark, chunk.last_items(bookmark_bytes)]).last_items(bookmark_bytes)
    loop {
      has_line = @lines.next_from_buffer(edit chunk, ended: false) catch _ {
        on_line(:too_long)
        continue
      }

      if not has_line { break }
      on_line(:whole(@lines.line()))
    }
  }

  @file = file
}
