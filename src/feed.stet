// Follows the heartbeat log as it grows, and as it's rotated, emptied or rewritten.
import io
import streams { LineReader }

const bookmark_bytes = 256

// No heartbeat comes near this. But if a log is emptied under a writer that doesn't append, its
// next line begins with as many zeros as the log had bytes.
const max_line_bytes = 1 << 20

pub type Line = whole([u8]) | too_long

// These are the file that's being read and the last two logs, since a writer may be one behind.
const max_open_files = 3

// `files` have each been the log, oldest first. They stay open, so that their last lines can still
// be read once they've been renamed or removed. The other fields are about the first of them.
//
// `bookmark` is a copy of the bytes just before `offset`. If the file no longer has them there, it
// isn't the same log, and is read from its start.
pub type Feed {
  path: Path,
  files: List<io.File> = [],
  offset: Int = 0,
  bookmark: List<u8> = [],
  lines: LineReader,
}

pub fn Feed.new(path: Path) -> Feed { Feed { path, lines: LineReader.new(max_line_bytes) } }

// Passes on each line that has been completed since the last call. Half a line is left for later,
// since a delay of 12.5 that was cut short would read as 1.
pub fn Feed.poll(edit self, on_line: fn(Line)) {
  // This comes first, since the log may be missing while it's rotated.
  @read_open_files(on_line)

  file = io.open(@path)
  stat = file.stat()

  // Reading a pipe would freeze the screen, with its stations still shown as working.
  if stat.kind is not :file { fail file.error(:not_file) }

  if @files.last() is some(newest) and newest.stat().is_same_file(stat) { return }
  if @files.size == max_open_files { _ = @files.remove(1) }
  @files.push(file)
  @read_open_files(on_line)
}

fn Feed.read_open_files(edit self, on_line: fn(Line)) {
  // A failure lets them all go, so that an old file can't hold up the log for good.
  var files = replace(edit @files, [])
  while files.size > 0 {
    // After a rotation, the writer keeps to its old file for a while. It has finished with that
    // once there's something in a newer one, so this has to be asked before the old one's last
    // read.
    is_finished = files[1..].any(newer => newer.size() > 0)
    @read_to_end(files[0], on_line)
    if not is_finished { break }
    _ = files.remove(0)
  }

  @files = files
}

fn Feed.read_to_end(edit self, file: io.File, on_line: fn(Line)) {
  if file.read_exact(@offset - @bookmark.size, @bookmark.size) != @bookmark {
    @offset = 0
    @bookmark = []
    @lines = LineReader.new(max_line_bytes)
  }

  var chunk = List<u8>()
  while file.read_more(@offset, edit chunk) {
    @offset += chunk.size
    @bookmark =
      copy concat([@bookmark, chunk.last_items(bookmark_bytes)]).last_items(bookmark_bytes)
    loop {
      has_line = @lines.next_from_buffer(edit chunk, ended: false) catch _ {
        on_line(:too_long)
        continue
      }

      if not has_line { break }
      on_line(:whole(@lines.line()))
    }
  }
}
