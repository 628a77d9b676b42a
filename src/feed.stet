// Follows the heartbeat log as it grows, and as it's rotated, emptied or rewritten.
import io

const bookmark_bytes = 256

// `file` stays open, so that its last lines can still be read once it has been renamed or removed.
//
// `bookmark` is a copy of the bytes just before `offset`. If the file no longer has them there, it
// isn't the same log, and is read from its start.
pub type Feed { path: Path, file: io.File? = none, offset: Int = 0, bookmark: List<u8> = [] }

pub fn Feed.new(path: Path) -> Feed { Feed { path } }

// Passes on each line that has been completed since the last call. Half a line is left for later,
// since a delay of 12.5 that was cut short would read as 1.
pub fn Feed.poll(edit self, on_line: fn([u8])) {
  newest = open_log(@path) catch e {
    @read_on(on_line)
    fail e
  }

  // After a rotation, the writer keeps to the old file for a while. It has finished with that one
  // once there's something in the new one, so this has to be asked before the old one's last read.
  is_in_use = newest.size() > 0
  @read_on(on_line)
  if is_in_use or @file is none {
    @file = newest
    @read_on(on_line)
  }
}

fn open_log(path: Path) -> io.File {
  file = io.open(path)

  // Reading a pipe would freeze the screen, with its stations still shown as working.
  if file.stat().kind is not :file { fail file.error(:not_file) }
  file
}

// Reads to the end of the open file. One that fails is let go, so it can't hold up its successor.
fn Feed.read_on(edit self, on_line: fn([u8])) {
  file = @file.take() else return
  if file.read_exact(@offset - @bookmark.size, @bookmark.size) != @bookmark {
    (@offset, @bookmark) = (0, [])
  }

  var unread = List<u8>()
  loop {
    searched = unread.size
    if not file.read_more(@offset + searched, edit unread) { break }
    end = searched + (unread[searched..].find_last('\n') else continue)
    for line in unread[..end].split('\n') { on_line(line) }
    @offset += end + 1
    @bookmark = copy unread[..=end].last_items(bookmark_bytes)
    unread.remove_range(0, end + 1)
  }

  @file = file
}
