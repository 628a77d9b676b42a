// Follows the heartbeat log as it grows, and as it's rotated, emptied or rewritten.
import io

const bookmark_bytes = 256

// `bookmark` is a copy of the bytes just before `offset`. If the file no longer has them there, it
// isn't the same log, and is read from its start. Reading a heartbeat twice does no harm.
pub type Feed { path: Path, offset: Int = 0, bookmark: List<u8> = [] }

pub fn Feed.new(path: Path) -> Feed { Feed { path } }

// Passes on each line that has been completed since the last call. Half a line is left for later,
// since a delay of 12.5 that was cut short would read as 1.
pub fn Feed.poll(edit self, on_line: fn([u8])) {
  file = io.open(@path)

  // Reading a pipe would freeze the screen, with its stations still shown as working.
  if file.stat().kind is not :file { fail file.error(:not_file) }

  if file.read_exact(@offset - @bookmark.size, @bookmark.size) != @bookmark {
    (@offset, @bookmark) = (0, [])
  }

  var unread = List<u8>()
  loop {
    searched = unread.size
    if not file.read_more(@offset + searched, edit unread) { return }
    end = searched + (unread[searched..].find_last('\n') else continue)
    for line in unread[..end].split('\n') { on_line(line) }
    @offset += end + 1
    @bookmark = copy unread[..=end].last_items(bookmark_bytes)
    unread.remove_range(0, end + 1)
  }
}
