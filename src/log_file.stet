// Follows a position log on the disk as it grows.
import io
import ./position_log { PositionLog }

// This covers a line or two.
const tail_size = 128

pub type LogFile {
  pub readonly log: PositionLog = PositionLog.new(),
  bytes_read: Size = 0,
  tail: List<u8> = [],  // the last of those bytes
}

pub fn LogFile.new() -> LogFile { LogFile {} }

// Reads whatever has been added. If the file no longer ends as it did where the last read stopped,
// it has been cut short or replaced, and is read again from the top.
pub fn LogFile.catch_up(edit self, path: Path) {
  // A pipe can't be read twice, and opening one would wait for a writer.
  if io.stat(path) is some(found) and found.kind is not :file { fail io.error(path, :not_file) }

  file = io.open(path)
  if file.read_exact(@bytes_read - @tail.size, @tail.size) != @tail { self = LogFile.new() }
  file.read_with(@bytes_read, chunk => {
    @log.add(chunk)
    @bytes_read += chunk.size
    @tail = (@tail + chunk.last_items(tail_size)).last_items(tail_size)
  })
}
