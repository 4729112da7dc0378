// Follows a position log on the disk as it grows.
import crc { crc32 }
import io
import ./flight { Speed }
import ./position_log { PositionLog }

pub type LogFile {
  pub readonly log: PositionLog,
  bytes_read: Size = 0,
  checksum: u32 = 0,  // of those bytes
}

pub fn LogFile.new(planned_speed: Speed) -> LogFile {
  LogFile { log: PositionLog.new(planned_speed) }
}

// Reads whatever has been added. If the file no longer begins with what has been read, it has been
// cut short or replaced, and is read again from the top.
pub fn LogFile.catch_up(edit self, path: Path) {
  // A pipe can't be read twice, and opening one would wait for a writer.
  if io.stat(path) is some(found) and found.kind is not :file { fail io.error(path, :not_file) }

  file = io.open(path)
  if not @is_start_of(file) { self = LogFile.new(@log.planned_speed) }
  file.read_with(@bytes_read, chunk => {
    @log.add(chunk)
    @bytes_read += chunk.size
    @checksum = crc32(@checksum, chunk)
  })
}

fn LogFile.is_start_of(self, file: io.File) -> Bool {
  var size = 0, checksum: u32 = 0
  file.read_with(max_bytes: @bytes_read, chunk => {
    size += chunk.size
    checksum = crc32(checksum, chunk)
  })

  (size, checksum) == (@bytes_read, @checksum)
}
