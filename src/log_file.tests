import system { FakeDisk }
import ./flight { airliner }
import ./log_lines { line_of }
import ./samples { at }

with Fs, Disk, FileInfo, FileControl = FakeDisk.new()

fn line(minute: Int) -> Text {
  line_of(at("2027-01-09T12:00:00Z") + 1m * minute, 0.0, F64(minute) / 10.0)
}

// Writes the file, and returns the minute of the latest fix once it has been read.
fn minute_after(edit follower: LogFile, contents: Str) -> Int? {
  Fs.write_file("log.csv", contents)
  follower.catch_up("log.csv")
  (try follower.log.latest).time.seconds() / 60 % 60
}

test "each line is read once, even if it's written in two parts" {
  run_as_written()
  var follower = LogFile.new(airliner.speed)
  expect minute_after(edit follower, "") is none
  expect minute_after(edit follower, line(1)) == 1
  expect minute_after(edit follower, line(1) + line(2)[..line(2).size - 5]) == 1
  expect minute_after(edit follower, line(1) + line(2) + line(3)) == 3
  expect minute_after(edit follower, line(1) + line(2) + line(3)) == 3
  expect follower.log.skipped_count == 0 and follower.log.history.trail.size == 3
}

test "a file that's replaced is read from the top, whether it's shorter, as long or longer" {
  run_as_written()
  var follower = LogFile.new(airliner.speed)
  expect minute_after(edit follower, line(40) + line(41)) == 41
  count = each(1, 2, 9)
  expect minute_after(edit follower, List.filled_by(count, i => line(10 + i)).join("")) == 9 + count
  expect follower.log.skipped_count == 0 and follower.log.history.trail.size == count
}

test "a file that's mended near the top is read again, though it ends just as it did" {
  run_as_written()
  var follower = LogFile.new(airliner.speed)
  rest = List.filled_by(6, i => line(11 + i)).join("")
  expect minute_after(edit follower, line(50) + rest) == 50
  expect minute_after(edit follower, line(10) + rest) == 16
}

// It goes 44 km in a minute.
test "a fast aircraft has the same reach once its file is replaced" {
  run_as_written()
  var follower = LogFile.new(2000.0)
  _ = minute_after(edit follower, line(9))
  expect minute_after(edit follower, line(0) + "2027-01-09T12:01:00Z,0,0.4,11000\n") == 1
}

type Change = append(minute: u8) | rewrite(at: u8, byte: u8) | cut(size: u8)

test "however the file is changed, the log is what a fresh reading of it gives" (
  changes: List<Change>,
) {
  run_as_written()
  var follower = LogFile.new(airliner.speed)
  var contents = List.filled_by(8, i => line(i)).join("").into_bytes()
  for change in changes {
    match change {
      :append(minute) => contents.extend(line(minute % 60))
      :rewrite(at, byte) => if at < contents.size { contents[at] = byte }
      :cut(size) => contents.truncate(size)
    }

    io.save("log.csv", contents)
    follower.catch_up("log.csv")
    var fresh = PositionLog.new()
    fresh.add(contents)
    log = follower.log
    expect (log.latest, log.history) == (fresh.latest, fresh.history)
    expect (log.skipped_count, log.last_skipped) == (fresh.skipped_count, fresh.last_skipped)
  }
}

test "a file that goes missing keeps what it said" {
  run_as_written()
  var follower = LogFile.new(airliner.speed)
  _ = minute_after(edit follower, line(1))
  io.remove("log.csv")
  expect follower.catch_up("log.csv") fails io.Error { reason: :missing, .. }
  expect follower.log.latest is not none
}

test "a read that fails loses nothing, and repeats nothing" {
  var follower = LogFile.new(airliner.speed)
  Fs.write_file("log.csv", List.filled_by(9, i => line(i)).join(""))
  simulate(
    () => for _ in 0..2 {
      follower.catch_up("log.csv") catch _ {}
    }
  )
  follower.catch_up("log.csv")
  expect follower.log.skipped_count == 0 and follower.log.history.trail.size == 9
}
