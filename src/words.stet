// How times, distances and positions are written on the screen.
import time
import ./globe { Point }
import ./window { Side }

// Rounds up, so that a countdown reaches 0:00:00 when its event happens and not before.
pub fn countdown(left: Duration) -> Text {
  require left >= 0s

  seconds = left.round_up(1s).seconds()
  "{seconds / 3600}:{(seconds / 60 % 60).zero_pad(2)}:{(seconds % 60).zero_pad(2)}"
}

pub fn minutes(left: Duration) -> Text {
  require left >= 0s

  count = left.round_up(1m) / 1m
  if count < 60 { "{count} min" } else { "{count / 60} h {(count % 60).zero_pad(2)} min" }
}

// Rounds down, so that a view is never promised for longer than it lasts.
pub fn at_least(left: Duration) -> Text {
  require left >= 0s

  if left < 1m { "{left.seconds()} s" } else { minutes(left.round_down(1m)) }
}

// Every time is shown in UTC, which doesn't jump at a time zone or at the date line.
pub fn date_and_time(moment: Moment) -> Text { "{time.date(moment)} {clock(moment)} UTC" }

pub fn clock(moment: Moment) -> Text {
  parts = time.time_of_day(moment)
  "{parts.hour.zero_pad(2)}:{parts.minute.zero_pad(2)}"
}

pub fn whole(amount: F64) -> Text {
  (amount.round().to_int() else panic("an amount is finite")).with_commas()
}

pub fn position(point: Point) -> Text {
  "{degrees(globe.latitude(point), 'N', 'S')} {degrees(globe.longitude(point), 'E', 'W')}"
}

fn degrees(angle: F64, positive: Char, negative: Char) -> Text {
  "{angle.abs().to_fixed(1)}°{if angle < 0.0 { negative } else { positive }}"
}

pub fn direction(side: Side?, bearing: F64) -> Text {
  match side {
    some(facing) => "on the {facing.name}"
    none => if bearing.abs() < 90.0 { "dead ahead" } else { "behind us" }
  }
}

// Says where to look from a side window.
pub fn part_of_window(bearing: F64) -> Str {
  if bearing.abs() < 60.0 { return "toward the nose" }
  if bearing.abs() > 120.0 { "toward the tail" } else { "off the wing" }
}

test direction {
  :left, -45.0  => "on the left"
  :right, 135.0 => "on the right"
  none, 9.0     => "dead ahead"
  none, -9.0    => "dead ahead"
  none, 171.0   => "behind us"
  none, -171.0  => "behind us"
}

expect part_of_window(-12.0) == "toward the nose" and part_of_window(150.0) == "toward the tail"
expect part_of_window(90.0) == "off the wing" and part_of_window(-90.0) == "off the wing"
expect minutes(59m + 1s) == "1 h 00 min" and minutes(1s) == "1 min"
expect at_least(59_999ms) == "59 s" and at_least(1m) == "1 min" and at_least(119s) == "1 min"
expect countdown(0s) == "0:00:00" and countdown(1ms) == "0:00:01"
expect countdown(26h + 3m + 9s) == "26:03:09"
expect date_and_time(Moment.epoch() + 65m) == "1970-01-01 01:05 UTC"
expect position(globe.point(-33.94, -179.96)) == "33.9°S 180.0°W"
