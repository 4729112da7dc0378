# Notes

## Open questions
None.

## Rules that must always hold
1. I'm promised a landmark only while it's within the horizon, and on my side of the aircraft.
2. The countdown ends when the sun really crosses the horizon at our height, and it names the side
   that will see it.
3. If there's no sunrise to wait for, I'm told so. I'm never told so when there is one.
4. Crossing the date line never breaks the drawn route, and never changes the time remaining.
5. A line in the position log never moves the aircraft if it's half-written, damaged, late, or out
   of reach of the latest position. There are two exceptions, each for the second of two in a row:
   - They go on from over an hour before the latest. So the latest had the wrong date, and the
     display follows them.
   - The first was skipped as out of reach, and the second is later and within reach of it. The
     speed, height and course then start afresh, as if the log began at the second.
6. In a good log, one stray line that no aircraft could have flown to changes nothing but the
   warning, unless it's the log's first line. That one is believed.
7. When the aircraft really is somewhere else, two lines in a row from there put it there.
8. The date line makes no difference to whether a line is believed.
9. I never sleep through what the alarm is set for. It rings before that sunrise or landing, or as
   soon as a jump shows that the sun is up or we've landed.
10. Nothing that I preview makes the alarm ring, moves it, or keeps it from ringing.
11. The bell never sounds unless I set the alarm. Once I've stopped it, it's quiet until I set it
    again. A snooze isn't a stop.
12. A snoozed alarm always rings again, unless I turn it off or take another trip.
13. The space bar never sets an alarm that's off.
14. A suspension never sets the time on board back.
15. The alarm never rings for a sunrise that's only our climb at dusk, and I still get it for the
    dawn.
16. While a true log follows the route, turns and circles don't make me sleep through the landing,
    or tell me that there's no sunrise when there is one.

## Other rules
- Every time is shown in UTC.
- A landmark is a point at sea level, so a peak beyond the horizon isn't promised. Nor is anything
  within 10° of the nose or the tail, even if we fly over it.
- The aircraft keeps one ground speed, climbs 45 m a kilometer, and descends at 3° to sea level.
- The sun is up while its top edge is above the horizon at the aircraft's height. So a climb just
  after sunset can bring a sunrise, and a descent just after sunrise can bring a sunset.
- A wait is rounded up, and the time that a landmark will stay in view is rounded down.
- The advice is to stay awake when the sunrise is 45 minutes away or less, unless it's across the
  aisle. It's about the next sunrise, even if the alarm is for a later one.
- With a seat, the advice says "on your side" or "across the aisle". The panels' own lines still say
  left and right.
- The sun is "rising now" for up to 5 minutes after the flight's last sunrise, and at no other time.
- Before the departure, a flight with no sunrise says "No sunrise during this flight.", and whether
  the sun will be up or it will be dark when we leave. In the air, it speaks of the rest of the
  flight, and of the sky now.
- A place that repeats the one before it in a route is dropped. Two in a row that are exactly
  opposite are refused, since there's no shortest way between them.
- A mistake in the route or the landmarks stops the program with exit code 1. A mistake in the log
  is shown and skipped, and a log that can't be read is tried again.
- A line is within reach of an earlier one if it's at most 1 km from it, plus what 1,500 km/h covers
  in the time between, and at most 300 m above or below it, plus 50 m a second. One and a half times
  the planned speed is used if that's more.
- After a jump, the way flown is kept, but for the position that the two lines overruled.
- A line whose latitude, longitude and height are all zero is damaged, whatever its time says. It's
  what a receiver writes when it has no position.
- Blank lines and headers in the log don't count as lines in rule 5. A damaged line does, so the
  lines on each side of it aren't in a row.
- Until the log has a position, the route is flown by the clock. If the log goes quiet, the aircraft
  flies on by estimate, and the screen says so after 2 minutes.
- From a logged position, the aircraft holds its course for a minute, or for half of the way that's
  left if that's less, and then makes for the next waypoint.
- Once the log has followed one leg for 50 km since its first line, a gap or a jump, we're on that
  leg, unless another fits about as well. An aircraft that only drifts then stays on it.
- A gap is over 5 minutes or at least 50 km between two lines, and half as long again as the time
  between the two before or the two after. So a log that's always sparse has none.
- Circling or holding uses up none of the route. An aircraft that has gone 100 km back along its
  leg, and goes on for 50 km more, is on any leg nearby that leads that way.
- While the last 10 minutes have been level, the logged speed and height replace the planned ones.
  A silence of over 30 minutes doesn't count as level flight. Nor does flight below half of the
  planned height, while over half of the route's length is still to go.
- Between two lines, the aircraft flew at least a straight line, and at most the way around the
  turns that the route or the log makes there. Within that, it kept the speed of its last 10 minutes
  of level flight, or else the planned one. That also says whether it has passed a round trip's far
  end. A high aircraft that turns by over 15° and gets less than half as far as expected is
  circling, and keeps its speed too.
- An aircraft that has come down over 700 m in the last 10 minutes isn't forecast to climb again.
- An aircraft is seen to be flying once two lines show it at 150 km/h, or at half of its planned
  speed if that's less.
- One that isn't, within 8 km of its origin, waits there until `--depart`. After that time, or
  without it, it's taken to be leaving now.
- One that isn't, within 8 km of its destination, has landed, unless it's a round trip yet to leave.
- The clock is the computer's, unless the log is a recording. Then it runs on from the latest line.
  A log is a recording if that line is in the future, arrives over 15 minutes late, or is the first
  that's seen and belongs to a flight that landed over an hour ago.
- Over 3 seconds between two reads of the log is a suspension. A line that was written during one
  moves the clock only if it's ahead of it, or is the first of a recording. So a live log stays
  live, and a recording runs on. Nor does the latest suspension count toward how late a live line
  is.
- A log that's cut short, edited or replaced is read again from the top.
- My sunrise is the first to come that's neither across the aisle nor a climb at dusk. That's one
  that comes while we're climbing, between noon and midnight by the sun on the ground below. The
  advice and the panels still tell of it.
- First light is the last time before my sunrise, in the same night, that the sun climbs to 6° below
  where it rises at our height.
- The alarm is for first light, but at most 45 minutes before my sunrise, and just that long before
  if the night never gets that dark. It's for 30 minutes before the landing if that's earlier.
- Neither time is before the departure, or before the latest logged position. A tie is for the
  sunrise, so the alarm is for the sunrise if both had come by then.
- The alarm goes by the time on board and the latest forecast, and rings at once if its time has
  come. After the landing, `w` and `--wake` don't set it.
- An alarm for a sunrise also rings when a jump takes us past that sunrise into daylight. That's
  when the sun is up, and we've reached either the time when its night was to begin or the place
  where it was to rise. But if the sun will set again in the first half of what was left of that
  night, it's still the evening before, and the alarm waits. So it does before that sunrise's time,
  if it's between noon and midnight, and the sun would be down at the height that was logged before.
- A ringing alarm ends any preview, sounds the bell every 2 seconds, and keeps what it's for. The
  advice then leaves out "Sleep well." The space bar snoozes it, `q` quits, and any other key only
  turns it off, even Ctrl-C. The mouse and a paste don't stop it.
- A snooze lasts 10 minutes by the time on board, and keeps what it's for, whatever the seat or the
  forecast. If that time is set back, the snooze never has more than 10 minutes left.
- A snooze that would end after the landing, or under 2 seconds before it, ends a minute before it.
  One for the sunrise does the same for the next sunrise on either side, unless that's a climb at
  dusk. Both follow the forecast. In that last minute, the space bar leaves the alarm ringing, and
  its row says that it's too late to snooze.
- A snooze rings at once when a jump lands us, or takes us past its sunrise into daylight. A landing
  or a sunrise that had come before I pressed the space bar doesn't shorten it.
