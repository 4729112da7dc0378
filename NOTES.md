# Notes

## Open questions
Should these two be mended? A longer search by the test "wherever we hold, and for however long, it
uses up none of the route" finds them, with lines 4 minutes apart. Both are among README.md's
limits, but that test doesn't allow for them, so on a rare draw it fails.
- A long hold at a sharp turn can skip a lap, for good, and so hide a sunrise. The input is
  `two_laps`, 20% flown, and 8 laps to the left with a radius of 7 km and straights of 49 km. The
  hold is taken for turning back, and after that the second lap fits as well as the first.
- A hold that's hidden just before a sharp turn is taken for that turn, for one line. The input is
  `out_and_back`, 46% flown, and 1 lap to the right with a radius of 5 km and straights of 6 km.

## Rules that must always hold
1. I'm promised a landmark only while it's within the horizon, and on my side of the aircraft.
2. The countdown ends when the sun really crosses the horizon at our height, and it names the side
   that will see it.
3. If there's no sunrise to wait for, I'm told so. I'm never told so when there is one.
4. Crossing the date line never breaks the drawn route, changes the time remaining, or makes a
   difference to whether a line of the log is believed.
5. The log's first position is believed. After that, a line that's half-written, damaged, late or
   out of reach of the latest position changes nothing but the warning, unless it's the second of
   two in a row like these, which always moves the aircraft:
   - They go on from over an hour before the latest position. So that had the wrong date.
   - The first was skipped as out of reach, and the second is later and within reach of it. That's a
     jump, and the speed, height and course start afresh, as if the log began at the second.
6. I never sleep through what the alarm is set for. It rings before that sunrise or landing, or as
   soon as a jump shows that the sun is up or we've landed. If I snooze it, it rings again, unless I
   turn it off or take another trip.
7. Nothing that I preview makes the alarm ring, moves it, or keeps it from ringing.
8. The bell never sounds unless I set the alarm, which the space bar never does. Once I've stopped
   it, it's quiet until I set it again. A snooze isn't a stop.
9. The alarm never rings for a sunrise that's only our climb at dusk, and I still get it for the
   dawn.
10. A suspension never sets the time on board back.
11. While a true log follows the route, turns and circles don't make me sleep through the landing,
    or tell me that there's no sunrise when there is one. This holds within README.md's limits on
    circles and sharp turns.

## Other rules
### The route and the screen
- A place that repeats the one before it in a route is dropped. Two in a row that are exactly
  opposite are refused, since there's no shortest way between them.
- A mistake in the route or the landmarks stops the program with exit code 1.
- The aircraft keeps one ground speed, climbs 45 m a kilometer, and descends at 3° to sea level.
- The sun is up while its top edge is above the horizon at the aircraft's height. So a descent just
  after sunrise can bring a sunset.
- A landmark is a point at sea level, so a peak beyond the horizon isn't promised. It's in the dark
  while the sun is over 6° below level there.
- Every time is shown in UTC. A wait is rounded up, and the time that a landmark will stay in view
  is rounded down.
- The advice is to stay awake when the sunrise is 45 minutes away or less, unless it's across the
  aisle. With a seat, it says "on your side" or "across the aisle".
- Before the departure, a flight with no sunrise says "No sunrise during this flight." In the air,
  the advice speaks of the rest of the flight.

### Reading the log
- A log that can't be read is tried again. One that's cut short, edited or replaced is read again
  from the top.
- A line is within reach of an earlier one if it's at most 1 km from it, plus what 1,500 km/h covers
  in the time between, and at most 300 m above or below it, plus 50 m a second. One and a half times
  the planned speed is used if that's more.
- Blank lines and headers don't count as lines in rule 5. A damaged line does, so the lines on each
  side of it aren't in a row. A receiver's `0,0,0` is damaged, whatever its time says.
- After a jump, the way flown is kept, but for the position that the two lines overruled.
- Until the log has a position, the route is flown by the clock. If the log goes quiet, the aircraft
  flies on by estimate, and the screen says so after 2 minutes.

### The time on board
- It's the computer's time, unless the log is a recording. Then it runs on from the latest line. A
  log is a recording if that line is in the future, arrives over 15 minutes late, or is the first
  that's seen and belongs to a flight that landed over an hour ago.
- Over 3 seconds between two reads of the log is a suspension. A line that was written during one
  moves the clock only if it's ahead of it, or is the first of a recording. So a live log stays
  live, and a recording runs on.

### The flight from a logged position
- The aircraft holds its course for a minute, or for half of the way that's left if that's less, and
  then makes for the next waypoint.
- It's seen to be flying once two lines show it at 150 km/h, or at half of its planned speed if
  that's less. One that isn't, within 8 km of its origin, waits there until `--depart`. After that
  time, or without it, it's taken to be leaving now. Within 8 km of its destination it has landed,
  unless it's a round trip yet to leave.
- Once the log has followed one leg for 50 km since its first line, a gap or a jump, we're on that
  leg, unless another fits about as well. An aircraft that only drifts then stays on it.
- A gap is over 5 minutes or at least 50 km between two lines, and half as long again as the time
  between the two before or the two after. So a log that's always sparse has none.
- Circling or holding uses up none of the route. An aircraft that has gone 100 km back along its
  leg, and goes on for 50 km more, is on any leg nearby that leads that way.
- While the last 10 minutes have been level, the logged speed and height replace the planned ones,
  unless that's too slow to be flying. A silence of over 30 minutes doesn't count as level flight.
  Nor does flight below half of the planned height, while over half of the route's length is still
  to go. An aircraft that has come down over 700 m in those minutes isn't forecast to climb again.
- Between two lines, the aircraft flew at least a straight line, and at most the way around the
  turns that the route or the log makes there. Within that, it kept the speed of its last 10 minutes
  of level flight, or else the planned one. That also says whether it has passed a round trip's far
  end. A high aircraft that turns by over 15° and gets less than half as far as expected is
  circling, and keeps its speed too.

### The alarm
- First light is the last time before my sunrise, in the same night, that the sun climbs to 6° below
  where it rises at our height. If the night never gets that dark, the alarm is for 45 minutes
  before that sunrise.
- If the alarm's times for the sunrise and for the landing tie, it's for the sunrise. So it is if
  both had come by the departure, or by the latest logged position.
- After the landing, `w` and `--wake` don't set it.
- A jump has taken us past its sunrise when the sun is up, and we've reached either the time when
  its night was to begin or the place where it was to rise. But before that sunrise's time, it may
  still be the evening, and then the alarm waits. That's if the sun will set again in the first half
  of what was left of the night, or if it's between noon and midnight and the sun would be down at
  the height that was logged before.
- A ringing alarm ends any preview, and keeps what it's for. The advice then leaves out "Sleep
  well." Ctrl-C only turns it off, as other keys do. The mouse and a paste don't stop it.
- A snooze is cut short if it would end after the landing, or under 2 seconds before it. One for the
  sunrise is also cut short for the next sunrise on either side, unless that's a climb at dusk. Both
  follow the forecast. A landing or a sunrise that had come before I pressed the space bar doesn't
  shorten it.
