# Reviews

## 2027-01-09, of f25e034
I ran the built program on a pseudo-terminal, and saw four bugs. Times are UTC. Log lines are on the
equator at 11,000 m on 2031-03-01, unless they say otherwise.

### Bugs
**1. A round trip that circles on the way out loses its far end, and its sunrise.**
- Input: the route Home (0°N 10°E), Turn (0°N 20°E), Home, with `--wake` and the landmarks Peak
  (1°N 21.5°E) and Rock (2.5°S 21.6°E). The log has a line every minute, with no gap or jump:
  - From 02:46 at 10°E and 0 m, go east by 0.13° a line, climbing 650 m a line to 11,000 m.
  - From 03:16 at 13.9°E, fly three circles. For k from 1 to 24, the latitude is
    0.17 × (1 − cos 45k°), and the longitude is 13.9 + 0.17 × sin 45k°.
  - From 03:40 at 13.9°E, go on east as before, to 04:06 at 17.28°E.
- Right: the aircraft is on its route and making for Turn, so it has 1,414 km to go. With no circles
  and a takeoff at 03:10, the same last 27 lines give that, with "Lands in 1:37:51", "Sunrise is in
  39 min", both landmarks, and an alarm in 11 min for the sunrise. Rule 3 says that I'm never told of
  no sunrise when there is one. README.md's limit on such routes is only for 50 km after a gap, a
  jump or the first line.
- Seen: "No sunrise during the rest of this flight. Sleep well.", "Lands in 0:58:00", "838 km to go",
  "No landmarks to come" on both sides, and an alarm in 28 min for the landing, with no warning. The
  time to the landing was already wrong at 04:02, and grew with each line until about 04:26. Just one
  circle put the landing 12 minutes early, and the sunrise 13 minutes late, at 19.1°E.

**2. After a suspension, the clock goes back, and the alarm is quiet though the sun is up.**
- Input, in real time on 2027-01-09: the route from 0°N 145°W to 0°N 105°W, with `--wake` and a live
  log whose one line is 14:18:29 at 134.65°W. It says "Sunrise is in 19 min" and "Alarm in 2 min".
  Suspend the program with SIGSTOP. At 14:18:59, add a line for that very second, at 134.584°W. Add
  no more, and resume it with SIGCONT at 14:39:29, two minutes after the sunrise.
- Right: it rings at once, and the time is 14:39. README.md says that after a suspension "it rings
  afterward if the sun is up", and so does rule 9. The line was written on time, so it isn't the
  "live line that's over 15 minutes late" of the limits. A second display, suspended beside it but
  with no line added, rang at once.
- Seen: no bell, the time 14:19, "Sunrise is in 19 min", "Alarm in 2 min" and "Following a recorded
  log". It rang at 14:41, and then said that the sunrise was 17 minutes away.

**3. A round trip is taken to be over if the log also holds the trip before it.**
- Input: the route of bug 1, with `--wake --depart 2031-03-01T03:10:00Z`. The log begins with the
  same trip from the evening before: a line a minute from 18:00 on 02-28, out to 20°E and back in
  steps of 0.125°, climbing and descending 650 m a line, to 10°E and 0 m at 20:40. Then it has 03:10
  at 10°E and 0 m. For a second run, add three lines a minute apart, each 0.13° east and 650 m up.
- Right: what it shows without the evening's lines. At 03:10 that's "Lands in 2:31:38" and "Sunrise
  is in 1 h 37 min". NOTES.md says that a round trip that's yet to leave hasn't landed, and nothing
  says that a log must be emptied between flights. A one-way route after the inbound flight is right.
- Seen: at 03:10, "Landed" and "The flight is over", and `--wake` set no alarm. At 03:13, climbing
  away, "Lands in 0:04:57", "No sunrise during the rest of this flight." and "Wake up for the
  landing!" On a like log it was still wrong 40 minutes and 578 km out, with "607 km to go" for 1,646.

**4. A higher line from hours ago has the whole flight forecast at sea level.**
- Input: the route from 0°N 10°E to 0°N 50°E. The log has 00:00 at 13°E, as if the receiver went quiet
  on the way in, and then a line a minute from 06:00 at 10°E and 0 m.
- Right: the aircraft at the gate climbs to the planned height, and Kilimanjaro is promised to the
  right, as it is without the first line. NOTES.md only holds the height of one that has come down
  "in the last 10 minutes".
- Seen: "No landmarks to come" on both sides, until the line at 06:10. With the same six hours' gap
  before a night departure, the sunrise was 9 minutes late, and the alarm 8.

### For the owner to decide
README.md or NOTES.md allows each of these, but each could hurt a passenger. I saw them all.
- **A late line can make me oversleep.** One live line that's 45 minutes late turned "Alarm in
  27 min, for the landing" into "1 h 12 min", which is after the real landing. Two lines sent again
  from over 2 hours before turned 16 min into 2 h 39 min. Both last until a newer line comes.
- **A log that's emptied, as when it's rotated, can use up the alarm.** The plan takes over until the
  next line. On a delayed flight that rang it for the landing, 2 h 40 min early. Once a key had stopped
  it, it stayed off when the log came back. A wrong hour in one line, or a wrong first line, rings it
  early too.
- **`--wake` does nothing, and doesn't say so, if the log still ends with yesterday's landing.**
  There's still no alarm once today's log has replaced it.
- **A snooze can be short or long.** It was 4 minutes when the sunrise was 5 away, which is the open
  question in NOTES.md. With 3 minutes left, a log that set the time back gave it 10 again.
- **A wrong forecast can have no warning.** A time 40 minutes ahead brought the alarm about 27 minutes
  forward, with no warning until the next line. An aircraft parked at another airfield still had a
  sunrise and a landing to come.

### Tried, with no bug found
- The snooze: again and again, in its last minute, after the sunrise, through previews and changes of
  seat, with 20 odd keys, the mouse and a paste, and the bell on screens from 1 by 1 to 500 by 200.
- The six trips from logs, at an equinox and both solstices. Each sunrise was within 4 seconds of
  NOAA's formulas, and each landing was right to the second, over the date line too.
- Routes and logs with a byte order mark, CRLF, quotes, control characters, NULs, offsets, the years 0
  and 9999, a pole, and the same content twice. A log that's cut short, missing, deleted, linked or
  not a file. The least and greatest speed and height.
- 50,000 waypoints, with 50,000 landmarks along them and a log of 20,000 lines that grows every
  second. It opened in 2.3 s, and answered a key in 0.5 s.
