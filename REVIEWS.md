# Reviews

## 2027-01-09, of f25e034
I ran the built program on a pseudo-terminal, and saw four bugs. Times are UTC. Log lines are on the
equator at 11,000 m on 2031-03-01, unless they say otherwise.

### Bugs
**1. A round trip that circles on the way out loses its far end, and its sunrise.**
- Input: the route Home (0°N 10°E), Turn (0°N 20°E), Home, with `--wake` and the landmarks Peak
  (1°N 21.5°E) and Rock (2.5°S 21.6°E). The log has a line every minute, with no gap or jump:
  - From 02:46 at 10°E and 0 m, go east by 0.13° a line, climbing 650 m a line to 11,000 m.
  - From 03:16 at 13.9°E, fly three circles. For k from 1 to 24, the latitude is
    0.17 × (1 − cos 45k°), and the longitude is 13.9 + 0.17 × sin 45k°.
  - From 03:40 at 13.9°E, go on east as before, to 04:06 at 17.28°E.
- Right: the aircraft is on its route and making for Turn, so it has 1,414 km to go. With no circles
  and a takeoff at 03:10, the same last 27 lines give that, with "Lands in 1:37:51", "Sunrise is in
  39 min", both landmarks, and an alarm in 11 min for the sunrise. Rule 3 says that I'm never told of
  no sunrise when there is one. README.md's limit on such routes is only for 50 km after a gap, a
  jump or the first line.
- Seen: "No sunrise during the rest of this flight. Sleep well.", "Lands in 0:58:00", "838 km to go",
  "No landmarks to come" on both sides, and an alarm in 28 min for the landing, with no warning. The
  time to the landing was already wrong at 04:02, and grew with each line until about 04:26. Just one
  circle put the landing 12 minutes early, and the sunrise 13 minutes late, at 19.1°E.

**2. After a suspension, the clock goes back, and the alarm is quiet though the sun is up.**
- Input, in real time on 2027-01-09: the route from 0°N 145°W to 0°N 105°W, with `--wake` and a live
  log whose one line is 14:18:29 at 134.65°W. It says "Sunrise is in 19 min" and "Alarm in 2 min".
  Suspend the program with SIGSTOP. At 14:18:59, add a line for that very second, at 134.584°W. Add
  no more, and resume it with SIGCONT at 14:39:29, two minutes after the sunrise.
- Right: it rings at once, and the time is 14:39. README.md says that after a suspension "it rings
  afterward if the sun is up", and so does rule 9. The line was written on time, so it isn't the
  "live line that's over 15 minutes late" of the limits. A second display, suspended beside it but
  with no line added, rang at once.
- Seen: no bell, the time 14:19, "Sunrise is in 19 min", "Alarm in 2 min" and "Following a recorded
  log". It rang at 14:41, and then said that the sunrise was 17 minutes away.

**3. A round trip is taken to be over if the log also holds the trip before it.**
- Input: the route of bug 1, with `--wake --depart 2031-03-01T03:10:00Z`. The log begins with the
  same trip from the evening before: a line a minute from 18:00 on 02-28, out to 20°E and back in
  steps of 0.125°, climbing and descending 650 m a line, to 10°E and 0 m at 20:40. Then it has 03:10
  at 10°E and 0 m. For a second run, add three lines a minute apart, each 0.13° east and 650 m up.
- Right: what it shows without the evening's lines. At 03:10 that's "Lands in 2:31:38" and "Sunrise
  is in 1 h 37 min". NOTES.md says that a round trip that's yet to leave hasn't landed, and nothing
  says that a log must be emptied between flights. A one-way route after the inbound flight is right.
- Seen: at 03:10, "Landed" and "The flight is over", and `--wake` set no alarm. At 03:13, climbing
  away, "Lands in 0:04:57", "No sunrise during the rest of this flight." and "Wake up for the
  landing!" On a like log it was still wrong 40 minutes and 578 km out, with "607 km to go" for 1,646.

**4. A higher line from hours ago has the whole flight forecast at sea level.**
- Input: the route from 0°N 10°E to 0°N 50°E. The log has 00:00 at 13°E, as if the receiver went quiet
  on the way in, and then a line a minute from 06:00 at 10°E and 0 m.
- Right: the aircraft at the gate climbs to the planned height, and Kilimanjaro is promised to the
  right, as it is without the first line. NOTES.md only holds the height of one that has come down
  "in the last 10 minutes".
- Seen: "No landmarks to come" on both sides, until the line at 06:10. With the same six hours' gap
  before a night departure, the sunrise was 9 minutes late, and the alarm 8.

### For the owner to decide
README.md or NOTES.md allows each of these, but each could hurt a passenger. I saw them all.
- **A late line can make me oversleep.** One live line that's 45 minutes late turned "Alarm in
  27 min, for the landing" into "1 h 12 min", which is after the real landing. Two lines sent again
  from over 2 hours before turned 16 min into 2 h 39 min. Both last until a newer line comes.
- **A log that's emptied, as when it's rotated, can use up the alarm.** The plan takes over until the
  next line. On a delayed flight that rang it for the landing, 2 h 40 min early. Once a key had stopped
  it, it stayed off when the log came back. A wrong hour in one line, or a wrong first line, rings it
  early too.
- **`--wake` does nothing, and doesn't say so, if the log still ends with yesterday's landing.**
  There's still no alarm once today's log has replaced it.
- **A snooze can be short or long.** It was 4 minutes when the sunrise was 5 away, which is the open
  question in NOTES.md. With 3 minutes left, a log that set the time back gave it 10 again.
- **A wrong forecast can have no warning.** A time 40 minutes ahead brought the alarm about 27 minutes
  forward, with no warning until the next line. An aircraft parked at another airfield still had a
  sunrise and a landing to come.

### Tried, with no bug found
- The snooze: again and again, in its last minute, after the sunrise, through previews and changes of
  seat, with 20 odd keys, the mouse and a paste, and the bell on screens from 1 by 1 to 500 by 200.
- The six trips from logs, at an equinox and both solstices. Each sunrise was within 4 seconds of
  NOAA's formulas, and each landing was right to the second, over the date line too.
- Routes and logs with a byte order mark, CRLF, quotes, control characters, NULs, offsets, the years 0
  and 9999, a pole, and the same content twice. A log that's cut short, missing, deleted, linked or
  not a file. The least and greatest speed and height.
- 50,000 waypoints, with 50,000 landmarks along them and a log of 20,000 lines that grows every
  second. It opened in 2.3 s, and answered a key in 0.5 s.

## 2027-01-09, of d96d0c6
The code is the same as in the review above, so I didn't try its bugs again. I ran the built program
on a pseudo-terminal, and saw two more. Times are UTC. Log lines are at 11,000 m on 2031-03-01, unless
they say otherwise. In both bugs every line is true, and the aircraft is exactly on its route.

### Bugs
**1. On a route with two legs that run the same way, a log that misses the start flies it all again,
and the alarm sleeps through the landing.**
- Input: the route Home (0°N 10°E), A (0°N 20°E), B (0.4°N 10°E), End (0.4°N 20°E), with `--wake` and
  the landmark Peak (1°N 11°E). The log begins on the last leg, at 02:00 at 0.4°N 11°E. It has a line
  a minute, each 0.13° further east, to 02:30 at 14.9°E. Then let it go on, descending at 52 m a
  kilometer to 0 m at End, with lines from there at 03:10 and 03:11.
- Right: at 02:30, "Lands in 0:39:14", "567 km to go", "No sunrise during the rest of this flight",
  no landmarks, and "Alarm in 10 min, for the landing". It shows that if the log also has the flight
  up to 02:00. The aircraft has followed the last leg for 434 km, and is 44 km from the first. So
  README.md's limit, of the first 50 km after a gap or the first line, doesn't cover it. Rule 3 says
  that I'm told when there's no sunrise, and rule 9 that the alarm rings before the landing.
- Seen: at 02:30, "Lands in 3:13:16", "2,794 km to go", "There's time to sleep. Sunrise is in 2 h 29
  min", and "Alarm in 2 h 13 min, for the sunrise", with no warning. Peak was promised to both sides,
  for after the real landing. It was wrong all the way down: at 03:10, on the ground at End, it said
  "Lands in 2:33:38". The bell first sounded at 03:11. A log that has the first half hour after the
  takeoff, and is then silent until 02:00, gave the same screen at 02:30.

**2. A turn between two lines slows the whole forecast, and can promise a sunrise that won't come.**
- Input: the route West (0°N 10°E), Corner (0°N 20°E), North (10°N 20°E), with `--wake`. The aircraft
  flies 0.13° a minute, and turns at Corner at 03:10. The log has a line a minute from 02:30 at 0°N
  14.8°E to 02:56 at 18.18°E, and then one at 03:24 at 1.82°N 20°E.
- Right: "Lands in 1:02:55", "No sunrise during the rest of this flight" and "Alarm in 33 min, for
  the landing", as it shows with no silence. The aircraft has held 867 km/h, and is just where that
  speed puts it. NOTES.md lets the logged speed replace the planned 880 km/h, but the forecast is for
  about 610, which is neither. Rule 3 says that I'm told when there's no sunrise.
- Seen: "Lands in 1:29:17", "There's time to sleep. Sunrise is in 1 h 22 min, on the right" and
  "Alarm in 51 min, for the sunrise", with no warning. Such an error lasts for 10 minutes of new lines.
  - It needs no silence. With the turn at 03:00, and a line every 10 minutes from 02:25 to 03:05, it
    said "Lands in 1:42:01" for 1:11:55.
  - A round trip is worse. Fly from 0°N 10°E to 20°E and back at that speed, with the turn at 03:00,
    and a line a minute from 02:20 but none between 02:52 and 03:14. At 03:19, 72 km after the gap,
    it had the right "837 km to go", but "Lands in 2:22:10" for 0:57:55. It promised a sunrise, and
    the alarm was for 21 minutes after the real landing.

### For the owner to decide
README.md or NOTES.md allows each of these, or doesn't speak of it. I saw them all.
- **Waiting at the gate through a sunset uses up the alarm.** On the route from 0°N 10°E to 0°N 110°E,
  with `--wake` and a line a minute at the origin at 0 m from 17:30, it said "Alarm in 7 h 26 min". At
  17:36 it rang, with "Wake up for the sunrise!", since a climb just then would bring the sun back.
  The aircraft never moved. Once a key had stopped it, there was no alarm for the real dawn.
- **A hold over the destination can count as the landing.** Two lines 5 minutes apart, both within
  8 km of it and at 3,000 m, gave "Landed", "0 m" and "The flight is over".
- **So can a stop there before the end of the route.** On A, B, C, B, the stop at B ended the flight.
  A hop of 7 km had "Landed" while it was logged at its own gate.
- **My window's panel can leave out my sunrise.** With `--trip dubai-san-francisco --seat left
  --depart 2031-02-20T01:00:00Z`, it only has "Sunrise on the right" at first. The one on the left,
  13 h 41 min into the flight, isn't counted down until that has passed, though `--wake` is for it.
- **The way that a log missed is drawn straight from the origin.** On London, Dubai, Sydney, Tahiti, a
  first line at 25°S 170°W drew the flight as having gone west, over Canada.

### Tried, with no bug found
- 3,000 logs with known answers, on the six trips and on nine routes that turn, cross or double back.
  They were whole, begun late or had a gap, with a line every 30 seconds to 15 minutes. The bugs above
  came from them. On the six trips, only one landing was over 4 minutes out, and that by under 5.
- 1,000 logs of the six trips, with the waypoints missed by up to 1°, winds, other heights and a
  receiver's noise. The landing was always within 5 minutes or 3%. The landmarks in view, 661 in all,
  and their sides agreed with a navigator's formulas.
- 100 logs flown over the date line and again over 0°, with the same time remaining to the second.
- The trip that's chosen by default, on 365 departures through a year and around the clock. Each had a
  sunrise. `s`, `l` and `t` pressed again and again, and the map over a pole and around the world.
- Options in any order, a route given as the landmarks or the log, and columns that are reordered,
  extra, doubled or missing. A log whose folder is made late or replaced, or whose link is moved.
- Resizing, closing the terminal, and 600 random keys beside a growing log, in under 10 MB.
