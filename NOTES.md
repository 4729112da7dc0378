# Notes

## Open questions
- **Does a tall peak count from beyond the horizon?** The spec says "within the horizon", so it
  doesn't. A landmark is a point at sea level, and a mountain may show earlier than it's promised.
- **What is "that side"?** A side window can't see along the fuselage, so anything within 10° of
  the nose or the tail belongs to neither side.
- **Does "no sunrise during the flight" count one that's over?** The display speaks of the rest of
  the flight, since that's what a passenger can still wait for.

## Rules that must always hold
1. I'm promised a landmark only while it's within the horizon, and on my side of the aircraft.
2. The countdown ends when the sun really crosses the horizon at our height, and it names the side
   that will see it.
3. If there's no sunrise to wait for, I'm told so. I'm never told so when there is one.
4. Crossing the date line never breaks the drawn route, and never changes the time remaining.
5. A half-written, damaged or late line in the position log never moves the aircraft. The one
   exception is two lines in a row that go on from over an hour before the latest. Those mean that
   the latest had the wrong date, and the display follows them.
