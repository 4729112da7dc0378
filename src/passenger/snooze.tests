// Snoozing the alarm.
import server/scenarios { move_clock, wait, write_file }
import ../log_lines { cruising, line_of, march }
import ../samples { at, route_file }
import ./display {
  Display, before_dawn, equator, follow_log, no_sunrise, on_a_machine, open_display, report,
  too_late, wake_for_landing, wake_for_sunrise,
}

fn snoozing(minutes: Int, purpose: Str) -> Text {
  "Snoozing. Alarm in {minutes} min, for the {purpose}"
}

// Snoozes the alarm at 02:46, which is 16 minutes before the sunrise.
fn snoozed_at_first_light() -> Display {
  display = follow_log(cruising())
  report("02:46", 41.58)
  expect display.alarm_row() == wake_for_sunrise and display.bells() == 1
  display.press(" ")
  expect display.alarm_row() == "Snoozing. Alarm in 10 min, for the sunrise"
  display
}

// The keys

test "the space bar snoozes the alarm for 10 minutes by the time on board" with scenarios {
  on_a_machine(() => {
    display = snoozed_at_first_light()
    report("02:50:30", 42.165)
    wait(4s)
    expect display.alarm_row() == snoozing(6, "sunrise") and display.bells() == 1
    report("02:57", 43.01)
    expect display.alarm_row() == wake_for_sunrise and display.bells() == 2
  })
}

test "an alarm for the landing can be snoozed, and snoozed again" with scenarios {
  on_a_machine(() => {
    display = follow_log(cruising(), equator(to: 30.0))
    report("00:47", 26.11)
    display.press(" ")
    expect display.alarm_row() == snoozing(10, "landing") and display.bells() == 1
    expect display.has_row("{no_sunrise} Sleep well.")
    report("00:58", 27.54)
    expect display.alarm_row() == wake_for_landing and display.bells() == 2
    display.press(" ")
    expect display.alarm_row() == snoozing(10, "landing")
  })
}

test "the space bar does nothing when the alarm isn't ringing" with scenarios {
  on_a_machine(() => {
    display = follow_log(cruising())
    display.press(" ")
    expect display.alarm_row() == before_dawn
    report("02:46", 41.58)
    display.press("z")
    display.press(" ")
    expect display.alarm_row() == ""
    report("02:57", 43.01)
    expect display.alarm_row() == "" and display.bells() == 1
  })
}

test "the keys work as usual during a snooze, and only w ends it" with scenarios {
  on_a_machine(() => {
    display = snoozed_at_first_light()
    map = display.screen().text().lines()[1..11].join("\n")
    display.press("z")
    expect not display.shows(map) and display.alarm_row() == snoozing(10, "sunrise")
    display.press("m")
    expect display.shows("Your left window") and display.alarm_row() == snoozing(10, "sunrise")
    display.press(" ")
    expect display.alarm_row() == snoozing(10, "sunrise")

    // Nor does the space bar start the 10 minutes again.
    report("02:50:30", 42.165)
    display.press(" ")
    expect display.alarm_row() == snoozing(6, "sunrise")

    display.press("w")
    expect display.alarm_row() == ""
    report("02:57", 43.01)
    expect display.alarm_row() == "" and display.bells() == 1
  })
}

test "a snooze keeps its sunrise when I move across the aisle from it" with scenarios {
  on_a_machine(() => {
    june = (cruising() + line_of(march("02:36"), 0.0, 40.28)).replace("03-01", "06-10")
    display = follow_log(june, options: "--seat left --wake")
    display.press(" m")
    expect display.shows("across the aisle") and display.alarm_row() == snoozing(10, "sunrise")
    move_clock(10m)
    wait(300ms)
    expect display.alarm_row() == wake_for_sunrise
  })
}

test "a snooze counts down through a paused preview, and then ends it" with scenarios {
  on_a_machine(() => {
    move_clock(at("2031-03-01T00:00:00Z") - Clock.now())
    write_file("route.csv", route_file(equator(to: 13.5)))
    display = open_display("route.csv --wake")
    expect display.shows("Lands in 0:26:32") and display.alarm_row() == wake_for_landing
    display.press(" \x1b[C-")
    expect display.shows("Preview paused") and display.alarm_row() == snoozing(10, "landing")

    move_clock(9m + 55s)
    wait(4s)
    expect display.shows("Preview paused") and display.alarm_row() == snoozing(1, "landing")
    expect display.bells() == 1
    wait(2s)
    expect display.alarm_row() == wake_for_landing and display.bells() == 2
    expect display.shows("00:10 UTC") and not display.shows("Preview")
  })
}

test "t ends a snooze, and gives the alarm that the new trip would start with" with scenarios {
  on_a_machine(() => {
    move_clock(at("2027-01-10T08:10:00Z") - Clock.now())
    display = open_display("--trip new-york-london --wake --depart 2027-01-10T03:00:00Z")
    expect display.shows("Sunrise is in 17 min") and display.alarm_row() == wake_for_sunrise
    display.press(" ")
    expect display.alarm_row() == snoozing(10, "sunrise")
    display.press("t")
    fresh = open_display("--trip london-singapore --wake")
    expect display.alarm_row().starts_with("Alarm in") and display.alarm_row() == fresh.alarm_row()
  })
}

// Close to the sunrise or the landing

test "a snooze that would last until the sunrise ends a minute before it" with scenarios {
  on_a_machine(() => {
    display = snoozed_at_first_light()
    report("02:57", 43.01)
    display.press(" ")
    expect display.shows("Sunrise is in 5 min") and display.alarm_row() == snoozing(4, "sunrise")
    report("03:01", 43.53)
    last_call = "Wake up for the sunrise! {too_late}"
    expect display.shows("Sunrise is in 1 min") and display.alarm_row() == last_call

    // There's no time left for another.
    rung = display.bells()
    display.press(" ")
    wait(2s)
    expect display.alarm_row() == last_call and display.bells() == rung + 1
  })
}

test "a snooze that would last until the landing ends a minute before it" with scenarios {
  on_a_machine(() => {
    display = follow_log(cruising(), equator(to: 30.0))
    report("01:12", 29.36)
    display.press(" ")
    expect display.shows("Lands in 0:04:5") and display.alarm_row() == snoozing(4, "landing")
    move_clock(4m)
    wait(300ms)
    expect display.shows("Lands in 0:00:5")
    expect display.alarm_row() == "Wake up for the landing! {too_late}"
  })
}

test "the alarm's row offers a snooze just while the space bar would give one" with scenarios {
  on_a_machine(() => {
    display = snoozed_at_first_light()
    report("03:00:30", 43.465)
    expect display.alarm_row() == "Wake up for the sunrise! {too_late}"
    display.press(" ")
    expect display.alarm_row() == "Wake up for the sunrise! {too_late}"

    report("03:03", 43.79)
    expect display.alarm_row() == wake_for_sunrise
    display.press(" ")
    expect display.alarm_row() == snoozing(10, "sunrise")
  })
}

test "a snooze that starts once the sun is up has its 10 minutes" with scenarios {
  on_a_machine(() => {
    display = follow_log(cruising())
    report("03:10", 44.7)
    display.press(" ")
    report("03:15:30", 45.415)
    expect display.alarm_row() == snoozing(5, "sunrise") and display.bells() == 1
    report("03:21", 46.13)
    expect display.alarm_row() == wake_for_sunrise and display.bells() == 2
  })
}

// Jumps in the log and the clock

test "a jump during a snooze rings it only if the sun is up or we've landed" with scenarios {
  (east, row, bells) = each(
    (48.0, wake_for_sunrise, 2),
    (30.0, snoozing(8, "sunrise"), 1),
    (40.0, snoozing(8, "sunrise"), 1),
  )

  on_a_machine(() => {
    display = snoozed_at_first_light()
    report("02:47:30", east)
    expect display.shows("Skipped log line 15") and display.alarm_row() == snoozing(10, "sunrise")
    report("02:48:30", east + 0.13)
    expect display.alarm_row() == row and display.bells() == bells
  })
}

test "a jump to the destination rings a snooze, and the next one has 10 minutes" with scenarios {
  on_a_machine(() => {
    display = follow_log(cruising(), equator(to: 30.0))
    report("00:47", 26.11)
    display.press(" ")
    report("00:48", 30.0)
    report("00:49", 30.0)
    expect display.shows("Landed") and display.alarm_row() == wake_for_landing

    display.press(" ")
    report("00:54:30", 30.0)
    expect display.alarm_row() == snoozing(5, "landing") and display.bells() == 2
    move_clock(5m)
    wait(300ms)
    expect display.alarm_row() == wake_for_landing and display.bells() == 3
  })
}

test "a snooze still rings within 10 minutes if the time on board is set back" with scenarios {
  is_log_emptied = each(false, true)
  on_a_machine(() => {
    display = snoozed_at_first_light()
    if is_log_emptied { write_file("log.csv", "") } else { move_clock(-24h) }
    wait(2s)
    expect display.alarm_row() == snoozing(10, "sunrise") and display.bells() == 1
    move_clock(10m)
    wait(300ms)
    expect display.alarm_row() == wake_for_sunrise and display.bells() == 2
  })
}
