// Setting the alarm, and what rings and stops it.
import server/scenarios { move_clock, wait, write_file }
import ../log_lines { cruising, line_of, march }
import ../samples { at, route_file }
import ./display {
  Display, before_dawn, equator, follow_log, no_sunrise, on_a_machine, open_display, report,
  wake_for_landing, wake_for_sunrise,
}

// Waits at the gate through the sunset, which is at 17:33, with a line a minute.
fn waiting_until(minute: Int, to: F64) -> Display {
  display = follow_log(line_of(march("17:30"), 0.0, 10.0, 0.0), equator(to: to))
  for passed in 31..=minute { report("17:{passed}", 10.0, altitude: 0.0) }
  display
}

// Setting it

test "--wake sets the alarm for first light, and w turns it off and on" with scenarios {
  seat = each("", " --seat left", " --seat right")
  on_a_machine(() => {
    display = follow_log(cruising(), options: "--wake{seat}")
    expect display.alarm_row() == before_dawn
    display.press("w")
    expect display.alarm_row() == ""
    display.press("w")
    expect display.alarm_row() == before_dawn
  })
}

test "the alarm is for the landing if that comes first" with scenarios {
  on_a_machine(() => {
    display = follow_log(cruising(), equator(to: 45.0))
    expect display.shows("Sunrise is in")
    expect display.alarm_row() == "Alarm in 2 h 31 min, for the landing"
  })
}

test "a change of seat changes what the alarm is for" with scenarios {
  on_a_machine(() => {
    june = (cruising() + line_of(march("02:15"), 0.0, 37.55)).replace("03-01", "06-10")
    display = follow_log(june, options: "--seat left --wake")
    expect display.shows("Your left window")
    expect display.shows("Stay awake! Sunrise is in 37 min, on your side.")
    expect display.alarm_row() == "Alarm in 20 min, for the sunrise"

    display.press("m")
    expect display.shows("Your right window")
    expect display.shows("  Sunrise is in 37 min, across the aisle.")
    expect display.alarm_row() == "Alarm in 1 h 05 min, for the landing"

    display.press("m")
    expect display.shows("Stay awake! Sunrise is in 37 min, on the left.")
    expect display.alarm_row() == "Alarm in 20 min, for the sunrise"
  })
}

test "the alarm is at most 45 minutes before the sunrise" with scenarios {
  on_a_machine(() => {
    display = follow_log(line_of(march("02:00"), 0.0, 45.0), equator(from: 50.0, to: 10.0))
    expect display.alarm_row() == "Alarm in 1 h 13 min, for the sunrise"
  })
}

test "the alarm is never before the departure" with scenarios {
  on_a_machine(() => {
    display = follow_log(
      line_of(march("04:00"), 0.0, 10.0, 0.0),
      options: "--wake --depart 2031-03-01T05:10:00Z",
    )
    expect display.alarm_row() == "Alarm in 1 h 10 min, for the sunrise"
  })
}

test "the alarm can't be set after the landing, even in a preview" with scenarios {
  on_a_machine(() => {
    display = open_display("--trip new-york-london --wake --depart {Clock.now() - 24h}")
    expect display.shows("Landed") and display.alarm_row() == ""
    display.press("\x1b[Dw")
    expect display.shows("Lands in") and display.alarm_row() == ""
  })
}

test "--wake goes by the log, even if the plan has landed or is about to" with scenarios {
  flown = each(5h, 6h)
  on_a_machine(() => {
    display = follow_log(cruising(), options: "--wake --depart {Clock.now() - flown}")
    expect display.alarm_row() == before_dawn
  })
}

test "t keeps my seat, and gives the alarm that the new trip would start with" with scenarios {
  on_a_machine(() => {
    options = "--seat right --wake"
    display = open_display("--trip new-york-london {options} --depart 2031-03-01T03:00:00Z")
    display.press("t")
    fresh = open_display("--trip london-singapore {options}")
    expect display.shows("London → Singapore") and display.shows("Your right window")
    expect display.alarm_row().starts_with("Alarm in") and display.alarm_row() == fresh.alarm_row()

    display.press("wt")
    expect display.shows("Los Angeles → Sydney") and display.alarm_row() == ""
  })
}

// Ringing and stopping

test "the alarm rings at its time though the log is quiet, and then every 2 seconds"
    with scenarios {
  on_a_machine(() => {
    display = follow_log(cruising())
    report("02:44", 41.32)
    expect display.alarm_row() == "Alarm in 2 min, for the sunrise"
    wait(76s)
    expect display.alarm_row() == "Alarm in 1 min, for the sunrise" and display.bells() == 0
    wait(2s)
    expect display.alarm_row() == wake_for_sunrise and display.bells() == 1
    wait(20s)
    expect display.bells() == 11
  })
}

test "the advice doesn't say to sleep well while the alarm rings" with scenarios {
  on_a_machine(() => {
    display = follow_log(cruising(), equator(to: 30.0))
    expect display.has_row("{no_sunrise} Sleep well.")
    report("00:47", 26.11)
    expect display.alarm_row() == wake_for_landing and display.has_row(no_sunrise)
    display.press("z")
    expect display.has_row("{no_sunrise} Sleep well.")
  })
}

test "a key stops the bell and does nothing else, until I set it again" with scenarios {
  on_a_machine(() => {
    display = follow_log(cruising())
    without_alarm = open_display("route.csv --log log.csv")
    report("02:44", 41.32)
    report("02:46", 41.58)
    expect display.alarm_row() == wake_for_sunrise and display.bells() == 1
    expect display.shows("Stay awake! Sunrise is in 16 min, dead ahead.")

    display.press("z")
    expect display.screen().text().lines()[..13] == without_alarm.screen().text().lines()[..13]
    report("02:47", 41.71)
    wait(10s)
    expect display.alarm_row() == "" and display.bells() == 1

    display.press("w")
    expect display.alarm_row() == wake_for_sunrise and display.bells() == 2
    expect without_alarm.bells() == 0
  })
}

test "any key stops the alarm but the space bar, and q, which quits" with scenarios {
  key = each(
    "w",
    "m",
    "t",
    "s",
    "Q",
    "\x00",
    "\r",
    "\t",
    "\x1b",
    "\x1b[C",
    "\x1bq",
    "\x03",
    "\x0c",
    "\x1a",
  )
  on_a_machine(() => {
    write_file("route.csv", route_file(equator(from: 0.0, to: 1.0)))
    display = open_display("route.csv --wake")
    expect display.alarm_row() == wake_for_landing and display.bells() == 1
    display.press(key)
    wait(3s)
    expect display.alarm_row() == "" and display.bells() == 1
    expect not display.shows("Preview") and not display.shows("Your")

    display.press("w")
    expect display.bells() == 2
    display.press("q")
    expect display.process.exit_code() == 0
  })
}

test "nothing but a key stops the alarm" with scenarios {
  on_a_machine(() => {
    display = follow_log(cruising())
    report("02:46", 41.58)
    display.press("\x1b[<0;5;5M\x1b[<0;5;5m\x1b[200~pasted\x1b[201~\x1b[I")
    display.process.resize(80, 24)
    report("03:10", 30.0)
    report("05:30", 50.0)
    move_clock(-24h)
    rung = display.bells()
    wait(4s)
    expect display.alarm_row() == wake_for_sunrise and display.bells() == rung + 2
  })
}

test "a preview neither rings the alarm nor keeps it from ringing" with scenarios {
  on_a_machine(() => {
    display = follow_log(cruising())
    display.press("s+++++")
    wait(3s)
    expect display.shows("Landed") and display.alarm_row() == before_dawn and display.bells() == 0
    display.press("ww")
    expect display.shows("Landed") and display.alarm_row() == before_dawn

    report("02:46", 41.58)
    expect display.alarm_row() == wake_for_sunrise and display.bells() == 1
    expect display.shows("02:46 UTC") and not display.shows("Preview")
  })
}

// Jumps in the log and the clock

test "a stray line leaves the alarm alone, and a jump in the dark moves it" with scenarios {
  on_a_machine(() => {
    display = follow_log(cruising())
    report("00:13", 30.0)
    expect display.alarm_row() == before_dawn and display.shows("Skipped log line 14")
    expect display.shows("A → B") and display.shows("m seat  w alarm")
    expect display.shows("There's time to sleep") and display.shows("╯╰") and not display.shows("…")

    report("00:14", 30.13)
    expect display.shows("No sunrise")
    expect display.alarm_row() == "Alarm in 2 h 01 min, for the landing" and display.bells() == 0
  })
}

test "a jump to where the sun is up rings the alarm, at the second line" with scenarios {
  on_a_machine(() => {
    display = follow_log(cruising(), equator(to: 110.0))
    report("00:13", 90.0)
    expect display.alarm_row() == before_dawn and display.bells() == 0
    report("00:14", 90.13)
    expect display.alarm_row() == wake_for_sunrise and display.bells() == 1
  })
}

test "a line from after the alarm's time rings it only if the dawn or the landing has come"
    with scenarios {
  (time, east, row, bells) = each(
    ("03:10", 44.7, wake_for_sunrise, 1),
    ("03:10", 30.0, "Alarm in 14 min, for the sunrise", 0),
    ("02:30", 50.0, wake_for_landing, 1),
  )

  on_a_machine(() => {
    display = follow_log(cruising())
    report(time, east)
    expect display.alarm_row() == row and display.bells() == bells
  })
}

test "a jump of the clock past the sunrise or the landing rings the alarm" with scenarios {
  (jump, seat, row) = each(
    (3h, "right", wake_for_sunrise),
    (8h, "right", wake_for_sunrise),
    (8h, "left", wake_for_landing),
  )

  on_a_machine(() => {
    log = "2031-01-10T05:40:00Z,52,-45,11000\n"
    write_file("log.csv", log)
    display = open_display("--trip new-york-london --log log.csv --wake --seat {seat}")
    expect display.alarm_row().starts_with("Alarm in")
    move_clock(jump)
    wait(300ms)
    expect display.alarm_row() == row and display.bells() == 1
  })
}

test "the alarm rings at once after a suspension, though a line was written meanwhile"
    with scenarios {
  on_a_machine(() => {
    move_clock(at("2027-01-09T14:18:29Z") - Clock.now())
    first = "2027-01-09T14:18:29Z,0,-134.65,11000\n"
    display = follow_log(first, equator(from: -145.0, to: -105.0))
    expect display.alarm_row() == "Alarm in 3 min, for the sunrise"

    display.process.signal(:stop)
    wait(30s)
    write_file("log.csv", "{first}2027-01-09T14:18:59Z,0,-134.584,11000\n")
    wait(20m + 30s)
    display.process.signal(:cont)
    wait(100ms)
    expect display.alarm_row() == wake_for_sunrise and display.bells() == 1
    expect display.shows("14:39 UTC") and not display.shows("Following a recorded log")
  })
}

// A climb at dusk

test "waiting at the gate through the sunset never rings the alarm" with scenarios {
  to = each(110.0, 50.0)
  on_a_machine(() => {
    display = waiting_until(45, to)
    expect display.bells() == 0 and display.alarm_row().starts_with("Alarm in")
  })
}

test "the advice tells of the sun that a climb at dusk brings back, and the alarm goes on"
    with scenarios {
  (to, row) = each(
    (110.0, "Alarm in 7 h 22 min, for the sunrise"),
    (50.0, "Alarm in 4 h 34 min, for the landing"),
  )

  on_a_machine(() => {
    display = waiting_until(37, to)
    expect display.shows("Stay awake! Sunrise is in 1 min, behind us.")
    expect display.shows("│ Sunrise behind us") and display.alarm_row() == row
  })
}

test "on an invented trip that leaves at dusk, the alarm passes over the climb and rings for the dawn"
    with scenarios {
  on_a_machine(() => {
    move_clock(at("2027-06-10T00:00:00Z") - Clock.now())
    display = open_display("--trip new-york-london --wake --depart 2027-06-10T00:29:00Z")
    expect display.alarm_row() == "Alarm in 4 h 11 min, for the sunrise"
    move_clock(at("2027-06-10T04:10:00Z") - Clock.now())
    wait(1s)
    expect display.alarm_row() == "Alarm in 1 min, for the sunrise" and display.bells() == 0
    wait(58s)
    expect display.alarm_row() == wake_for_sunrise and display.shows("Sunrise is in 36 min")
  })
}
