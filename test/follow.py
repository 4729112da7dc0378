#!/usr/bin/env python3
"""Runs the built program on a pseudo-terminal, with a real log that grows and with large files."""
import datetime, fcntl, os, pty, random, re, select, signal, struct, subprocess, termios, time


class Display:
    def __init__(self, *arguments):
        self.terminal, child = pty.openpty()
        fcntl.ioctl(child, termios.TIOCSWINSZ, struct.pack("HHHH", 40, 120, 0, 0))
        self.process = subprocess.Popen(
            [os.environ["PROGRAM"], *arguments], stdin=child, stdout=child, stderr=child,
            env={**os.environ, "TERM": "xterm-256color"})
        os.close(child)
        self.output = b""

    def read(self):
        if select.select([self.terminal], [], [], 0.1)[0]:
            try:
                self.output += os.read(self.terminal, 1 << 16)
            except OSError:  # The program has ended.
                pass

    def wait_for(self, text, redraws=True):
        start = time.monotonic()
        while text.encode() not in re.sub(rb"\x1b\[[0-9;]*m", b"", self.output):
            assert self.process.poll() is None, f"it ended before {text!r}: {self.output[-500:]}"
            assert time.monotonic() - start < 60, f"it didn't show {text!r}"
            self.read()
        print(f"{time.monotonic() - start:5.1f} s  {text}")
        self.output = b""

        # Ctrl-L redraws everything, so the next wait can find what's already on the screen.
        if redraws:
            os.write(self.terminal, b"\x0c")

    def wait_for_bells(self, count):
        # This doesn't use wait_for, whose Ctrl-L would stop the bell as any key does.
        start = time.monotonic()
        while self.output.count(b"\a") < count or b"Wake up for the sunrise!" not in self.output:
            assert time.monotonic() - start < 60, f"it didn't ring {count} times for the sunrise"
            self.read()
        self.output = b""

    def __enter__(self):
        return self

    def __exit__(self, failure, *_):
        try:
            os.write(self.terminal, b"q")
            start = time.monotonic()
            while not failure and self.process.poll() is None and time.monotonic() - start < 60:
                self.read()
            assert failure or self.process.poll() == 0, "it didn't end cleanly"
            assert b"panic" not in self.output, self.output[-500:]
        finally:
            self.process.kill()
            self.process.wait()


def write(name, text, mode="w"):
    with open(name, mode) as file:
        file.write(text)


def places(rows):
    return "name,latitude,longitude\n" + "".join(f"{n},{a},{b}\n" for n, a, b in rows)


def a_log_that_grows_and_is_replaced():
    write("route.csv", places([("West", 50, 170), ("East", 50, -170)]))
    write("sights.csv", places([("North Rock", 52, -179)]))
    with Display("route.csv", "--landmarks", "sights.csv", "--log", "log.csv") as display:
        display.wait_for("Can't read the log")
        write("log.csv", "2020-01-09T12:00:00Z,50.4,179.9,11000\n2020-01-09T12:01:00Z,50.4,-17")
        display.wait_for("50.4°N 179.9°E")
        write("log.csv", "9.9,11000\n", "a")
        display.wait_for("50.4°N 179.9°W")
        display.wait_for("North Rock")
        display.wait_for("No sunrise during the rest of this flight")
        write("new.csv", "2020-01-09T09:00:00Z,50.2,173,9000\n")
        os.rename("new.csv", "log.csv")
        display.wait_for("50.2°N 173.0°E")


def a_long_log_and_many_landmarks():
    write("route.csv", places((f"Point {i}", 0, (100 + i / 10 + 180) % 360 - 180) for i in range(1601)))
    write("sights.csv", places(
        (f"Peak {i}", random.uniform(-90, 90), random.uniform(-180, 180)) for i in range(50_000)))

    # Ten fixes a second, for 14 hours.
    start = datetime.datetime(2020, 1, 9, tzinfo=datetime.timezone.utc)
    write("log.csv", "".join(
        f"{(start + datetime.timedelta(seconds=i / 10)).isoformat()},0.5,"
        f"{(100 + i * 110 / 500_000 + 180) % 360 - 180},11000\n" for i in range(500_001)))
    with Display("route.csv", "--landmarks", "sights.csv", "--log", "log.csv", "--wake") as display:
        display.wait_for("0.5°N 150.0°W")
        display.wait_for("Alarm in")
        write("log.csv", "2020-01-09T14:30:00Z,0.7,-145,11000\n", "a")
        display.wait_for("0.7°N 145.0°W", redraws=False)
        write("log.csv", "2020-01-09T14:55:00Z,0.7,-141.7,11000\n", "a")
        display.wait_for_bells(1)
        os.write(display.terminal, b" ")
        display.wait_for("Snoozing. Alarm in 10 min, for the sunrise", redraws=False)
        write("log.csv", "2020-01-09T15:06:00Z,0.7,-140.25,11000\n", "a")
        display.wait_for_bells(1)


def a_long_log_that_keeps_jumping():
    write("route.csv", places([("West", 0, 100), ("East", 0, -100)]))
    start = datetime.datetime(2020, 1, 9, tzinfo=datetime.timezone.utc)
    write("log.csv", "".join(
        f"{(start + datetime.timedelta(seconds=i / 10)).isoformat()},{0.5 + i // 3 % 2},"
        f"{(100 + i * 110 / 500_000 + 180) % 360 - 180},11000\n" for i in range(500_001)))
    with Display("route.csv", "--log", "log.csv") as display:
        display.wait_for("0.5°N 150.0°W")
        display.wait_for("line 499999 and 166665 more: no aircraft could have got there")


def a_long_log_beside_a_route_with_many_legs():
    start = datetime.datetime(2090, 1, 9, tzinfo=datetime.timezone.utc)
    laps = ((0, 100 + i % 2 * 10) for i in range(50_001))
    wiggles = ((random.uniform(-0.01, 0.01), 100 + i / 5000 + random.uniform(-0.01, 0.01)) for i in range(50_001))

    # It flies out and back for 14 hours, and is never near enough to a leg to settle which it's on.
    write("log.csv", "".join(
        f"{(start + datetime.timedelta(seconds=i)).isoformat()},0.1,{110 - abs(i * 0.0021 % 20 - 10)},11000\n"
        for i in range(50_001)))
    for route in laps, wiggles:
        write("route.csv", places(("Point", north, east) for north, east in route))
        with Display("route.csv", "--log", "log.csv") as display:
            display.wait_for("0.1°N 105.0°E")


def a_route_that_takes_a_year():
    write("route.csv", places(
        (f"Stop {i}", random.uniform(-90, 90), random.uniform(-180, 180)) for i in range(800)))
    with Display("route.csv") as display:
        display.wait_for("Stop 0 → Stop 799")
        os.write(display.terminal, b"zs")
        display.wait_for("Preview at 1×")
    with Display("route.csv", "--depart", "2090-01-09T00:00:00Z", "--seat", "left", "--wake") as display:
        display.wait_for("Alarm in")
        os.write(display.terminal, b"m")
        display.wait_for("Your right window")


def a_line_during_a_suspension():
    def line(east):
        late = datetime.datetime.now(datetime.timezone.utc) - datetime.timedelta(minutes=14, seconds=58)
        return f"{late.isoformat()},0,{east},11000\n"

    # The second line is just in time when it's written, and over 15 minutes old when it's read.
    write("route.csv", places([("West", 0, 10), ("East", 0, 50)]))
    write("log.csv", line(20))
    with Display("route.csv", "--log", "log.csv") as display:
        display.wait_for("Estimated, no position for", redraws=False)
        display.process.send_signal(signal.SIGSTOP)
        write("log.csv", line(20.001) + "junk\n", "a")
        time.sleep(4)
        display.process.send_signal(signal.SIGCONT)
        display.wait_for("Skipped log line 3")
        display.wait_for("Estimated, no position for 16 min")


def an_alarm_that_keeps_ringing():
    write("route.csv", places([("West", 0, 10), ("East", 0, 50)]))
    write("log.csv", "2031-03-01T02:46:00Z,0,41.58,11000\n")
    with Display("route.csv", "--log", "log.csv", "--wake") as display:
        display.wait_for_bells(2)


random.seed(1)
a_log_that_grows_and_is_replaced()
a_long_log_and_many_landmarks()
a_long_log_that_keeps_jumping()
a_long_log_beside_a_route_with_many_legs()
a_route_that_takes_a_year()
a_line_during_a_suspension()
an_alarm_that_keeps_ringing()
