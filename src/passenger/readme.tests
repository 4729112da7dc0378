// README.md's first example.
import server/scenarios { move_clock, write_file }
import ../samples { at }
import ./display { on_a_machine, open_display }

const readme: [u8] = embed "../../README.md"

test "README.md's example shows its screen, on any day" with scenarios {
  today = at(each("2027-01-09T17:00:00Z", "2027-01-10T07:56:00Z", "2090-06-21T12:00:00Z"))
  line = "2026-01-10T07:56:00Z,53.4,-17.9,11000"
  arguments = "--trip new-york-london --seat right --wake --log flight.log"
  text = readme.utf8_lossy()
  expect text.contains("echo {line} > flight.log\n") and text.contains("tmp/main {arguments}\n")
  on_a_machine(() => {
    move_clock(today - Clock.now())
    write_file("flight.log", "{line}\n")
    screen = open_display(arguments).screen().text()
    expect text.contains(screen.lines().map(row => row.trim_end()).join("\n"))
  })
}
