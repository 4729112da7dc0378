// A Session runs the view with no terminal.
import ./route

test "the screen names the route and the keys" {
  var app = App.new(route.parse("name,latitude,longitude\nOslo,60,11\nRome,42,12\n"))
  var session = ui.Session.new((80, 24))
  frame = session.render((edit provider) => with ui.View = edit provider { show(edit app) })
  expect frame.text().contains("Oslo → Rome") and frame.text().contains("quit")
}
