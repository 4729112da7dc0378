import ./flight { Cruise, Flight }
import ./samples { at, flight_over, london, new_york, place, route_over, seattle, tokyo }

const red_eye = "2027-01-09T22:00:00-05:00"

fn drawn(places: [(F64, F64)], forecast: Forecast, now: Moment, zoom: Zoom) -> List<List<Char>> {
  var frame = Frame.new((80, 20))
  route = route_over(places)
  draw(edit frame, Scene { route, forecast, now, zoom }, :shaded)
  frame.text().lines().map(line => line.char_list())
}

// Returns the column and row of each cell that has a piece of the route.
fn route_cells(lines: [List<Char>]) -> List<(Int, Int)> {
  var cells = List<(Int, Int)>()
  for row, line in lines {
    for column, char in line {
      if char is '⠁'..='⣿' | '●' or arrows.has("{char}") { cells.push((column, row)) }
    }
  }

  cells
}

fn is_one_piece(cells: [(Int, Int)]) -> Bool {
  var reached = [cells[0]] + List<(Int, Int)>(), done = 0
  while done < reached.size {
    (column, row) = reached[done]
    for cell in cells {
      if (cell.0 - column).abs() <= 1 and (cell.1 - row).abs() <= 1 { reached.push_unique(cell) }
    }

    done += 1
  }

  reached.size == cells.size
}

test "the route is one unbroken line, over the date line, over the pole and around the world" {
  places: List<(F64, F64)> = each(
    [tokyo, seattle],
    [seattle, tokyo],
    [(-37.0, 174.8), (-33.4, -70.8)],
    [(10.0, 180.0), (40.0, -180.0)],
    [(60.0, 20.0), (60.0, -160.0)],
    [london, tokyo, seattle, new_york, london],
  )

  forecast = Forecast.new(flight_over(places, red_eye), [])
  cells = route_cells(drawn(places, forecast, forecast.flight.start + 2h, each(Zoom.all)))
  expect cells.size >= 3 and is_one_piece(cells)
}

test "the way that a log has flown is drawn, from the origin and over the date line" {
  flown =
    [(0.0, 160.0), (15.0, 170.0), (15.0, -175.0)].map(((north, east)) => globe.point(north, east))
  forecast = Forecast.new(flight_over([(0.0, -170.0), (0.0, -160.0)], red_eye), [])
  route = route_over([(0.0, 160.0), (0.0, -160.0)])
  scene = Scene { route, trail: flown, forecast, now: forecast.flight.start, zoom: :route }

  (path, aircraft) = scene.path()
  corners = [(160.0, 0.0), (170.0, 15.0), (185.0, 15.0), (190.0, 0.0), (200.0, 0.0)]
  places = corners.filter_map(((east, north)) => {
    path.find_where(spot => (spot.east - east).hypot(spot.north - north) < 1e-6)
  })

  expect places.size == 5 and places.is_sorted()
  expect (places[0], places[3], places[4]) == (0, aircraft, path.size - 1)

  // The map is 52° wide, so the origin is 6° from one edge and the destination 6° from the other.
  var frame = Frame.new((80, 20))
  draw(edit frame, scene, :shaded)
  cells = route_cells(frame.text().lines().map(line => line.char_list()))
  expect is_one_piece(cells)
  expect cells.map(cell => cell.0).min() == 9 and cells.map(cell => cell.0).max() == 70
}

test "the path curves toward the pole" {
  forecast = Forecast.new(flight_over([tokyo, seattle], red_eye), [])
  cells = route_cells(drawn([tokyo, seattle], forecast, forecast.flight.start, :route))
  (west, east) = (cells.min_by(cell => cell.0), cells.max_by(cell => cell.0))
  expect west is some((_, west_row))
    and east is some((_, east_row))
    and cells[0].1 < min(west_row, east_row)
}

test "the line between day and night passes the aircraft when the countdown ends" {
  forecast = Forecast.new(flight_over([new_york, london], red_eye), [])
  sunrise = forecast.sun_events[0].time

  // The aircraft is in the middle, and this cell is just to the north of it.
  expect drawn([new_york, london], forecast, sunrise - 4m, :nearby)[8][40] == ' '
  expect drawn([new_york, london], forecast, sunrise + 4m, :nearby)[8][40] == '░'
}

test "the line between day and night passes a low aircraft at its own, later sunrise" {
  places = [(0.0, -30.0), (10.0, -30.0)]
  cruise = Cruise { speed: 300.0, altitude: 500.0 }
  forecast =
    Forecast.new(Flight.planned(route_over(places), at("2027-03-20T07:00:00Z"), cruise), [])
  sunrise = forecast.sun_events[0].time
  expect drawn(places, forecast, sunrise - 4m, :nearby)[10][38] == ' '
  expect drawn(places, forecast, sunrise + 4m, :nearby)[10][38] == '░'
}

// A column is 0.2°, and the horizon is 1.0° away from 1,000 m and 3.4° from 11,000 m.
test "the sea at night is tinted as far as the horizon" {
  (altitude, tinted) = each((1000.0, 10), (11_000.0, 34))
  route = route_over([(-10.0, -140.0), (10.0, -140.0)])
  flight = Flight.planned(route, at("2027-03-20T09:00:00Z"), Cruise { speed: 880.0, altitude })
  forecast = Forecast.new(flight, [])
  var frame = Frame.new((80, 20))
  draw(edit frame, Scene { route, forecast, now: flight.start + 1h, zoom: :nearby }, :colored)

  runs = frame.runs()[10]
  plain = runs[0].style.background
  expect runs.filter(run => run.style.background != plain).sum(run => run.text.char_count())
    == tinted
}

test "a landmark beyond the date line is marked beside the route" {
  east = each(170.0, -170.0)
  places = [(0.0, east), (0.0, -east)]
  forecast = Forecast.new(flight_over(places, red_eye), [place("Reef", 2.0, -east * 175.0 / 170.0)])
  columns =
    drawn(places, forecast, forecast.flight.start, :route).filter_map(line => line.find('▲'))
  expect columns == [if east > 0.0 { 55 } else { 24 }]
}

test "the aircraft points the way that it's going" {
  (to, symbol) = each(((0.0, 9.0), '→'), ((9.0, 0.0), '↑'), ((-9.0, -9.0), '↙'))
  places = [(0.0, 0.0), to]
  forecast = Forecast.new(flight_over(places, red_eye), [])
  expect drawn(places, forecast, forecast.flight.start, :route).any(line => line.has(symbol))
}
