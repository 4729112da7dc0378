import ./globe { Latitude, Longitude, distance_km, point }

test "a path goes straight on over the date line, either way" {
  eastward = unroll([170.0, 179.0, -179.0, -170.0].map(east => point(0.0, east)))
  expect eastward.map(spot => spot.east.round()) == [170.0, 179.0, 181.0, 190.0]
  westward = unroll([-170.0, 180.0, 170.0].map(east => point(0.0, east)))
  expect westward.map(spot => spot.east.round()) == [-170.0, -180.0, -190.0]
}

test "no step of a path goes the long way around, and no point moves" (
  places: List<(Latitude, Longitude)>,
) {
  path = places.map(((north, east)) => point(north, east))
  spots = unroll(path)
  for i in 1..spots.size {
    expect (spots[i].east - spots[i - 1].east).abs() <= 180.0 + 1e-9
  }

  for i, spot in spots {
    expect distance_km(point(spot.north, spot.east), path[i]) < 0.001
  }
}

test "the map holds the whole path, or else the aircraft, and stops at the poles" (
  first: (Latitude, Longitude),
  rest: List<(Latitude, Longitude)>,
  zoom: Zoom,
  shape: (u8, u8),
) {
  spots = unroll(([first] + rest).map(((north, east)) => point(north, east)))
  viewport = Viewport.new(zoom, spots, spots[0], (F64(shape.0) + 1.0) / (F64(shape.1) + 1.0))
  expect viewport.north <= 90.0 and viewport.north - viewport.height >= -90.0 - 1e-9
  for spot in if zoom is :nearby { spots[..1] } else { spots[..] } {
    (across, down) = viewport.locate(spot)
    expect 0.0 < across < 1.0 and -1e-9 <= down <= 1.0 + 1e-9
  }
}
