// The map: the route over daylight and darkness, with the line between them as it is at the
// aircraft's height. So the aircraft crosses that line just as a countdown ends.
import extra/tui { Frame }
import ./daylight
import ./flight { Pose }
import ./forecast { Forecast }
import ./globe { Point }
import ./land { Parallel }
import ./light { Look, landmark_ink, rgb, white }
import ./picture { Picture, Pixel }
import ./projection { Spot, Viewport, Zoom }
import ./route { Route }
import ./sun
import ./window { Side }

const flown_ink = rgb(255.0, 96.0, 96.0)
const sun_ink = rgb(255.0, 232.0, 80.0)
const grid_ink = rgb(140.0, 160.0, 196.0)

// The ground inside the aircraft's horizon is tinted with this.
const horizon_tint = rgb(90.0, 230.0, 255.0)

const arrows = ["→", "↗", "↑", "↖", "←", "↙", "↓", "↘"]

// `trail` is the way from the origin to where the forecast's flight starts.
pub data Scene {
  route: read Route,
  trail: List<Point> = [],
  forecast: read Forecast,
  now: Moment,
  zoom: Zoom,
}

pub fn draw(edit frame: Frame, scene: Scene, look: Look) {
  if frame.columns == 0 or frame.rows == 0 { return }
  pose = scene.forecast.flight.pose_at(scene.now)
  (path, aircraft) = scene.path()

  // A cell is about twice as tall as it's wide.
  aspect = F64(frame.columns) / F64(frame.rows * 2)
  viewport = Viewport.new(scene.zoom, path, path[aircraft], aspect)
  sun_position = sun.position(scene.now)
  var picture = ground(frame.columns, frame.rows, viewport, sun_position, pose)
  draw_path(edit picture, viewport, path, aircraft)

  // Whatever is written first keeps its place.
  _ = picture.mark(viewport.locate(path[aircraft]), arrow(pose), white, is_reversed: true)
  ends = [
    (path[0], scene.route.origin().name),
    (path[path.size - 1], scene.route.destination().name),
  ]
  for (spot, _) in ends { _ = picture.mark(viewport.locate(spot), "●", white) }
  for (spot, name) in ends { picture.name(viewport.locate(spot), name, white) }
  _ = picture.mark(viewport.locate(viewport.nearest(sun_position)), "☀", sun_ink)
  if scene.zoom is not :world { mark_landmarks(edit picture, viewport, scene) }
  mark_grid(edit picture, viewport)
  picture.draw(edit frame, look)
}

// Returns the whole way from the origin to the destination, and the aircraft's index in it.
fn Scene.path(self) -> (List<Spot>, Int) {
  flight = @forecast.flight
  km = flight.km_flown(@now)
  behind = globe.curve_through(@trail + flight.corners(0.0, km))
  ahead = globe.curve_through(flight.corners(km, flight.length_km))
  (projection.unroll(behind + ahead), behind.size - 1)
}

fn draw_path(edit picture: Picture, viewport: Viewport, path: [Spot], aircraft: Int) {
  proved require projection.is_unbroken(path)

  // Each spot is joined to the next.
  claim Picture.line.calls.size == max(path.size - 1, 0)
  claim before Picture.line(_, from, to, _) {
    identical(from, viewport.locate(path[Picture.line.calls.size]))
      and identical(to, viewport.locate(path[Picture.line.calls.size + 1]))
  }

  for i in 1..path.size {
    ink = if i <= aircraft { flown_ink } else { white }
    picture.line(viewport.locate(path[i - 1]), viewport.locate(path[i]), ink)
  }
}

fn ground(
  columns: Size,
  rows: Size,
  viewport: Viewport,
  sun_position: Point,
  pose: Pose,
) -> Picture {
  // All of the pixels in a row are on one parallel.
  var parallels = Map<u64, Parallel>()
  Picture.new(columns, rows, (across, down) => {
    spot = viewport.spot_at(across, down)
    is_land = parallels.get_or_insert_by(down.bits(), () => Parallel(spot.north)).is_land(spot.east)
    place = globe.point(spot.north, spot.east)
    height = daylight.sun_height(sun_position, place, pose.altitude)
    color = (if is_land { light.land } else { light.sea }).at(height)
    is_in_sight = place.dot(pose.position) > globe.horizon_cosine(pose.altitude)
    Pixel {
      color: if is_in_sight { color.toward(horizon_tint, 0.2) } else { color },
      shade: light.shade(height > 0.0, is_land),
    }
  })
}

fn arrow(pose: Pose) -> Str {
  (north, east) = (globe.latitude(pose.position), globe.longitude(pose.position))
  (northward, eastward) = (globe.point(north + 90.0, east), globe.point(0.0, east + 90.0))
  eighths = pose.heading.dot(northward).atan2(pose.heading.dot(eastward)).to_degrees() / 45.0
  arrows[(eighths.round().to_int() else panic("a heading is finite")).floor_mod(8)]
}

// A landmark is named while it's in view, or whenever the map is close enough to have room.
fn mark_landmarks(edit picture: Picture, viewport: Viewport, scene: Scene) {
  promised = Side.all.flat_map(side => scene.forecast.promised(side, scene.now))
  for sighting in promised {
    position = viewport.locate(viewport.nearest(sighting.landmark.point))
    if not picture.is_blank(position) or not picture.mark(position, "▲", landmark_ink) { continue }
    if sighting.first <= scene.now or scene.zoom is :nearby {
      picture.name(position, sighting.landmark.name, landmark_ink)
    }
  }
}

// Marks where round latitudes and longitudes cross, and dashes the 180th meridian.
fn mark_grid(edit picture: Picture, viewport: Viewport) {
  date_line = viewport.locate(viewport.nearest(globe.point(0.0, 180.0))).0
  for row in 0..picture.rows {
    position = (date_line, (F64(row) + 0.5) / F64(picture.rows))
    if picture.is_blank(position) { _ = picture.mark(position, "┊", grid_ink) }
  }

  // The marks are kept at least six columns and two rows apart, where a step of 30° allows it.
  closest =
    max(6.0 * viewport.width / F64(picture.columns), 2.0 * viewport.height / F64(picture.rows))
  step = if closest > 10.0 { 30 } else if closest > 5.0 { 10 } else { 5 }
  for north in step - 90..90 by step {
    for east in -180..180 by step {
      position = viewport.locate(viewport.nearest(globe.point(F64(north), F64(east))))
      if picture.is_blank(position) { _ = picture.mark(position, "·", grid_ink) }
    }
  }
}
