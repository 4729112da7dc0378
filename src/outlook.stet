// The view from a window: the sky, the sun, the ground as far as the horizon, and the landmarks.
import extra/tui { Frame }
import ./daylight
import ./flight { Pose }
import ./forecast { Forecast }
import ./globe { Arc, Point }
import ./land { Parallel }
import ./light { Look, Palette, Rgb, landmark_ink, rgb, white }
import ./picture { Picture, Pixel }
import ./sun
import ./window { Side }

// The picture spans all that a side can see, from the nose to the tail.
const span_degrees = 180.0 - 2.0 * window.blind_degrees

const zenith = Palette {
  night: rgb(2.0, 3.0, 14.0),
  twilight: rgb(22.0, 30.0, 84.0),
  dawn: rgb(40.0, 62.0, 136.0),
  day: rgb(36.0, 96.0, 200.0),
}

const haze = Palette {
  night: rgb(20.0, 28.0, 62.0),
  twilight: rgb(112.0, 84.0, 140.0),
  dawn: rgb(176.0, 140.0, 170.0),
  day: rgb(176.0, 214.0, 244.0),
}

const glow = rgb(255.0, 150.0, 50.0)
const halo = rgb(255.0, 240.0, 160.0)
const sun_core = rgb(255.0, 140.0, 0.0)
const star_ink = rgb(170.0, 176.0, 210.0)
const star_count = 14

// The glow on the horizon has gone when the sun is this many degrees above or below it.
const glow_degrees = 14.0

// `horizon` is how far down the picture the horizon is.
type Outlook { pose: Pose, side: Side, sun_position: Point, sun_height: F64, horizon: F64 }

pub fn draw(edit frame: Frame, forecast: Forecast, side: Side, now: Moment, look: Look) {
  if frame.rows < 2 { return }
  (pose, sun_position) = (forecast.flight.pose_at(now), sun.position(now))
  sun_height = daylight.sun_height(sun_position, pose.position, pose.altitude)

  // The horizon is between two rows, so that a symbol is never half in the sky.
  horizon = F64(frame.rows * 2 / 3) / F64(frame.rows)
  outlook = Outlook { pose, side, sun_position, sun_height, horizon }
  sun_spot = outlook.locate_sun()
  var picture = Picture.new(frame.columns, frame.rows, (across, down) => {
    if down > outlook.horizon { return outlook.ground(across, down) }
    color = outlook.sky(across, down)
    (sun_across, sun_down) = sun_spot else return Pixel { color, shade: ' ' }
    pixels_away =
      ((across - sun_across) * F64(frame.columns)).hypot((down - sun_down) * F64(frame.rows * 2))
    Pixel { color: color.toward(halo, 1.5 - pixels_away / 2.5), shade: ' ' }
  })

  if sun_spot is some(spot) { _ = picture.mark(spot, "☀", sun_core) }

  in_view = forecast.promised(side, now)
    .filter(sighting => sighting.first <= now)
    .map(sighting => sighting.landmark)
  for landmark in in_view {
    _ = picture.mark(outlook.locate(landmark.point), "▲", landmark_ink)
  }

  for landmark in in_view {
    picture.name(outlook.locate(landmark.point), landmark.name, white)
  }

  if sun_height < -light.twilight_degrees / 2.0 { outlook.mark_stars(edit picture) }
  picture.draw(edit frame, look)
}

// From either side, bearings grow from the left of the picture to the right.
fn Outlook.first_bearing(self) -> F64 {
  if @side is :left { window.blind_degrees - 180.0 } else { window.blind_degrees }
}

fn Outlook.across(self, target: Point) -> F64 {
  (window.bearing(@pose, target) - @first_bearing()) / span_degrees
}

fn Outlook.direction(self, across: F64) -> Point {
  bearing = (@first_bearing() + across * span_degrees).to_radians()
  @pose.heading * bearing.cos() + @pose.heading.cross(@pose.position) * bearing.sin()
}

// The sky is stretched near the horizon, where the sun is worth watching.
fn Outlook.locate_sun(self) -> (F64, F64)? {
  if @sun_height <= 0.0 or window.side_facing(@pose, @sun_position) != @side { return none }
  (@across(@sun_position), @horizon * (1.0 - (@sun_height / 100.0).sqrt().clamp(0.01, 1.0)))
}

fn Outlook.locate(self, ground: Point) -> (F64, F64) {
  share = globe.distance_km(@pose.position, ground) / globe.horizon_km(@pose.altitude)
  (@across(ground), 1.0 - (1.0 - @horizon) * min(share, 0.99))
}

fn Outlook.sky(self, across: F64, down: F64) -> Rgb {
  lowness = down / @horizon
  toward_sun = (1.0 + @direction(across).dot(@sun_position)) / 2.0
  strength = (1.0 - @sun_height.abs() / glow_degrees) * toward_sun.powi(4) * lowness.powi(2)
  zenith.at(@sun_height).toward(haze.at(@sun_height), lowness.powi(3)).toward(glow, 1.3 * strength)
}

fn Outlook.ground(self, across: F64, down: F64) -> Pixel {
  km = globe.horizon_km(@pose.altitude) * (1.0 - down) / (1.0 - @horizon)
  (place, _) = Arc { start: @pose.position, heading: @direction(across), length_km: km }.after(km)
  is_land = Parallel(globe.latitude(place)).is_land(globe.longitude(place))

  // The ground is lit later than the aircraft is.
  height = daylight.sun_height(@sun_position, place, 0.0)
  palette = if is_land { light.land } else { light.sea }
  color = palette.night.toward(
    palette.day * 0.75,
    (height + light.twilight_degrees) / (2.0 * light.twilight_degrees),
  )
  Pixel {
    color,
    shade: if height > 0.0 or is_land { light.shade(height > 0.0, is_land) } else { '~' },
  }
}

// The stars are only decoration. Steps by irrational shares scatter them evenly.
fn Outlook.mark_stars(self, edit picture: Picture) {
  for star in 1..=star_count {
    seed = F64(star + star_count * Int(@side))
    position =
      ((seed * 0.754_878).floor_mod(1.0), (seed * seed * 0.569_84).floor_mod(1.0) * @horizon * 0.75)
    _ = picture.mark(position, "·", star_ink)
  }
}
