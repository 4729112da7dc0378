// How daylight and darkness are drawn.
import extra/tui { Color }

// A terminal with few colors or none gets shaded characters in place of the colors here.
pub type Look = colored | shaded

pub data Rgb { red: F64, green: F64, blue: F64 }
pub Rgb is vector

pub fn rgb(red: F64, green: F64, blue: F64) -> Rgb { Rgb { red, green, blue } }

pub const white = rgb(255.0, 255.0, 255.0)
pub const landmark_ink = rgb(170.0, 255.0, 190.0)

// A share that's outside 0 to 1 gives the color at that end.
pub fn Rgb.toward(self, other: Rgb, share: F64) -> Rgb {
  self + (other - self) * share.clamp(0.0, 1.0)
}

pub fn Rgb.color(self) -> Color { :rgb(channel(@red), channel(@green), channel(@blue)) }

fn channel(level: F64) -> u8 { u8(level.round().to_int_clamped(0, 255)) }

pub data Palette { night: Rgb, twilight: Rgb, dawn: Rgb, day: Rgb }

pub const sea = Palette {
  night: rgb(8.0, 12.0, 36.0),
  twilight: rgb(74.0, 48.0, 112.0),
  dawn: rgb(236.0, 140.0, 70.0),
  day: rgb(48.0, 122.0, 190.0),
}

pub const land = Palette {
  night: rgb(34.0, 42.0, 60.0),
  twilight: rgb(104.0, 74.0, 116.0),
  dawn: rgb(200.0, 116.0, 48.0),
  day: rgb(92.0, 142.0, 78.0),
}

pub const twilight_degrees = 10.0
const dawn_degrees = 7.0

// The color fades on each side of the line between day and night, but jumps at the line itself.
pub fn Palette.at(self, sun_height: F64) -> Rgb {
  if sun_height > 0.0 { return @dawn.toward(@day, sun_height / dawn_degrees) }
  @twilight.toward(@night, -sun_height / twilight_degrees)
}

pub table shade(is_day: Bool, is_land: Bool) -> Char {
  true  | true  => '▒'
  true  | false => '░'
  false | true  => ':'
  false | false => ' '
}
