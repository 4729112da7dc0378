// Where the land is, roughly, so that the map has something to recognize. No forecast uses this.
import ./projection { Spot }

const coasts_file: [u8] = embed "../data/coasts.txt"
const outlines = parse(coasts_file.utf8_lossy())

fn parse(text: Str) -> List<List<Spot>> {
  var found = List<List<Spot>>()
  for line in text.lines() {
    if line.starts_with("#") { continue }
    if line.starts_with(" ") {
      found[found.size - 1].append(line.words().map(parse_corner))
    } else {
      found.push([])
    }
  }

  found
}

fn parse_corner(pair: Str) -> Spot {
  [some(east), some(north)] =
    pair.split(',').map(number => number.to_float()) else panic("a corner is two numbers")
  Spot { east, north }
}

// One line of latitude, with the longitudes where it meets a coast, from west to east.
pub type Parallel { coasts: List<F64> }

pub fn Parallel.new(north: F64) -> Parallel {
  var coasts = List<F64>()
  for outline in outlines {
    for i, to in outline {
      from = outline[(i + 1) % outline.size]
      if (from.north > north) == (to.north > north) { continue }
      coasts.push(
        from.east + (to.east - from.east) * (north - from.north) / (to.north - from.north)
      )
    }
  }

  coasts.sort_by(east => east)
  Parallel { coasts }
}

pub fn Parallel.is_land(self, east: F64) -> Bool {
  longitude = (east + 180.0).floor_mod(360.0) - 180.0

  // The tip of Siberia is drawn past 180.
  @is_inside(longitude) or @is_inside(longitude + 360.0)
}

fn Parallel.is_inside(self, east: F64) -> Bool {
  @coasts.partition_point(coast => coast <= east) % 2 == 1
}

test "continents are land, on every copy of the map" {
  (north, east) =
    each((48.0, 10.0), (40.0, -100.0), (-25.0, 135.0), (0.0, 20.0), (67.0, -178.0), (-85.0, 0.0))
  expect Parallel.new(north).is_land(east + each(0.0, 360.0, -720.0))
}

test "oceans and inland seas aren't" {
  (north, east) =
    each((40.0, -40.0), (0.0, 180.0), (90.0, 0.0), (35.0, 18.0), (42.0, 50.5), (43.0, 34.0))
  expect not Parallel.new(north).is_land(east)
}
