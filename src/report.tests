import ./nature/geometry { Point }
import ./nature/land { metre }
import ./reach { reachable_fields }
import ./valley { valley }

type Height = Int where 1 <= it <= 1500

// Works in floats, along a line of its own. The result is in metres, as are `start` and `length`.
fn least_height(from: Point, to: Point, start: F64, length: F64) -> F64 {
  way = from.offset_to(to)
  steps = length.to_int_clamped(1, 48_000)
  var least = F64.infinity()
  for step in 0..=steps {
    share = F64(step) / F64(steps)
    below = Point {
      east: (F64(from.east) + F64(way.east) * share).round().to_int_clamped(0, 24_000),
      north: (F64(from.north) + F64(way.north) * share).round().to_int_clamped(0, 24_000),
    }

    least = min(least, start - length * share / 20.0 - F64(valley.ground(below)) / 1000.0)
  }

  least
}

fn number(word: Str) -> F64 { word.to_float() else panic("not a number") }

test "each row of the list of fields shows the true distance, bearing and height to spare" (
  position: Point,
  height: Height,
) {
  glider = Glider(position, valley.ground(position) + height * metre)
  start = F64(glider.altitude) / 1000.0 - (24.0 * 24.0 - 18.0 * 18.0) / (2.0 * 9.81)
  reachable = reachable_fields(valley, glider)
  rows = fields(glider, reachable).lines()[1..]
  expect rows.size == reachable.size

  for row in rows.filter(any_row => not any_row.contains("right here")) {
    [name, _, distance, unit, "at", bearing, _, spare, "m", "to", "spare"] =
      row.words().list() else panic("the row has changed")
    field = valley.field_named(name)?.position else panic("no such field")
    (east, north) = (F64(field.east - position.east), F64(field.north - position.north))
    length = east.hypot(north)

    (scale, rounding) = if unit == "km" { (1000.0, 51.0) } else { (1.0, 1.0) }
    expect (number(distance) * scale - length).abs() <= rounding
    expect (number(bearing) - east.atan2(north).to_degrees()).to_radians().cos() > 0.9999

    // It's rounded down to a metre, and the two lines may be a metre apart on a hillside.
    expect -2.0 < number(spare) - least_height(position, field, start, length) < 1.0
  }
}

test "a briefing names the three nearest fields, and counts the rest" {
  glider = Glider(valley.fields[7].position, 850 * metre)
  reachable = reachable_fields(valley, glider)
  expect [0, 1, 3, 4].map(count => nearest_fields(reachable[..count])) == [
    "No field is in reach.",
    "Fields in reach: home 0 m.",
    "Fields in reach: home 0 m, gorse 3.1 km, larch 3.4 km.",
    "Fields in reach: home 0 m, gorse 3.1 km, larch 3.4 km and 1 more.",
  ]
}
