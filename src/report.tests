import ./glider { Pace }
import ./nature/geometry { Point }
import ./nature/land { metre }
import ./reach { reachable_fields, shortlist }
import ./valley { Height, home, position_of, valley }

// Works in floats, along a line of its own. The result is in metres, as are `start` and `length`.
fn least_height(from: Point, to: Point, start: F64, length: F64) -> F64 {
  way = from.offset_to(to)
  steps = length.to_int_clamped(1, 48_000)
  var least = F64.infinity()
  for step in 0..=steps {
    share = F64(step) / F64(steps)
    below = Point {
      east: (F64(from.east) + F64(way.east) * share).round().to_int_clamped(0, 24_000),
      north: (F64(from.north) + F64(way.north) * share).round().to_int_clamped(0, 24_000),
    }

    least = min(least, start - length * share / 20.0 - F64(valley.ground(below)) / 1000.0)
  }

  least
}

fn number(word: Str) -> F64 { word.to_float() else panic("not a number") }

test "each row of the list of fields shows the true distance, bearing and height to spare" (
  position: Point,
  height: Height,
) {
  glider = Glider(position, valley.ground(position) + height * metre)
  start = F64(glider.altitude) / 1000.0 - (24.0 * 24.0 - 18.0 * 18.0) / (2.0 * 9.81)
  reachable = reachable_fields(valley, glider)
  rows = fields(glider, reachable).lines()[1..]
  expect rows.size == reachable.size

  for row in rows.filter(any_row => not any_row.contains("right here")) {
    [name, _, distance, unit, "at", bearing, _, spare, "m", "to", "spare"] =
      row.words().list() else panic("the row has changed")
    field = valley.field_named(name)?.position else panic("no such field")
    (east, north) = (F64(field.east - position.east), F64(field.north - position.north))
    length = east.hypot(north)

    (scale, rounding) = if unit == "km" { (1000.0, 51.0) } else { (1.0, 1.0) }
    expect (number(distance) * scale - length).abs() <= rounding
    expect (number(bearing) - east.atan2(north).to_degrees()).to_radians().cos() > 0.9999

    // It's rounded down to a metre, and the two lines may be a metre apart on a hillside.
    expect -2.0 < number(spare) - least_height(position, field, start, length) < 1.0
  }
}

test "a briefing names three fields at most, and counts the rest" {
  glider = Glider(home.position, 850 * metre)
  nearest = reachable_fields(valley, glider).map(listed => listed.field)
  plains = [0, 1, 3, 4].map(count => land.survey(nearest[..count], [], _ => 150 * metre))
  expect plains.map(plain => fields_in_brief(shortlist(plain, glider, home))) == [
    "No field is in reach.",
    "Fields in reach: home 0 m (arrive 687 m up).",
    "Fields in reach: home 0 m (arrive 687 m up), gorse 3.1 km, larch 3.4 km.",
    "Fields in reach: home 0 m (arrive 687 m up), gorse 3.1 km, larch 3.4 km and 1 more.",
  ]
}

// A glider only changes its pace by flying, so this one flies a course of no length.
fn glider_at(position: Point, altitude: Int, pace: Pace) -> Glider {
  var flier = Glider(position, altitude + pace.speed_height() - Pace.circling.speed_height())
  if pace is not :circling {
    flier.steer(:land_at(position))
    if pace is :fast { flier.steer(:speed_up) }
    _ = flier.fly(valley, Air {})
  }

  expect flier.position == position and flier.altitude == altitude and flier.pace == pace
  flier
}

fn briefing(flier: Glider) -> Text { fields_in_brief(shortlist(valley, flier, home)) }

fn briefing_over(name: Str, altitude: Int, pace: Pace = :best_glide) -> Text {
  briefing(glider_at(position_of(name), altitude, pace))
}

test "home comes first however many are nearer, and speed counts toward the arrival height" {
  (pace, arrival) = each((Pace.best_glide, 270), (Pace.fast, 307), (Pace.circling, 257))
  expect briefing_over("clover", 740 * metre, pace)
    == "Fields in reach: home 6.4 km (arrive {arrival} m up), clover 0 m, gorse 4.0 km and 7 more."
}

test "home is named and counted once when it's among the nearest" {
  expect briefing_over("home", 850 * metre, :circling)
    == "Fields in reach: home 0 m (arrive 687 m up), gorse 3.1 km, larch 3.4 km and 15 more."
  expect briefing_over("gorse", 320 * metre)
    == "Fields in reach: home 3.1 km (arrive 13 m up), gorse 0 m."
}

test "the whole list of fields is nearest first, even with home in reach" {
  flier = glider_at(position_of("gorse"), 320 * metre, :best_glide)
  expect fields(flier, reachable_fields(valley, flier)).lines() == [
    "Fields in reach in still air:",
    "  gorse    stubble  right here         170 m to spare",
    "  home     meadow   3.1 km at 310 NW   13 m to spare",
  ]
}

test "home is shown from the first millimetre of arrival height" {
  // Home is 6391 m away, which takes 319.55 m.
  expect briefing_over("clover", each(470 * metre, 469_551))
    == "Fields in reach: home 6.4 km (arrive 0 m up), clover 0 m, gorse 4.0 km and 2 more."
  expect briefing_over("clover", each(469 * metre, 469_550))
    == "Fields in reach: clover 0 m, gorse 4.0 km, dell 4.5 km and 1 more."
}

test "home is shown from across the valley, if the glider is high enough" {
  expect briefing_over("abbey", 1000 * metre)
    == "Fields in reach: home 14.6 km (arrive 120 m up), yarrow 2.3 km, thistle 3.2 km and 8 more."
  expect briefing_over("abbey", 200 * metre) == "No field is in reach."
}

test "home isn't shown from behind the ridge until the glide clears it" {
  // There's height for the distance from 623 m.
  expect not briefing_over("ivy", each(630, 800, 950) * metre).contains("home")

  // This clears the ridge by only 48 m.
  expect briefing_over("ivy", 1000 * metre)
    .starts_with("Fields in reach: home 9.5 km (arrive 377 m up), ivy 0 m, ")
}

test "a briefing's line of fields matches a plain model" (
  position: Point,
  height: Height,
  pace: Pace,
) {
  flier = glider_at(position, valley.ground(position) + height * metre, pace)
  reachable = reachable_fields(valley, flier)
  var named = List<Text>()
  if reach.fly_in_still_air(valley, flier, home.position) is not none {
    distance = position.distance_to(home.position)
    arrival = (flier.gliding_altitude() - 150 * metre - distance * metre / 20).floor_div(metre)
    named.push("home {units.distance(distance)} (arrive {arrival} m up)")
  }

  for listed in reachable {
    if named.size < 3 and listed.field.name != "home" {
      named.push("{listed.field.name} {units.distance(listed.distance)}")
    }
  }

  expect briefing(flier) == match reachable.size {
    0 => "No field is in reach."
    1..=3 => "Fields in reach: {named.join(", ")}."
    else => "Fields in reach: {named.join(", ")} and {reachable.size - 3} more."
  }
}
