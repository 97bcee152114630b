import ./glider { Pace }
import ./valley { Height, home, valley }

const origin = Point { east: 2000, north: 12_000 }
const near = Field { name: "near", position: Point { east: 2000, north: 15_000 }, crop: :wheat }
const far = Field { name: "far", position: Point { east: 12_000, north: 12_000 }, crop: :wheat }

// A glider that will be at this altitude when it has sped up from circling to its best glide.
fn gliding_from(altitude: Altitude) -> Glider {
  Glider(origin, altitude + Pace.best_glide.speed_height() - Pace.circling.speed_height())
}

fn with_ridge(height: Int) -> Land {
  land.survey([far, near], [], post => if post.east == 7000 { height } else { 0 })
}

fn listed(over: Land, flier: Glider) -> List<(Text, Int)> {
  reachable_fields(over, flier).map(found => (found.field.name, found.spare))
}

test "a field is listed from the first millimetre that reaches it, nearest first" {
  flat = with_ridge(0)
  expect listed(flat, gliding_from(150 * metre)) == []
  expect listed(flat, gliding_from(500 * metre)) == [("near", 350 * metre)]
  expect listed(flat, gliding_from(500 * metre + 1)) == [("near", 350 * metre + 1), ("far", 1)]
}

test "a ridge hides a field that's within range, and limits the height to spare" {
  high = gliding_from(1000 * metre)
  expect listed(with_ridge(750 * metre), high) == [("near", 850 * metre)]
  expect listed(with_ridge(740 * metre), high) == [("near", 850 * metre), ("far", 10 * metre)]
}

test "a glider can land at the field it's over, if it has the height to gain speed" {
  flat = with_ridge(0)
  expect listed(flat, Glider(near.position, 20 * metre)).map(((name, _)) => name) == ["near"]
  expect listed(flat, Glider(near.position, 10 * metre)) == []
}

test "the arrival height is at the end of the glide, however close a ridge comes" {
  high = gliding_from(1000 * metre)
  expect arrival_height(with_ridge(740 * metre), high, far.position) == 500 * metre
}

test "the fields listed are just those that a glider really gets to in still air" (
  position: Point,
  height: Height,
  is_fast: Bool,
) {
  var flier = Glider(position, valley.ground(position) + height * metre)
  if is_fast {
    flier.steer(:speed_up)
    flier.steer(:fly_to(origin))
    _ = flier.fly(valley, Air {})
  }

  reached =
    valley.fields.filter(field => fly_in_still_air(valley, flier, field.position) is not none)
  expect Set.of(reachable_fields(valley, flier).map(found => found.field.name))
    == Set.of(reached.map(field => field.name))
}

test "the arrival height is what a glider really has left over home in still air" (
  position: Point,
  height: Height,
  pace: Pace,
) {
  var flier = Glider(position, valley.ground(position) + height * metre)
  if pace is :fast { flier.steer(:speed_up) }
  if pace is not :circling { flier.steer(:fly_to(origin)) }
  _ = flier.fly(valley, Air {})
  if height_to_spare(valley, flier, home.position) is none { return }

  promised = arrival_height(valley, flier, home.position)
  flier.steer(:land_at(home.position))
  while flier.fly(valley, Air {}) is :flying {}
  expect flier.position == home.position and flier.altitude - 150 * metre == promised
}
