import ./nature/air { Wind }
import ./nature/geometry { Point }
import ./report
import ./valley { FieldNumber, home, position_of, task_named, valley }

const home_field = Field {
  name: "ash",
  position: Point { east: 12_000, north: 12_000 },
  crop: :wheat,
}

const other_field = Field {
  name: "elm",
  position: Point { east: 15_000, north: 12_000 },
  crop: :wheat,
}

const tower = Turnpoint { name: "tower", position: Point { east: 12_000, north: 14_000 } }
const plain = land.survey([home_field, other_field], [], _ => 0)
const dead_air = Air { wind: Wind { east: 10, north: -5 } }

const tower_task = Task { name: "tower", turnpoints: [tower], is_ordered: false }

fn Flight.carry_out(edit self, order: Order) -> List<Event> {
  @steer(order)
  var events = List<Event>()
  while events.last() is none or events.last() is some(:rounded(_)) {
    events += @advance(plain, dead_air)
  }

  events
}

test "a turnpoint is rounded once, and the task ends back at home" {
  var flight = Flight(plain, home_field, tower_task)
  expect flight.carry_out(:fly_to(tower.position)) == [:rounded("tower"), :arrived]
  expect flight.carry_out(:land_at(home_field.position))
    == [:ended(Landing { field: "ash", score: :completed(175s) })]
  expect flight.rounded == ["tower"]
}

test "a task isn't completed by a flight that misses a turnpoint, or ends at another field" {
  (short_by, field, tenths) = each((501, home_field, 0), (500, other_field, 10))
  var flight = Flight(plain, home_field, tower_task)
  _ = flight.carry_out(:fly_to(tower.position.toward(180, short_by)))
  expect flight.carry_out(:land_at(field.position))
    == [:ended(Landing { field: field.name, score: :distance(tenths) })]
  expect flight.rounded.size == if short_by == 500 { 1 } else { 0 }
}

test "a glider that's left alone comes down in open country" {
  var flight = Flight(plain, home_field, tower_task)
  expect flight.carry_out(:circle) == [:ended(Landing { field: none, score: :distance(0) })]
  expect flight.time() == 13m
}

// This far to one side, the tower is within 500 m for just one metre of the way.
test "a turnpoint is rounded between two ticks, wherever they fall" {
  (aside, is_rounded) = each((500, true), (501, false))
  abeam = tower.position.toward(90, aside)
  start = Field { ..home_field, position: abeam.toward(180, each(1000..1180)) }
  var flight = Flight(plain, start, tower_task)
  flight.steer(each(Order.speed_up, Order.slow_down))
  events = flight.carry_out(:fly_to(abeam.toward(0, 1000)))
  expect events == if is_rounded { [:rounded("tower"), :arrived] } else { [:arrived] }
}

test "a turnpoint is rounded on a slanting course that only clips its circle" {
  bearing = each(0..36) * 10 + 3
  (aside, is_rounded) = each((496, true), (504, false))
  abeam = tower.position.toward((bearing + 90) % 360, aside)
  var flight =
    Flight(plain, Field { ..home_field, position: abeam.toward(bearing, 990) }, tower_task)
  flight.steer(:speed_up)
  _ = flight.carry_out(:fly_to(abeam.toward((bearing + 180) % 360, 1000)))
  expect flight.rounded.has("tower") == is_rounded
}

test "a glider that comes down short doesn't round what lay further along its course" {
  wall = land.survey([], [], post => if post.north == 13_500 { 3000 * metre } else { 0 })
  var flight = Flight(wall, home_field, tower_task)
  flight.steer(:fly_to(tower.position))
  while flight.advance(wall, dead_air).is_empty() {}
  expect flight.glider.position.north < 13_500
  expect flight.rounded == []
}

test "a turnpoint that's passed out of turn counts only if the order is free" {
  is_ordered = each(true, false)
  elm = Turnpoint { name: "elm", position: other_field.position }
  var flight =
    Flight(plain, home_field, Task { ..tower_task, turnpoints: [tower, elm], is_ordered })
  for point in [elm.position, tower.position] { _ = flight.carry_out(:fly_to(point)) }
  expect flight.rounded.join(" ") == if is_ordered { "tower" } else { "elm tower" }

  _ = flight.carry_out(:fly_to(elm.position))
  expect flight.rounded.join(" ") == if is_ordered { "tower elm" } else { "elm tower" }
}

fn launch(task: Str) -> Flight {
  Flight(valley, home, task_named(task) else panic("no such task"))
}

// Puts the glider low over a point, and lets it sink for a tick.
fn Flight.sink_at(edit self, point: Point, metres_up: Int) -> List<Event> {
  @glider = Glider(point, valley.ground(point) + metres_up * metre)
  @advance(valley, Air {})
}

// The result of a flight that passes over these places in turn, and stops after 259 ticks.
fn result_of(task: Str, over: [Str], stop: Point) -> Text {
  var flight = launch(task)
  for name in over { _ = flight.sink_at(position_of(name), 100) }
  flight.ticks = 258
  :ended(landing) = (flight.sink_at(stop, 1).last() else :arrived) else panic("it's still up")
  report.result_line(task, landing.score)
}

test result_of {
  "lesson", [], position_of("barley")                            => "Result: lesson, 4.9 km."
  "lesson", [], position_of("gorse")                             => "Result: lesson, 0.0 km."
  "tour", [], position_of("kiln")                                => "Result: tour, 3.1 km."
  "lesson", ["barley"], position_of("gorse")                     => "Result: lesson, 10.4 km."
  "lesson", ["barley"], Point { east: 8900, north: 5300 }        => "Result: lesson, 3.8 km."
  "tour", ["abbey"], position_of("vetch")                        => "Result: tour, 25.4 km."
  "lesson", ["gorse", "barley", "larch"], home.position          => "Result: lesson, 7.3 km."
  "lesson", ["gorse", "barley", "gorse", "larch"], home.position => "Result: lesson completed in 21:35."
  "ridge", ["nettle", "windmill", "clover"], home.position       => "Result: ridge completed in 21:35."
  "tour", ["castle", "abbey", "windmill"], home.position         => "Result: tour completed in 21:35."
}

test "a metre beyond the home field, a whole task scores half of its distance" {
  (metres, expected) = each((300, " completed in 21:35."), (301, ", 9.4 km."))
  expect result_of("lesson", ["barley", "gorse", "larch"], home.position.toward(0, metres))
    == "Result: lesson{expected}"
}

fn metres_between(a: Point, b: Point) -> F64 { F64(a.east - b.east).hypot(F64(a.north - b.north)) }

// Tries every order of the three turnpoints that's allowed, and skips those that are rounded.
fn model_way_to_go(from: Point, names: [Str], is_ordered: Bool, rounded: [Bool]) -> F64 {
  orders = [[0, 1, 2], [0, 2, 1], [1, 0, 2], [1, 2, 0], [2, 0, 1], [2, 1, 0]]
  var shortest = F64.infinity()
  for order in orders.first_items(if is_ordered { 1 } else { 6 }) {
    var at = from, metres = 0.0
    for next in order.filter(index => not rounded[index]) {
      metres += metres_between(at, position_of(names[next]))
      at = position_of(names[next])
    }

    shortest = min(shortest, metres + metres_between(at, home.position))
  }

  shortest
}

fn model_result(task: Str, names: [Str], over: [Str], stop: Point) -> Text {
  is_ordered = task != "tour"
  var rounded = [false; 3]
  length = model_way_to_go(home.position, names, is_ordered, rounded)
  for point in over.map(name => position_of(name)) + [stop] {
    for index, name in names {
      is_in_turn = not is_ordered or index == 0 or rounded[index - 1]
      if is_in_turn and metres_between(point, position_of(name)) <= 500.0 { rounded[index] = true }
    }
  }

  if rounded == [true; 3] and metres_between(stop, home.position) <= 300.0 {
    return "Result: {task} completed in 21:35."
  }

  var metres = max(length - model_way_to_go(stop, names, is_ordered, rounded), 0.0)
  if valley.fields.all(field => metres_between(stop, field.position) > 300.0) { metres /= 2.0 }
  "Result: {task}, {(metres / 1000.0).to_fixed(1)} km."
}

type TurnpointNumber = Int where 0 <= it < 3

test "a result agrees with a plain model, wherever the flight goes and stops" (
  route: List<TurnpointNumber>,
  field: FieldNumber,
  anywhere: Point,
) {
  (task, turnpoints) = each(
    ("lesson", "barley gorse larch"),
    ("ridge", "nettle windmill clover"),
    ("tour", "abbey castle windmill"),
  )
  names = turnpoints.words().list()
  over = route.map(index => names[index])
  for stop in [home.position, valley.fields[field].position, anywhere] {
    expect result_of(task, over, stop) == model_result(task, names, over, stop)
  }
}
