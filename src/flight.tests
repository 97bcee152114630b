import ./nature/air { Wind }
import ./nature/geometry { Point }
import ./nature/land { Landmark }

const airfield = Field {
  name: "ash",
  position: Point { east: 12_000, north: 12_000 },
  crop: :wheat,
}

const other_field = Field {
  name: "elm",
  position: Point { east: 15_000, north: 12_000 },
  crop: :wheat,
}

const tower = Landmark { name: "tower", position: Point { east: 12_000, north: 14_000 } }
const plain = land.survey([airfield, other_field], [tower], _ => 0)
const dead_air = Air { wind: Wind { east: 10, north: -5 } }

const tour = Task {
  name: "tour",
  turnpoints: [Turnpoint { name: tower.name, position: tower.position }],
  is_ordered: false,
}

fn Flight.carry_out(edit self, order: Order) -> List<Event> {
  @steer(order)
  var events = List<Event>()
  while events.last() is none or events.last() is some(:rounded(_)) {
    events += @advance(plain, dead_air)
  }

  events
}

test "a landmark is rounded once, and the tour ends back at the airfield" {
  var flight = Flight(plain, airfield, tour)
  expect flight.carry_out(:fly_to(tower.position)) == [:rounded("tower"), :arrived]
  expect flight.carry_out(:land_at(airfield.position))
    == [:ended(Landing { field: "ash", completes_task: true })]
  expect flight.rounded == ["tower"]
}

test "it's no tour if it misses a landmark, or ends at another field" {
  (short_by, field) = each((501, airfield), (500, other_field))
  var flight = Flight(plain, airfield, tour)
  _ = flight.carry_out(:fly_to(tower.position.toward(180, short_by)))
  expect flight.carry_out(:land_at(field.position)) == [:ended(Landing { field: field.name })]
  expect flight.rounded.size == if short_by == 500 { 1 } else { 0 }
}

test "a glider that's left alone comes down in open country" {
  var flight = Flight(plain, airfield, tour)
  expect flight.carry_out(:circle) == [:ended(Landing { field: none })]
  expect flight.time() == 13m
}

// This far to one side, the tower is within 500 m for just one metre of the way.
test "a landmark is rounded between two ticks, wherever they fall" {
  (aside, is_rounded) = each((500, true), (501, false))
  abeam = tower.position.toward(90, aside)
  start = Field { ..airfield, position: abeam.toward(180, each(1000..1180)) }
  var flight = Flight(plain, start, tour)
  flight.steer(each(Order.speed_up, Order.slow_down))
  events = flight.carry_out(:fly_to(abeam.toward(0, 1000)))
  expect events == if is_rounded { [:rounded("tower"), :arrived] } else { [:arrived] }
}

test "a landmark is rounded on a slanting course that only clips its circle" {
  bearing = each(0..36) * 10 + 3
  (aside, is_rounded) = each((496, true), (504, false))
  abeam = tower.position.toward((bearing + 90) % 360, aside)
  var flight = Flight(plain, Field { ..airfield, position: abeam.toward(bearing, 990) }, tour)
  flight.steer(:speed_up)
  _ = flight.carry_out(:fly_to(abeam.toward((bearing + 180) % 360, 1000)))
  expect flight.rounded.has("tower") == is_rounded
}

test "a glider that comes down short doesn't round what lay further along its course" {
  wall = land.survey([], [tower], post => if post.north == 13_500 { 3000 * metre } else { 0 })
  var flight = Flight(wall, airfield, tour)
  flight.steer(:fly_to(tower.position))
  while flight.advance(wall, dead_air).is_empty() {}
  expect flight.glider.position.north < 13_500
  expect flight.rounded == []
}

test "a turnpoint that's passed out of turn counts only if the order is free" {
  is_ordered = each(true, false)
  elm = Turnpoint { name: "elm", position: other_field.position }
  var flight =
    Flight(plain, airfield, Task { ..tour, turnpoints: tour.turnpoints + [elm], is_ordered })
  for point in [elm.position, tower.position] { _ = flight.carry_out(:fly_to(point)) }
  expect flight.rounded.join(" ") == if is_ordered { "tower" } else { "elm tower" }

  _ = flight.carry_out(:fly_to(elm.position))
  expect flight.rounded.join(" ") == if is_ordered { "tower elm" } else { "elm tower" }
}
