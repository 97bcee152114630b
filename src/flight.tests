import random
import ./geometry { Point }

const airfield = Field {
  name: "ash",
  position: Point { east: 12_000, north: 12_000 },
  crop: :wheat,
}

const other_field = Field {
  name: "elm",
  position: Point { east: 15_000, north: 12_000 },
  crop: :wheat,
}

const tower = Landmark { name: "tower", position: Point { east: 12_000, north: 14_000 } }
const plain = land.survey([airfield, other_field], [tower], _ => 0)

// The weather isn't advanced, so no field has released any air.
fn Flight.carry_out(edit self, order: Order) -> List<Event> {
  dead_air = Weather(plain, random.new(1))
  @steer(order)
  var events = List<Event>()
  while events.last() is none or events.last() is some(:rounded(_)) {
    events += @advance(plain, dead_air)
  }

  events
}

test "a landmark is rounded once, and the tour ends back at the airfield" {
  var flight = Flight(plain, airfield)
  expect flight.carry_out(:fly_to(tower.position)) == [:rounded("tower"), :arrived]
  expect flight.carry_out(:land_at(airfield.position))
    == [:ended(Landing { field: "ash", completes_tour: true })]
  expect flight.rounded == ["tower"]
}

test "it's no tour if it misses a landmark, or ends at another field" {
  (short_by, field) = each((501, airfield), (500, other_field))
  var flight = Flight(plain, airfield)
  _ = flight.carry_out(:fly_to(tower.position.toward(180, short_by)))
  expect flight.carry_out(:land_at(field.position)) == [:ended(Landing { field: field.name })]
  expect flight.rounded.size == if short_by == 500 { 1 } else { 0 }
}

test "a glider that's left alone comes down in open country" {
  var flight = Flight(plain, airfield)
  expect flight.carry_out(:circle) == [:ended(Landing { field: none })]
  expect flight.time() == 13m
}
