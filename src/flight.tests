import random
import ./land { Field, Landmark }

const airfield = Point { east: 12_000, north: 12_000 }
const tower = Landmark { name: "tower", position: Point { east: 12_000, north: 14_000 } }

const plain =
  land.survey([Field { name: "ash", position: airfield, crop: :wheat }], [tower], _ => 0)

// The weather isn't advanced, so no field has released any air.
fn Flight.carry_out(edit self, order: Order) -> List<Event> {
  dead_air = Weather(plain, random.new(1))
  @steer(order)
  var events = List<Event>()
  while events.last() is none or events.last() is some(:rounded(_)) {
    events += @advance(plain, dead_air)
  }

  events
}

test "a landmark is rounded once, and a flight can end at a field" {
  var flight = Flight(plain, airfield)
  expect flight.carry_out(:fly_to(tower.position)) == [:rounded("tower"), :arrived]
  expect flight.carry_out(:land_at(airfield)) == [:ended(Landing { field: "ash" })]
  expect flight.rounded == ["tower"]
}

test "a glider that's left alone comes down in open country" {
  var flight = Flight(plain, airfield)
  expect flight.carry_out(:circle) == [:ended(Landing { field: none })]
  expect flight.time() == 13m
}
