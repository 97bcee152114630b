import random
import ./nature/air { tick_seconds }
import ./nature/geometry { Bearing, Distance, Point }
import ./nature/land { Field }
import ./valley { FieldNumber }

type Wait = Int where 0 <= it <= 40
type TaskNumber = Int where 0 <= it < 3

// Generated text seldom names a place, so there are steps that do.
type Step = typed(Command) | fly(Bearing, Distance) | head_for(FieldNumber) | land_at(FieldNumber)

fn Step.command(self) -> Command {
  match self {
    :typed(request) => request
    :fly(bearing, distance) => :in_flight(:fly_toward(bearing, distance))
    :head_for(number) => :in_flight(:fly_to(valley.fields[number].name))
    :land_at(number) => :in_flight(:land_at(valley.fields[number].name))
  }
}

test "whatever a pilot does, the glider stays above ground and gains no more than the air gave" (
  seed: u8,
  task: TaskNumber,
  steps: List<(Step, Wait)>,
) {
  var weather = Weather(valley, random.new(seed)), pilot = Pilot("ann")
  for _ in 0..60 { weather.advance() }
  for (step, ticks) in steps {
    pilot.obey(:launch(all_tasks[task].name), weather, [], Boards())
    var allowance = pilot.flight?.glider.energy() else panic("it didn't launch")
    pilot.obey(step.command(), weather, [], Boards())
    for _ in 0..ticks {
      before = pilot.flight?.glider else break
      expect before.altitude > valley.ground(before.position)
      expect before.energy() <= allowance
      weather.advance()
      allowance += weather.air_at(before.position, before.altitude).lift * tick_seconds
      _ = pilot.advance(weather)
      pilot.brief(weather, [])
    }
  }
}

test "wherever the glider is, the reply to fields has each one in reach, nearest first" (
  position: Point,
) {
  var flight = Flight(valley, Field { ..home, position }, all_tasks[0])
  rows = carry_out(edit flight, :fields).lines()[1..]
  shown =
    rows.filter_map(row => valley.fields.first_where(field => row.starts_with("  {field.name} ")))
  in_reach = valley.fields.filter(
    field => reach.height_to_spare(valley, flight.glider, field.position) is not none
  )
  expect rows.size == in_reach.size and in_reach.all(field => shown.has(field))
  expect shown.map(field => position.distance_to(field.position)).is_sorted()
}

test "every field and landmark can be flown to by its name" {
  for name in valley.fields.map(field => field.name) + valley.landmarks.map(mark => mark.name) {
    expect command.parse("fly {name}") == :in_flight(:fly_to(name))
  }
}
