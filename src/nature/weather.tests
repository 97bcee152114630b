import ./geometry { Compass }
import ./land { Field }

const middle = Point { east: 12_000, north: 12_000 }
const one_field = land.survey([Field { name: "ash", position: middle, crop: :wheat }], [], _ => 0)

fn clear_day(wind: Wind) -> Weather {
  Weather { ..Weather(one_field, random.new(1)), wind, clouds: [] }
}

fn with_column(wind: Wind) -> Weather {
  var weather = clear_day(wind)
  weather.thermals[0] = Thermal {
    ..weather.thermals[0],
    heat: heat_to_release,
    is_releasing: true,
    strength: 4000,
  }

  weather
}

fn Weather.lift_over_field(self) -> Lift { @air_at(middle, 10 * metre).lift }

test "a field in the sun releases a column, runs cold, and warms up again" {
  var weather = clear_day(Wind {}), is_rising = List<Bool>()
  for _ in 0..800 {
    is_rising.push(weather.lift_over_field() > 0)
    weather.advance()
  }

  is_rising.dedup()
  expect is_rising.first_items(4) == [false, true, false, true]
}

test "a column leans downwind" {
  weather = with_column(Wind { east: 16, north: -8 })
  core = Point { east: 12_800, north: 11_600 }
  expect weather.air_at(core, 1000 * metre) == Air { lift: 4000, wind: weather.wind }
  expect weather.air_at(middle, 1000 * metre).lift == 0
  expect weather.air_at(core, 10 * metre).lift == 0
}

type Climb = Int where 0 <= it <= 1000

test "in any wind, lift is strongest where the air from the field has drifted to" (
  wind: Wind,
  climb: Climb,
) {
  plateau = land.survey(one_field.fields, [], _ => 400 * metre)
  var weather = with_column(wind)
  weather.thermals[0].ground = Weather(plateau, random.new(1)).thermals[0].ground

  // The air climbs at 4 m/s, and the wind is given for five seconds.
  seconds = F64(climb) / 4.0
  core = middle.moved(Offset {
    east: (F64(wind.east) / 5.0 * seconds).to_int_clamped(-1000, 1000),
    north: (F64(wind.north) / 5.0 * seconds).to_int_clamped(-1000, 1000),
  })

  altitude = (400 + climb) * metre
  expect weather.air_at(core, altitude).lift >= 3999
  expect weather.air_at(core, 400 * metre - 1).lift == 0
  for side in Compass.all {
    expect weather.air_at(core.toward(side.bearing, 645), altitude).lift > 0
    expect weather.air_at(core.toward(side.bearing, 655), altitude).lift == 0
  }
}

test "lift weakens toward a column's edge and its top" {
  weather = with_column(Wind {})
  expect [0, 325, 650].map(out => weather.air_at(middle.toward(0, out), 500 * metre).lift)
    == [4000, 3000, 0]
  expect [1400, 1500, 1600].map(up => weather.air_at(middle, up * metre).lift) == [4000, 2000, 0]
}

test "a turn feels stronger on the side of the core" {
  side = each(Compass.all)
  felt = with_column(Wind {}).air_at(middle.toward(side.bearing, 400), 500 * metre)
  expect felt.stronger == (side.bearing + 180) % 360
}

test "a column can't be felt from outside a turn's reach of its edge" {
  spot = middle.toward(each(Compass.all).bearing, each(751, 1000, 2000, 5000))
  expect with_column(Wind {}).air_at(spot, 500 * metre) == Air {}
}

test "a shadow kills a column within a minute, and none rises while it stays" {
  var weather = with_column(Wind {})
  for tick in 1..600 {
    weather.clouds = [Cloud { east: 13_000, north: 12_000, radius: 1400 }]
    weather.advance()
    expect (weather.lift_over_field() > 0) == (tick < 12)
  }
}

test "a shadow is a disc under its cloud" {
  weather = Weather {
    ..clear_day(Wind {}),
    clouds: [Cloud { east: 9000, north: 15_000, radius: 1500 }],
  }

  under = Point { east: 9000, north: 15_000 }
  side = each(Compass.all)
  expect weather.is_shaded(under.toward(side.bearing, 1499))
  expect not weather.is_shaded(under.toward(side.bearing, 1501))
}

test "shadows drift downwind, and come back on the other side" {
  var cloud = Cloud { east: world_size + max_cloud_radius - 30, north: 0, radius: 1400 }
  cloud.advance(Wind { east: 10, north: -5 })
  expect (cloud.east, cloud.north) == (world_size + max_cloud_radius - 10, -10)
  cloud.advance(Wind { east: 10, north: -5 })
  expect (cloud.east, cloud.north) == (10 - max_cloud_radius, -20)
}
