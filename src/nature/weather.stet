// The hidden map: which fields are releasing warm air, and where it goes. Other modules can only
// feel the air at a spot, and see the clouds' shadows.
pub module

import random { Rng }
import ./air { Air, Altitude, Drift, Lift, Wind, cloud_base, max_drift }
import ./geometry { Offset, Point, world_size }
import ./land { Crop, Elevation, Land, metre }

const column_radius = 650
const rise_per_tick = 20 * metre  // With the wind, this sets how far a column leans.
const fading_depth = 200 * metre  // Lift weakens over this much height below the cloud base.
const turn_radius = 100

// Each of these is for one tick.
const lift_growth = 400
const lift_decay = 350
const heat_released = 2
const heat_lost_in_shade = 10

const heat_to_release = 350

const cloud_count = 6
const max_cloud_radius = 2600

// A field, and the column of air that stands on it.
type Thermal {
  source: Point,
  ground: Elevation,
  crop: Crop,
  heat: Size,
  is_releasing: Bool = false,
  strength: Lift = 0,  // The lift in the middle of the column.
}

fn Thermal.advance(edit self, is_shaded: Bool, edit rng: Rng) {
  claim if is_shaded {
    @strength == max(old @strength - lift_decay, 0) and @heat <= old @heat
  }

  claim if @strength > old @strength { not is_shaded and old @heat > 0 }
  claim if @is_releasing and not old @is_releasing { old @heat >= heat_to_release }
  claim @source == old @source and @ground == old @ground

  if is_shaded {
    @heat = max(@heat - heat_lost_in_shade, 0)
    @is_releasing = false
  } else if @is_releasing {
    @heat = max(@heat - heat_released, 0)
    @is_releasing = @heat > 0
  } else {
    @is_releasing = @heat >= heat_to_release and rng.below(20) == 0
    @heat += @crop.warmth
  }

  @strength = if @is_releasing {
    min(@strength + lift_growth, @crop.warmth * metre)
  } else {
    max(@strength - lift_decay, 0)
  }
}

// The middle of the column is as far downwind as its air has drifted on the way up.
fn Thermal.squared_distance_to_core(self, point: Point, altitude: Altitude, wind: Wind) -> Int {
  claim result >= 0

  risen = altitude - @ground
  east = point.east - @source.east - wind.east * risen / rise_per_tick
  north = point.north - @source.north - wind.north * risen / rise_per_tick
  east * east + north * north
}

// The rule for the lean: air leaves the field, and moves one tick's wind for each 20 m that it
// climbs. Keep this apart from `squared_distance_to_core`, which it's here to check.
spec fn Thermal.is_near_core(
  self,
  radius: Int,
  point: Point,
  altitude: Altitude,
  wind: Wind,
) -> Bool {
  core_east = @source.east + wind.east * (altitude - @ground) / (20 * metre)
  core_north = @source.north + wind.north * (altitude - @ground) / (20 * metre)
  (east, north) = (point.east - core_east, point.north - core_north)
  east * east + north * north < radius * radius
}

spec fn Thermal.holds(self, point: Point, altitude: Altitude, wind: Wind) -> Bool {
  @strength > 0
    and @ground <= altitude < cloud_base
    and @is_near_core(column_radius, point, altitude, wind)
}

// Along one axis, whether something that's this far from a field is farther upwind than a column is
// wide.
spec fn is_far_upwind(metres: Int, drift: Drift) -> Bool {
  (drift >= 0 and metres <= -column_radius) or (drift <= 0 and metres >= column_radius)
}

fn Thermal.lift_at(self, point: Point, altitude: Altitude, wind: Wind) -> Lift {
  claim if result > 0 { @holds(point, altitude, wind) }
  claim result <= @strength

  // A pilot who's near the core, and below where lift fades, gets most of its strength.
  claim if @is_near_core(column_radius / 2, point, altitude, wind)
      and @ground <= altitude <= cloud_base - fading_depth {
    result >= @strength * 3 / 4
  }

  // A column never leans into the wind, or across it where there's none.
  claim if is_far_upwind(point.east - @source.east, wind.east)
      or is_far_upwind(point.north - @source.north, wind.north) {
    result == 0
  }

  if @strength == 0 or altitude < @ground or altitude >= cloud_base { return 0 }
  whole = column_radius * column_radius
  inside = max(whole - @squared_distance_to_core(point, altitude, wind), 0)
  @strength * inside / whole * min(cloud_base - altitude, fading_depth) / fading_depth
}

// A cloud may be off the map. One that drifts out of sight comes back on the other side.
data Cloud { east: Int, north: Int, radius: Int }

const cloud_span = world_size + 2 * max_cloud_radius

fn random_cloud(edit rng: Rng) -> Cloud {
  Cloud {
    east: rng.below(world_size),
    north: rng.below(world_size),
    radius: rng.between(1400, max_cloud_radius),
  }
}

// The wind is twice as strong up there.
fn Cloud.advance(edit self, wind: Wind) {
  @east = (@east + 2 * wind.east + max_cloud_radius).floor_mod(cloud_span) - max_cloud_radius
  @north = (@north + 2 * wind.north + max_cloud_radius).floor_mod(cloud_span) - max_cloud_radius
}

fn is_under(clouds: [Cloud], point: Point) -> Bool {
  clouds.any(cloud => {
    (point.east - cloud.east).pow(2) + (point.north - cloud.north).pow(2) <= cloud.radius.pow(2)
  })
}

pub type Weather { pub readonly wind: Wind, clouds: List<Cloud>, thermals: List<Thermal>, rng: Rng }

pub fn Weather.new(land: Land, take rng: Rng) -> Weather {
  // There's a column for each field and no other, and none has begun to rise.
  claim result.thermals.size == land.fields.size
  claim every at, thermal in result.thermals {
    thermal.source == land.fields[at].position
      and thermal.ground == land.ground(thermal.source)
      and thermal.strength == 0
  }

  Weather {
    wind: Wind { east: rng.between(6, max_drift), north: rng.between(-10, 10) },
    clouds: List.filled_by(cloud_count, _ => random_cloud(edit rng)),
    thermals: land.fields.map(field => Thermal {
      source: field.position,
      ground: land.ground(field.position),
      crop: field.crop,
      heat: rng.below(heat_to_release),
    }),
    rng,
  }
}

pub fn Weather.advance(edit self) {
  // A column in shadow fades in each tick, until nothing is left of it.
  claim @thermals.size == old @thermals.size
  claim every at, thermal in @thermals {
    if @is_shaded(thermal.source) {
      thermal.strength == max((old @thermals)[at].strength - lift_decay, 0)
    }
  }

  // Whatever the rate is set to, it's at least a third of a metre a second in each tick.
  claim every at, thermal in @thermals {
    if @is_shaded(thermal.source) {
      thermal.strength <= max((old @thermals)[at].strength - metre / 3, 0)
    }
  }

  // A column stays on its field, and only grows if that field is warm and in the sun.
  claim every at, thermal in @thermals {
    before = (old @thermals)[at]
    thermal.source == before.source
      and thermal.ground == before.ground
      and (thermal.strength <= before.strength
        or (before.heat > 0 and not @is_shaded(thermal.source)))
  }

  if @rng.below(30) == 0 {
    @wind = Wind { east: wander(@wind.east, edit @rng), north: wander(@wind.north, edit @rng) }
  }

  for edit cloud in @clouds { cloud.advance(@wind) }
  for edit thermal in @thermals {
    thermal.advance(is_under(@clouds, thermal.source), edit @rng)
  }
}

fn wander(drift: Drift, edit rng: Rng) -> Drift { Drift.of(drift + rng.between(-1, 1)) else drift }

pub fn Weather.is_shaded(self, point: Point) -> Bool { is_under(@clouds, point) }

fn Weather.lift_at(self, point: Point, altitude: Altitude) -> Lift {
  // Air rises only inside a column that stands on a field.
  claim if result > 0 {
    any thermal in @thermals {
      thermal.holds(point, altitude, @wind) and result == thermal.lift_at(point, altitude, @wind)
    }
  }

  claim every thermal in @thermals { result >= thermal.lift_at(point, altitude, @wind) }

  var strongest: Lift = 0
  for thermal in @thermals {
    strongest = max(strongest, thermal.lift_at(point, altitude, @wind))
  }

  strongest
}

// Whether both have the same wind and clouds. Their columns may be anywhere.
pub spec fn Weather.looks_like(self, other: Weather) -> Bool {
  @wind == other.wind and identical(@clouds, other.clouds)
}

// Whether both have the same wind, and the same lift all over a 100 m turn around this point.
pub spec fn Weather.feels_like(self, other: Weather, point: Point, altitude: Altitude) -> Bool {
  @wind == other.wind and every spot: Point {
    if point.is_within(100, spot) { @lift_at(spot, altitude) == other.lift_at(spot, altitude) }
  }
}

// What's felt at a point, including the stronger side, tells nothing of the air outside a turn.
pub proof fn only_a_turn_is_felt(
  weather: Weather,
  other: Weather,
  point: Point,
  altitude: Altitude,
) {
  require weather.feels_like(other, point, altitude)
  claim if weather.air_at(point, altitude) returns felt
      and other.air_at(point, altitude) returns other_felt {
    felt == other_felt
  }

  prove weather.lift_across(point, altitude, turn_radius, 0)
    == other.lift_across(point, altitude, turn_radius, 0)
  prove weather.lift_across(point, altitude, 0, turn_radius)
    == other.lift_across(point, altitude, 0, turn_radius)
}

pub fn Weather.air_at(self, point: Point, altitude: Altitude) -> Air {
  claim result.lift == @lift_at(point, altitude) and result.wind == @wind

  // In dead air, nothing points the way to a column.
  claim if result.stronger is not none {
    any spot: Point { point.is_within(100, spot) and @lift_at(spot, altitude) > 0 }
  }

  tilt = Offset {
    east: @lift_across(point, altitude, turn_radius, 0),
    north: @lift_across(point, altitude, 0, turn_radius),
  }

  is_tilted = tilt.east.abs() + tilt.north.abs() >= metre / 2
  Air {
    lift: @lift_at(point, altitude),
    stronger: if is_tilted { tilt.bearing() } else { none },
    wind: @wind,
  }
}

// Returns how much more lift there is on one side of a turn than on the other.
fn Weather.lift_across(self, point: Point, altitude: Altitude, east: Int, north: Int) -> Int {
  @lift_at(point.moved(Offset { east, north }), altitude)
    - @lift_at(point.moved(Offset { east: -east, north: -north }), altitude)
}
