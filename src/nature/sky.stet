// Everything up there that no pilot controls.
pub module

import random
import ./geometry { Point, world_size }
import ./land { Land, metre }
import ./stork { Senses, Stork, eyesight }
import ./weather { Weather, only_a_turn_is_felt }

const stork_count = 180

// The day is run for this long before anyone launches, so that the first pilot finds it working.
const warm_up_ticks = 240

pub type Sky { pub readonly weather: Weather, pub readonly storks: List<Stork> }

pub fn Sky.new(land: Land, seed: u64) -> Sky {
  var sky = Sky {
    weather: Weather(land, random.stream(seed, 0)),
    storks: List.filled_by(
      stork_count,
      index => release_stork(land, random.stream(seed, index + 1)),
    ),
  }

  for _ in 0..warm_up_ticks { sky.advance(land, []) }
  sky
}

fn release_stork(land: Land, take rng: random.Rng) -> Stork {
  position = Point { east: rng.below(world_size), north: rng.below(world_size) }
  Stork(position, land.ground(position) + rng.between(200, 1200) * metre, rng)
}

pub fn Sky.advance(edit self, land: Land, circling_gliders: [Point]) {
  // Each stork acts on its senses and nothing else.
  claim @storks.size == old @storks.size
  claim every at, bird in old @storks {
    senses = sensed_by(bird, land, old @weather, all_circlers(old @storks, circling_gliders))
    identical(@storks[at], bird.after(senses))
  }

  claim Weather.advance.calls.size == 1

  circlers = all_circlers(@storks, circling_gliders)
  for edit bird in @storks { bird = bird.after(sensed_by(bird, land, @weather, circlers)) }
  @weather.advance()
}

fn all_circlers(storks: [Stork], circling_gliders: [Point]) -> List<Point> {
  claim every spot: Point {
    result.has(spot)
      == (circling_gliders.has(spot)
        or any bird in storks { bird.is_circling() and bird.position == spot })
  }

  storks.filter(bird => bird.is_circling()).map(bird => bird.position) + circling_gliders
}

fn sensed_by(bird: Stork, land: Land, weather: Weather, circlers: [Point]) -> Senses {
  // It sees just the circlers that are within 4 km.
  claim every spot: Point {
    result.circlers.has(spot) == (circlers.has(spot) and bird.position.is_within(4000, spot))
  }

  Senses {
    air: weather.air_at(bird.position, bird.altitude),
    ground: land.ground(bird.position),
    circlers: circlers.filter(spot => bird.position.is_within(eyesight, spot)),
  }
}

// A stork does the same in any two worlds that feel the same where it is, wherever their fields,
// columns and clouds may be.
pub proof fn storks_know_no_map(
  bird: Stork,
  circlers: [Point],
  land: Land,
  weather: Weather,
  other_land: Land,
  other_weather: Weather,
) {
  require land.ground(bird.position) == other_land.ground(bird.position)
  require weather.feels_like(other_weather, bird.position, bird.altitude)
  claim if sensed_by(bird, land, weather, circlers) returns senses
      and sensed_by(bird, other_land, other_weather, circlers) returns other_senses {
    senses == other_senses and identical(bird.after(senses), bird.after(other_senses))
  }

  only_a_turn_is_felt(weather, other_weather, bird.position, bird.altitude)
}
