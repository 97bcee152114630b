// Everything up there that no pilot controls.
import random
import ./land { Land }
import ./weather { Weather }

// The day is run for this long before anyone launches, so that the first pilot finds it working.
const warm_up_ticks = 240

pub type Sky { pub readonly weather: Weather }

pub fn Sky.new(land: Land, seed: u64) -> Sky {
  var sky = Sky { weather: Weather(land, random.stream(seed, 0)) }
  for _ in 0..warm_up_ticks { sky.advance() }
  sky
}

pub fn Sky.advance(edit self) { @weather.advance() }
