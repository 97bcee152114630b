// How the storks fare over the real valley, which the tests in nature/ can't import.
import ./nature/sky { Sky }
import ./valley { valley }

test "most circling storks are in rising air, and some aren't" {
  var sky = Sky(valley, u64(each(1..4))), circling = 0, rising = 0
  for _ in 0..600 {
    sky.advance(valley, [])
    for bird in sky.storks.filter(any_bird => any_bird.is_circling()) {
      circling += 1
      if sky.weather.air_at(bird.position, bird.altitude).lift > 0 { rising += 1 }
    }
  }

  expect circling / 600 >= sky.storks.size / 4
  expect 60 <= rising * 100 / circling <= 95
}

test "storks stay above the hills" {
  var sky = Sky(valley, u64(each(1..4)))
  for _ in 0..600 {
    sky.advance(valley, [])
    expect sky.storks.all(bird => bird.altitude > valley.ground(bird.position))
  }
}
