import ./valley { valley }

test "most circling storks are in rising air, and some aren't" {
  var sky = Sky(valley, u64(each(1..4))), circling = 0, rising = 0
  for _ in 0..600 {
    sky.advance(valley, [])
    for bird in sky.storks.filter(any_bird => any_bird.is_circling()) {
      circling += 1
      if sky.weather.air_at(bird.position, bird.altitude).lift > 0 { rising += 1 }
    }
  }

  expect circling / 600 >= stork_count / 4
  expect 60 <= rising * 100 / circling <= 95
}

test "a stork is fooled by a circling glider that it can see, and not by one that it can't" {
  bare = land.survey([], [], _ => 0)
  decoy = Point { east: 12_000, north: 12_000 }
  (distance, is_fooled) = each((4000, true), (4001, false))
  bird = Stork(decoy.toward(0, distance), 500 * metre, random.new(1))
  calm = Weather(bare, random.new(1))
  with_decoy = bird.after(sensed_by(bird, bare, calm, [decoy]))
  alone = bird.after(sensed_by(bird, bare, calm, []))
  expect (with_decoy.position != alone.position) == is_fooled
}
