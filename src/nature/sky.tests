test "a stork is fooled by a circling glider that it can see, and not by one that it can't" {
  bare = land.survey([], [], _ => 0)
  decoy = Point { east: 12_000, north: 12_000 }
  (distance, is_fooled) = each((4000, true), (4001, false))
  bird = Stork(decoy.toward(0, distance), 500 * metre, random.new(1))
  calm = Weather(bare, random.new(1))
  with_decoy = bird.after(sensed_by(bird, bare, calm, [decoy]))
  alone = bird.after(sensed_by(bird, bare, calm, []))
  expect (with_decoy.position != alone.position) == is_fooled
}
