import random
import ./nature/air { Air }
import ./nature/stork { Senses }

fn east_by(metres: Int) -> Point { Point { east: 1000 + metres, north: 12_000 } }

fn gliding_stork(metres: Int) -> Stork { Stork(east_by(metres), 500_000, random.new(1)) }

fn circling_stork(metres: Int) -> Stork {
  gliding_stork(metres).after(Senses { air: Air { lift: 2900 }, ground: 0, circlers: [] })
}

test "storks are counted by flock, and those that circle apart from those that pass by" {
  birds = [circling_stork(0), gliding_stork(100), circling_stork(400), circling_stork(2000)]
  expect flocks(birds) == [
    Sighting { flier: :storks(2), is_circling: true, position: east_by(200), altitude: 510_000 },
    Sighting { flier: :storks(1), is_circling: false, position: east_by(100), altitude: 500_000 },
    Sighting { flier: :storks(1), is_circling: true, position: east_by(2000), altitude: 510_000 },
  ]
  expect flocks([]) == []
}

test "a pilot sees the others within five kilometres, circlers first and then by distance" {
  pilots = [("ann", 0), ("bob", 5000), ("cat", 5001), ("dan", 300)]
  traffic = flocks([gliding_stork(100)])
    + pilots.map(((name, metres)) => of_glider(name, Glider(east_by(metres), 0)))
  expect seen_by("ann", east_by(0), traffic).map(seen => seen.flier)
    == [:glider("dan"), :glider("bob"), :storks(1)]
}
