const plain = land.survey([], [], _ => 50 * metre)

fn east_by(metres: Int) -> Point { Point { east: metres, north: 23_500 } }

// It glides 2 km, climbs by 400 m, and glides 2 km more.
fn short_flight() -> Track {
  var track = Track(Fix { position: east_by(0), altitude: 450 * metre })
  for tick in 1..=20 {
    track.record(east_by(100 * tick), (450 - 10 * tick) * metre, -10 * metre)
  }

  for tick in 1..=20 {
    track.record(east_by(2000), (250 + 20 * tick) * metre, 20 * metre)
  }

  for tick in 1..=20 {
    track.record(east_by(2000 + 100 * tick), (650 - 10 * tick) * metre, -10 * metre)
  }

  track
}

test "a track adds up the distance and the climbs" {
  track = short_flight()
  expect (track.distance, track.highest, track.climbed) == (4000, 650 * metre, 400 * metre)
}

test "a trace shows where the glider glided and climbed" {
  expect short_flight().from_above(plain).lines()[1].starts_with("|****O***X  ")
  expect short_flight().from_the_side(plain).lines().last_items(7).join("\n") == """
           |                                        OOOO*****
     500 m |                                   OOOOO         **********
           |*******                       OOOOO                        *****
           |       **********        OOOOO
           |                 ******OO
           |
       0 m |################################################################
    """
}

test "a very long flight keeps its start, its end and evenly spaced fixes between" {
  var track = Track(Fix { position: east_by(0), altitude: 0 })
  for tick in 1..=20_000 { track.record(east_by(tick), 0, 0) }
  expect track.fixes().map(fix => fix.position.east)
    == List.filled_by(313, index => 64 * index) + [20_000]
  expect track.distance == 20_000
}
